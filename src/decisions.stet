// Reads a forester's decisions about a survey's lines.
import error
import json { Json }
import ./lines { Verdict }
import ./plot { Plot }
import ./revision { Seen }
import ./survey { Survey }

type Choice = accept | same_tree | new_tree | missed_before | ignored
type Number = Int where 1 <= it <= 1_000_000

pub data Decision is Json { line: Number, verdict: Choice, tree: Number? }

// Applies all of them, or fails and applies none.
pub fn apply(edit plot: Plot, seen: Seen, decisions: [Decision], forester: Str) {
  plot.check_revision(seen.number)  // A stale request should hear that, and not about its lines.

  // Read them all first, so that `accept` means what the forester saw, and not what an earlier
  // decision has made of that line.
  survey = plot.open_survey()
  verdicts = decisions.map(decision => (Size(decision.line - 1), verdict_of(decision, survey)))

  var rows = Set<Size>(), taken = Set<Size>()
  for (row, verdict) in verdicts {
    if not rows.add(row) {
      fail error.bad_request("line {row + 1} is decided twice", code: "bad_decision")
    }

    if verdict is :same_as(tree) and not taken.add(tree) {
      fail error.bad_request("tree {tree + 1} is given to two lines", code: "bad_decision")
    }
  }

  plot.decide(seen, verdicts, forester)
}

fn verdict_of(decision: Decision, survey: Survey) -> Verdict {
  line = survey.lines.get(decision.line - 1)
    else fail error.bad_request("the survey has no line {decision.line}", code: "bad_decision")

  match (decision.verdict, decision.tree) {
    (:same_tree, some(tree)) => :same_as(tree - 1)
    (:same_tree, none) | (_, some(_)) => {
      fail error.bad_request(
        "line {decision.line}: `tree` goes with same_tree, and only with that",
        code: "bad_decision",
      )
    }
    (:accept, none) => line.verdict
    (:new_tree, none) => :new_tree
    (:missed_before, none) => :missed_before
    (:ignored, none) => :ignored
  }
}
