// A sample plot: its register of trees, and the survey that's open, if there is one.
import error
import time { Date }
import server/store
import ./accounting
import ./layout { Layout }
import ./lines { Verdict }
import ./matching { Comparison }
import ./report { Report }
import ./revision { Seen }
import ./survey { Survey, decides_only }
import ./tolerances { Tolerances }
import ./trees { Confirmation, Tree }

pub type Plot {
  pub readonly tolerances: Tolerances,
  pub readonly layout: Layout = Layout {},

  // Every tree that a committed survey has found. None is ever removed, so an index is for good.
  pub readonly trees: List<Tree> = [],

  pub readonly surveyed_on: Date? = none,  // The date of the latest committed survey.
  pub readonly report_count: Int = 0,
  pub readonly survey: Survey? = none,

  // Every change adds 1. A client sends the one that it saw, so nobody acts on data that has
  // changed.
  pub readonly revision: Int = 1,
}
  // A measurement is only matched to a tree of this plot that no report has counted as gone.
  claim if @survey is some(survey) {
    every line in survey.lines {
      if line.tree() is some(tree) { tree < @trees.size and not @trees[tree].is_closed }
    }
  }

  claim every method { identical(self, old self) or @revision > old @revision }

  // A refusal changes nothing.
  claim every method {
    if fails { identical(self, old self) }
  }

  // Only a method that's given the client's revision can make a report, or add, change or drop a
  // decision. Each of those claims that it refuses a stale one.
  claim every pub method except [replace_survey, discard_survey, decide, commit] {
    @report_count == old @report_count and has_same_decisions(old @survey, @survey)
  }

  // Only a commit enters a survey in the register, and only `set_fate` records a fate.
  claim every method except [set_fate, commit] {
    @trees == old @trees and @surveyed_on == old @surveyed_on and @report_count == old @report_count
  }

  // A plot keeps its radius and its stand until someone sets them.
  claim every method except [set_layout] { @layout == old @layout }

  // No tree is forgotten, and once a report has counted its fate, that's final.
  claim every method {
    @trees.size >= (old @trees).size and every index, tree in old @trees {
      if tree.is_closed { @trees[index] == tree }
    }
  }

pub Plot is store.Row

spec fn has_same_decisions(before: Survey?, after: Survey?) -> Bool {
  now = after else return before is none
  was = before
    else return now.compass.decided_by is none
      and every line in now.lines { line.decided_by is none }

  // An angle that nobody has decided may gain alternatives, but loses none.
  now.date == was.date
    and now.compass.rotation_deg == was.compass.rotation_deg
    and now.compass.decided_by == was.compass.decided_by
    and (now.compass.alternatives == was.compass.alternatives or was.compass.decided_by is none)
    and was.compass.alternatives.all(angle => now.compass.alternatives.has(angle))
    and now.lines.size == was.lines.size
    and every row, line in now.lines {
      line == was.lines[row] or (line.decided_by is none and was.lines[row].decided_by is none)
    }
}

pub fn Plot.new(tolerances: Tolerances, layout: Layout = Layout {}) -> Plot {
  Plot { tolerances, layout }
}

pub fn Plot.set_layout(edit self, layout: Layout) {
  @layout = layout
  @revision += 1
}

pub fn Plot.set_tolerances(edit self, tolerances: Tolerances) {
  @tolerances = tolerances
  @revision += 1
}

pub fn Plot.check_revision(self, expected: Int) {
  if expected != @revision {
    fail error.conflict("the plot has changed, and is now at revision {@revision}", code: "stale")
  }
}

pub fn Plot.open_survey(self) -> read Survey { @survey else fail no_survey() }

fn no_survey() -> error.Error { error.not_found("the plot has no open survey") }

// Returns what a survey of this date is compared with. An open survey has its own tolerances, which
// may no longer be the plot's.
pub fn Plot.comparison(self, date: Date, tolerances: Tolerances) -> Comparison {
  Comparison { trees: @trees, previous: @surveyed_on, date, tolerances }
}

// Opens a survey that has been matched against these trees. This needs no revision, since it can
// neither replace a survey nor bring in a decision.
pub fn Plot.start_survey(edit self, take survey: Survey) {
  if @survey is not none or survey.has_decision() { panic("only a new survey is started") }
  @put_survey(survey)
}

// The survey has to have been matched against these trees.
pub fn Plot.replace_survey(edit self, seen: Seen, take survey: Survey) {
  claim if succeeds { seen.number == old @revision and @survey == survey }

  @check_revision(seen.number)
  @put_survey(survey)
}

fn Plot.put_survey(edit self, take survey: Survey) {
  for line in survey.lines {
    if line.tree() is some(tree) and not @is_open_tree(tree) {
      panic("a closed or unknown tree is matched")
    }
  }

  @survey = survey
  @revision += 1
}

pub fn Plot.discard_survey(edit self, seen: Seen) {
  claim succeeds == (seen.number == old @revision)

  @check_revision(seen.number)
  @survey = none
  @revision += 1
}

// Gives each of these rows its verdict.
pub fn Plot.decide(edit self, seen: Seen, verdicts: [(Size, Verdict)], forester: Str) {
  claim if succeeds { seen.number == old @revision }
  claim if succeeds {
    old @survey is some(was) and @survey is some(now) and decides_only(verdicts, forester, was, now)
  }

  @check_revision(seen.number)
  for (_, verdict) in verdicts {
    if verdict is :same_as(tree) and not @is_open_tree(tree) {
      fail error.conflict(
        "tree {tree + 1} isn't in the plot, or a report has counted it as gone",
        code: "no_such_tree",
      )
    }
  }

  edit survey = @survey else fail no_survey()
  survey.decide(verdicts, forester, @trees, @surveyed_on)
  @revision += 1
}

// Confirms a tree's fate for the next report to count, or with none takes that back. The tree
// needn't be missing, since a thinning may be recorded before the next survey.
pub fn Plot.set_fate(edit self, tree: Size, confirmation: Confirmation?) {
  require tree < @trees.size
  claim @surveyed_on == old @surveyed_on and @trees.size == (old @trees).size
  claim if succeeds {
    every index, earlier in old @trees {
      @trees[index] == if index == tree { Tree { ..earlier, confirmation } } else { earlier }
    }
  }

  if @trees[tree].is_closed {
    fail error.conflict("a report has already counted this tree's fate", code: "already_reported")
  }

  if confirmation is not none and @survey is some(survey) and survey.row_of(tree) is some(row) {
    fail error.conflict(
      "line {row + 1} of the open survey is matched to this tree",
      code: "tree_was_found",
    )
  }

  is_taken_back = confirmation is none and @trees[tree].confirmation is not none
  @trees[tree].confirmation = confirmation
  if is_taken_back and @survey is not none {
    // The survey can't be edited in place while a comparison is borrowed from this plot.
    var survey = @survey.take() else panic("there is one")
    survey.reopen_tree(tree, @comparison(survey.date, survey.tolerances))
    @survey = survey
  }

  @revision += 1
}

fn Plot.is_open_tree(self, tree: Size) -> Bool { tree < @trees.size and not @trees[tree].is_closed }

// Enters the open survey in the register, and returns its report.
pub fn Plot.commit(edit self, seen: Seen, by: Str, at: Moment) -> Report {
  // It's refused if it's stale or something needs a forester, such as a rotation, shrinkage or a
  // change of species, and for no other reason.
  claim succeeds
    == (seen.number == old @revision
      and old @survey is some(open)
      and accounting.is_reviewed(open, old @trees))

  // The report has each line and each earlier tree once, in the right list, and nothing else.
  claim if succeeds and old @survey is some(open) {
    accounting.lists_each_line_once(result, open)
      and accounting.lists_each_tree_once(result, old @trees, open)
      and accounting.lists_only_the_truth(result, old @trees, open)
  }

  // A tree that was found takes its new measurement and date, and is no longer missing. A new one
  // joins the register. One that wasn't found is missing, and is closed if its fate was confirmed.
  claim if succeeds and old @survey is some(open) {
    accounting.is_entered(open, old @trees, @trees)
  }

  // The survey is closed, so it can't be committed again.
  claim if succeeds {
    @survey is none
      and @surveyed_on == result.date
      and @report_count == old @report_count + 1
      and result.number == @report_count
      and result.committed_by == by
      and result.committed_at == at
  }

  // The report has the date, the tolerances and the rotation that the survey was reviewed with.
  claim if succeeds and old @survey is some(open) {
    result.date == open.date
      and result.tolerances == open.tolerances
      and result.compass == open.compass
  }

  // Counting a fate closes the tree. The claims above cover this, and it's here only because the
  // proof of "a new report agrees with its plot" in state.stet isn't found without it.
  claim if succeeds {
    result.deaths.all(it => @trees.get(it.tree - 1)?.is_closed == true)
      and result.harvested.all(it => @trees.get(it.tree - 1)?.is_closed == true)
  }

  @check_revision(seen.number)
  survey = @open_survey()
  if not survey.is_reviewed(@trees) {
    fail error.conflict(
      "a forester has to decide the doubtful lines and the rotation first",
      code: "needs_review",
    )
  }

  report = Report(@report_count + 1, @trees, survey, by, at)
  self = Plot {
    tolerances: @tolerances,
    layout: @layout,
    trees: register_after(@trees, survey),
    surveyed_on: survey.date,
    report_count: report.number,
    survey: none,
    revision: @revision + 1,
  }

  report
}

fn register_after(register: [Tree], survey: Survey) -> List<Tree> {
  claim result.size == register.size + survey.lines.count(accounting.is_new)
  claim every index, tree in register { result[index] == tree_after(tree, index, survey) }
  claim every row in 0..survey.lines.size { is_added(row, survey, register.size, result) }

  var after = List.filled_by(register.size, index => tree_after(register[index], index, survey))
  for row, line in survey.lines {
    invariant after.size == register.size + survey.lines[..row].count(accounting.is_new)
    invariant every done in 0..row { is_added(done, survey, register.size, after) }

    if line.adds_tree() {
      after.push(Tree { last: survey.corrected(line), measured_on: survey.date })
    }
  }

  after
}

spec fn is_added(row: Size, survey: Survey, earlier_count: Int, after: [Tree]) -> Bool {
  line = survey.lines.get(row) else return false
  if not accounting.is_new(line) { return true }
  after.get(earlier_count + survey.lines[..row].count(accounting.is_new)) is some(tree)
    and accounting.is_just_measured(tree, line, survey)
    and tree.last.tag == line.measurement.tag
}

fn tree_after(tree: Tree, index: Size, survey: Survey) -> Tree {
  claim every line in survey.lines {
    if line.tree() == index and not tree.is_closed {
      accounting.is_remeasured(result, tree, line, survey)
    }
  }

  if tree.is_closed { return tree }
  row = survey.row_of(index)
    else return Tree { ..tree, is_missing: true, is_closed: tree.confirmation is not none }

  // It was found alive, so any word that it's gone was wrong.
  var last = survey.corrected(survey.lines[row])

  // A tag that was read on two trees was probably misread, so the one on record stays.
  readings =
    survey.lines.count(line => line.verdict is not :ignored and line.measurement.tag == last.tag)
  if last.tag is none or readings > 1 { last.tag = tree.last.tag }
  Tree { last, measured_on: survey.date }
}
