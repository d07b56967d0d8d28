// A line of a survey is one measurement, and what it's taken to be.
import time { Date }
import ./tolerances { Tolerances }
import ./trees { Doubt, Measurement }

pub type Verdict =
  | same_as(Size)  // The index of an earlier tree in the plot's register.
  | new_tree       // It has grown large enough to measure, or this is the plot's first survey.
  | missed_before  // It was large enough last time, and that crew overlooked it.
  | ignored        // It's not a tree of this plot, or was measured twice.

pub const most_candidates = 5

pub data Line {
  measurement: Measurement,  // As the crew gave it, so its bearing isn't corrected.
  verdict: Verdict = :new_tree,

  // The doubts that come from the rest of the survey. Those about species, size and the radius
  // aren't kept, but are worked out whenever they're needed, so they can't be out of date.
  doubts: List<Doubt> = [],

  candidates: List<Size> = [],  // The trees that it might be, likeliest first.
  decided_by: Text? = none,     // The forester who gave the verdict. Otherwise it's a proposal.
}

pub fn Line.tree(self) -> Size? {
  if @verdict is :same_as(tree) { tree } else { none }
}

pub fn Line.adds_tree(self) -> Bool { @verdict is :new_tree | :missed_before }

// The test for the doubt `duplicate_line`: this row would add a tree that an earlier one may
// already count.
pub fn is_duplicate_line(lines: [Line], row: Size) -> Bool {
  line = lines[row]
  line.adds_tree() and lines[..row].any(earlier => {
    earlier.verdict is not :ignored and line.measurement.reads_the_same_as(earlier.measurement)
  })
}

pub fn Line.set_doubt(edit self, doubt: Doubt, is_raised: Bool) {
  if is_raised { @doubts.push_unique(doubt) } else { @doubts.retain(it => it != doubt) }
}

// Returns the doubts that come from the line's past, which no new proposal would raise again.
pub fn Line.lasting_doubts(self) -> List<Doubt> { @doubts.filter(doubt => doubt is :was_ignored) }

// Proposes that this is no earlier tree. `previous` is the date of the plot's last survey.
pub fn Line.propose_as_added(edit self, previous: Date?, date: Date, tolerances: Tolerances) {
  diameter = @measurement.diameter_cm
  if previous is some(since)
      and trees.is_too_fast(tolerances.min_diameter_cm, diameter, since, date, tolerances) {
    @verdict = :missed_before
    @doubts.push(:too_large_to_be_new)
  } else {
    @verdict = :new_tree
  }
}

// Raises the doubt, and offers the tree if there's room for it.
pub fn Line.suspect(edit self, tree: Size, doubt: Doubt) {
  @doubts.push_unique(doubt)
  if @candidates.size < most_candidates { @candidates.push_unique(tree) }
}

// An earlier tree that a line may be, and the line's offset from that tree's place.
pub data Suspect { tree: Size, offset: F64 }

// Raises the doubt if there are any suspects, and offers the nearest that there's room for.
pub fn Line.doubt_if_any(edit self, doubt: Doubt, suspects: [Suspect]) {
  if suspects.is_empty() { return }
  @doubts.push_unique(doubt)
  while @candidates.size < most_candidates {
    nearest =
      suspects.filter(it => not @candidates.has(it.tree)).min_by(it => it.offset) else return
    @candidates.push(nearest.tree)
  }
}
