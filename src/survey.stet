// A survey that a crew has uploaded, and that no forester has committed yet.
import json { Json }
import time { Date }
import server/store
import ./accounting
import ./geometry
import ./layout { Radius }
import ./lines { Line, Verdict, is_duplicate_line }
import ./matching { Comparison }
import ./rotation
import ./suspects { Lookout }
import ./tolerances { Tolerances }
import ./trees { Doubt, Measurement, Rotation, Tree }

// The correction for a survey's bearings, and the forester who has decided it, if one has.
pub data Compass {
  rotation_deg: Rotation,
  decided_by: Text? = none,
  alternatives: List<Rotation> = [],  // The other angles that fit, until a forester decides.
}

pub Compass is Json { skip alternatives }  // It's sent in a report, which never has any.
pub Compass is store.Row

// Returns this proposal with `angles` on offer too. The alternatives are listed smallest turn
// first, and positive before negative.
pub fn Compass.with_choice(take self, angles: [Rotation]) -> Compass {
  var alternatives = @alternatives + angles.filter(angle => angle != @rotation_deg)
  alternatives.sort_by(angle => (angle.units.abs(), angle < 0))
  alternatives.dedup()
  Compass { ..self, alternatives }
}

pub fn Compass.needs_review(self) -> Bool {
  @decided_by is none and (@rotation_deg != 0 or not @alternatives.is_empty())
}

pub type Survey {
  pub readonly date: Date,
  pub readonly uploaded_by: Text,
  pub readonly tolerances: Tolerances,    // The plot's, as they were when this was matched.
  pub readonly radius_m: Radius? = none,  // So is this.
  pub readonly compass: Compass,
  pub readonly lines: List<Line>,
}
  // No earlier tree matches two measurements. A verdict has room for only one tree.
  // allow(slow-guard): an upload has at most 2,000 lines, and only a startup reads them back.
  claim every a in 0..@lines.size {
    every b in 0..a {
      @lines[a].tree() is none or @lines[a].tree() != @lines[b].tree()
    }
  }

pub Survey is store.Row

// Takes lines that have been matched by this comparison. It panics if two have the same tree, since
// only a bug in the matching could propose that.
pub fn Survey.new(
  comparison: Comparison,
  uploaded_by: Str,
  radius_m: Radius?,
  compass: Compass,
  take lines: List<Line>,
) -> Survey {
  for row, line in lines {
    tree = line.tree() else continue
    if lines[..row].any(earlier => earlier.tree() == tree) { panic("a tree is matched twice") }
  }

  Comparison { date, tolerances, .. } = comparison
  var survey = Survey { date, uploaded_by, tolerances, radius_m, compass, lines }
  survey.update_doubts(comparison.trees, reopened: [])
  survey
}

// Gives each of these rows its verdict. `previous` is the date of the plot's last survey.
pub fn Survey.decide(
  edit self,
  verdicts: [(Size, Verdict)],
  forester: Str,
  register: [Tree],
  previous: Date?,
) {
  claim decides_only(verdicts, forester, old self, self)
  claim matches_only(verdicts, old self, self)  // So a plot knows that no closed tree is matched.

  matched = @lines.filter_map(line => line.tree())
  for (row, verdict) in verdicts {
    invariant decides_only(verdicts, forester, old self, self)

    @decide_line(row, verdict, forester, previous)
  }

  reopened = matched.filter(tree => @row_of(tree) is none and register[tree].confirmation is none)
  @update_doubts(register, reopened)
}

// No measurement changes, and a forester's name goes only on a verdict that they gave.
pub spec fn decides_only(
  verdicts: [(Size, Verdict)],
  forester: Str,
  was: Survey,
  now: Survey,
) -> Bool {
  now.date == was.date
    and now.compass == was.compass
    and now.lines.size == was.lines.size
    and every row, line in now.lines {
      line.measurement == was.lines[row].measurement
        and (line.decided_by is none
          or line == was.lines[row]
          or (line.decided_by == forester and verdicts.has((row, line.verdict))))
    }
}

// A line has a tree only if it had it before, or one of these verdicts gave it.
spec fn matches_only(verdicts: [(Size, Verdict)], was: Survey, now: Survey) -> Bool {
  now.lines.size == was.lines.size and every row, line in now.lines {
    line.tree() is none
      or line.verdict == was.lines[row].verdict
      or verdicts.has((row, line.verdict))
  }
}

// If another line has the verdict's tree, that line loses it, and goes back for review.
fn Survey.decide_line(edit self, row: Size, verdict: Verdict, forester: Str, previous: Date?) {
  require row < @lines.size
  claim @lines.size == (old @lines).size
  claim @lines[row].verdict == verdict and @lines[row].decided_by == forester

  // No other line gets a tree or a forester's name, and one that loses its tree is in doubt.
  claim every other in 0..@lines.size {
    other == row
      or @lines[other] == (old @lines)[other]
      or (@lines[other].tree() is none
        and @lines[other].decided_by is none
        and not @lines[other].doubts.is_empty())
  }

  if verdict is :same_as(tree) and @row_of(tree) is some(holder) and holder != row {
    edit displaced = @lines[holder]
    displaced.doubts = displaced.lasting_doubts() + [:displaced]
    displaced.decided_by = none
    displaced.propose_as_added(previous, @date, @tolerances)
  }

  edit line = @lines[row]
  if verdict != line.verdict { line.doubts.clear() }  // They were about the proposal.
  line.verdict = verdict
  line.decided_by = forester
}

// Only the doubts and the candidates differ, and only of lines that nobody has decided.
spec fn only_doubts_differ(was: Survey, now: Survey) -> Bool {
  now.date == was.date
    and now.compass == was.compass
    and now.lines.size == was.lines.size
    and every row, line in was.lines {
      now.lines[row].measurement == line.measurement
        and now.lines[row].verdict == line.verdict
        and now.lines[row].decided_by == line.decided_by
        and (line.decided_by is none or now.lines[row] == line)
    }
}

// Brings the undecided lines' doubts up to date, which depend on every verdict and fate. So each
// way of making or changing a survey calls this. `reopened` is the trees that have just lost their
// line or their fate.
fn Survey.update_doubts(edit self, register: [Tree], reopened: [Size]) {
  claim only_doubts_differ(old self, self)

  lookout = Lookout(register, @lines, reopened, @date, @tolerances)
  for row in 0..@lines.size {
    if @lines[row].decided_by is not none { continue }
    point = geometry.position(@corrected(@lines[row]))
    is_entered_twice = is_duplicate_line(@lines, row)

    edit line = @lines[row]
    lookout.check_reopened_trees(edit line, point)
    line.set_doubt(:duplicate_line, is_entered_twice)
    lookout.check_unaccounted_trees(edit line, point)
  }
}

// Follows the taking back of this tree's fate.
pub fn Survey.reopen_tree(edit self, tree: Size, comparison: Comparison) {
  @update_doubts(comparison.trees, reopened: [tree])

  // That fate may have been all that told a grid's sides apart. The proposal stays as it is.
  if @compass.decided_by is not none { return }
  measurements = @lines.map(line => line.measurement)
  @compass = @compass.with_choice(rotation.further_angles(@compass, comparison, measurements))
}

pub fn Survey.has_decision(self) -> Bool {
  @compass.decided_by is not none or @lines.any(line => line.decided_by is not none)
}

// Returns the index of the line that's matched to this tree.
pub fn Survey.row_of(self, tree: Size) -> Size? { @lines.find_where(line => line.tree() == tree) }

pub fn Survey.corrected(self, line: Line) -> Measurement {
  line.measurement.corrected(@compass.rotation_deg)
}

// Returns every reason to look at a line. `register` is the plot's trees.
pub fn Survey.doubts(self, line: Line, register: [Tree]) -> List<Doubt> {
  if line.tree() is some(tree) {
    register[tree].doubts_about(line.measurement, @date, @tolerances) + line.doubts
  } else if line.adds_tree()
      and @radius_m is some(radius)
      and line.measurement.distance_m > radius {
    line.doubts + [:outside_plot]
  } else {
    line.doubts
  }
}

pub fn Survey.needs_review(self, line: Line, register: [Tree]) -> Bool {
  claim result == (line.decided_by is none and not accounting.is_beyond_doubt(line, self, register))

  line.decided_by is none and not @doubts(line, register).is_empty()
}

pub fn Survey.is_reviewed(self, register: [Tree]) -> Bool {
  claim result == accounting.is_reviewed(self, register)

  not @compass.needs_review() and not @lines.any(line => @needs_review(line, register))
}
