// Which of a forester's verdicts outlast a crew's correction of the survey.
import ./geometry { Place }
import ./lines { Line, is_duplicate_line }
import ./survey { Survey }
import ./tolerances { Tolerances }
import ./trees { Measurement }

// Returns a line for each measurement, with the survey's verdict on it if that still holds.
pub fn kept_lines(survey: Survey, measurements: [Measurement]) -> List<Line> {
  var pairing = pair_with_earlier(survey.lines, measurements)
  reopen_ignored(edit pairing.lines, pairing.deleted, survey.tolerances)
  reopen_new_duplicates(edit pairing.lines, survey.lines)
  pairing.lines
}

// `lines` has one for each measurement, and `deleted` has the earlier lines that are left over.
data Pairing { lines: List<Line>, deleted: List<Line> }

// Uses each earlier line at most once. Of several that are exactly alike, the ignored ones are
// deleted first, and those that are kept stay in order.
fn pair_with_earlier(earlier: [Line], measurements: [Measurement]) -> Pairing {
  var times_sent = Map<Measurement, Int>()
  for measurement in measurements { times_sent.increment(measurement) }

  var groups = earlier.group_by(line => line.measurement), deleted = List<Line>()
  for measurement, edit alike in groups {
    while alike.size > (times_sent.get(measurement) else 0) {
      last_ignored = alike.find_last_where(line => line.verdict is :ignored)
      deleted.push(alike.remove(last_ignored else alike.size - 1))
    }
  }

  var lines = List<Line>()
  for measurement in measurements {
    if edit groups.get(measurement) is some(alike) and not alike.is_empty() {
      lines.push(alike.remove(0))
    } else {
      lines.push(Line { measurement })
    }
  }

  Pairing { lines, deleted }
}

// A line that was ignored as a repeat may now be all that's left of its tree.
fn reopen_ignored(edit lines: [Line], deleted: [Line], tolerances: Tolerances) {
  lost = deleted.filter(line => line.verdict is not :ignored).map(line => line.measurement)
  for edit line in lines {
    if line.verdict is :ignored
        and lost.any(other => shares_tag_or_place(line.measurement, other, tolerances)) {
      line = Line { measurement: line.measurement, doubts: [:was_ignored] }
    }
  }
}

fn shares_tag_or_place(one: Measurement, other: Measurement, tolerances: Tolerances) -> Bool {
  (one.tag is not none and one.tag == other.tag)
    or Place(other, tolerances).has(geometry.position(one))
}

// A verdict that a tree is new doesn't cover a copy of it that has since been put before it.
fn reopen_new_duplicates(edit lines: [Line], earlier: [Line]) {
  for row in 0..lines.size {
    measurement = lines[row].measurement
    if lines[row].decided_by is not none
        and is_duplicate_line(lines, row)
        and not could_forester_see_both(earlier, measurement) {
      lines[row] = Line { measurement }
    }
  }
}

// Whether this measurement was already a duplicate line before the correction.
fn could_forester_see_both(earlier: [Line], measurement: Measurement) -> Bool {
  any row, line in earlier {
    line.measurement == measurement and is_duplicate_line(earlier, row)
  }
}
