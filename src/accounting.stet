// What it means for a report to be a true and full account of a survey. Only proofs use these, and
// they call none of the code that makes a report, so that a slip there can't be in both.
//
// `register` is always the plot's trees before the survey.
import ./lines { Line }
import ./report { Absentee, Newcomer, Report, Survivor }
import ./survey { Survey }
import ./trees { Fate, Measurement, Tree }

// Every line is listed once, under what its verdict says that it is.
pub spec fn lists_each_line_once(report: Report, survey: Survey) -> Bool {
  every row, line in survey.lines {
    report.survivors.count(it => it.line == row + 1) == once_if(line.verdict is :same_as(_))
      and report.baseline.count(it => it.line == row + 1)
        == once_if(report.number == 1 and is_new(line))
      and report.new_growth.count(it => it.line == row + 1)
        == once_if(report.number != 1 and line.verdict is :new_tree)
      and report.missed_before.count(it => it.line == row + 1)
        == once_if(report.number != 1 and line.verdict is :missed_before)
      and report.ignored.count(it => it.line == row + 1) == once_if(line.verdict is :ignored)
  }
}

// Every earlier tree is listed once, under what became of it, unless a report has counted its fate.
pub spec fn lists_each_tree_once(report: Report, register: [Tree], survey: Survey) -> Bool {
  every index in 0..register.size {
    report.survivors.count(it => it.tree == index + 1) == once_if(is_found(index, survey))
      and report.deaths.count(it => it.tree == index + 1)
        == once_if(is_absent(index, :dead, register, survey))
      and report.harvested.count(it => it.tree == index + 1)
        == once_if(is_absent(index, :harvested, register, survey))
      and report.missing.count(it => it.tree == index + 1)
        == once_if(is_absent(index, none, register, survey))
  }
}

// Nothing else is listed, and each entry has the measurements that were taken.
pub spec fn lists_only_the_truth(report: Report, register: [Tree], survey: Survey) -> Bool {
  report.survivors.all(it => is_true_survivor(it, register, survey))
    and report.deaths.all(it => is_true_absentee(it, register))
    and report.harvested.all(it => is_true_absentee(it, register))
    and report.missing.all(it => is_true_absentee(it, register))
    and report.baseline.all(it => is_true_newcomer(it, register, survey))
    and report.new_growth.all(it => is_true_newcomer(it, register, survey))
    and report.missed_before.all(it => is_true_newcomer(it, register, survey))
    and report.ignored.all(it => is_true_line(it.line, it.measured, it.decided_by, survey))
}

pub spec fn once_if(condition: Bool) -> Int {
  if condition { 1 } else { 0 }
}

pub spec fn is_new(line: Line) -> Bool { line.verdict is :new_tree | :missed_before }

pub spec fn is_found(index: Int, survey: Survey) -> Bool {
  any line in survey.lines { line.verdict is :same_as(tree) and tree == index }
}

// Whether this tree wasn't found, and has this fate or none, which no report has counted.
pub spec fn is_absent(index: Int, fate: Fate?, register: [Tree], survey: Survey) -> Bool {
  0 <= index < register.size
    and not register[index].is_closed
    and register[index].confirmation?.fate == fate
    and not is_found(index, survey)
}

pub spec fn is_true_survivor(it: Survivor, register: [Tree], survey: Survey) -> Bool {
  if not (1 <= it.tree <= register.size and 1 <= it.line <= survey.lines.size) { return false }

  tree = register[it.tree - 1]
  survey.lines[it.line - 1].verdict is :same_as(index)
    and index == it.tree - 1
    and is_true_line(it.line, it.measured, it.decided_by, survey)
    and it.earlier == tree.last
    and it.earlier_on == tree.measured_on
    and it.was_missing == tree.is_missing
    and it.growth_cm.units == it.measured.diameter_cm.units - tree.last.diameter_cm.units
}

pub spec fn is_true_absentee(it: Absentee, register: [Tree]) -> Bool {
  1 <= it.tree <= register.size
    and it.last == register[it.tree - 1].last
    and it.measured_on == register[it.tree - 1].measured_on
    and it.confirmation == register[it.tree - 1].confirmation
}

// New trees are numbered after the earlier ones, in the order of their lines.
pub spec fn is_true_newcomer(it: Newcomer, register: [Tree], survey: Survey) -> Bool {
  1 <= it.line <= survey.lines.size
    and is_true_line(it.line, it.measured, it.decided_by, survey)
    and is_new(survey.lines[it.line - 1])
    and it.tree == register.size + survey.lines[..it.line - 1].count(is_new) + 1
}

// Whether this is what the crew measured on the line with this number, with just its bearing turned
// back by the survey's rotation.
pub spec fn is_true_line(number: Int, measured: Measurement, by: Text?, survey: Survey) -> Bool {
  if not (1 <= number <= survey.lines.size) { return false }

  line = survey.lines[number - 1]
  by == line.decided_by
    and measured.tag == line.measurement.tag
    and is_corrected(measured, line.measurement, survey)
}

// What's hard to believe was decided by a forester: a rotation, a choice of angles, a change of
// species, shrinkage beyond the tolerance, impossible growth, a tree that was said to be gone, a
// new tree beyond the radius, or any other doubt.
pub spec fn is_reviewed(survey: Survey, register: [Tree]) -> Bool {
  (survey.compass.decided_by is not none
      or (survey.compass.rotation_deg == 0 and survey.compass.alternatives.is_empty()))
    and every line in survey.lines {
      line.decided_by is not none or is_beyond_doubt(line, survey, register)
    }
}

pub spec fn is_beyond_doubt(line: Line, survey: Survey, register: [Tree]) -> Bool {
  if not line.doubts.is_empty() { return false }
  if is_new(line) and survey.radius_m is some(radius) {
    return line.measurement.distance_m.units <= radius.units
  }

  :same_as(index) = line.verdict else return true
  if index >= register.size { return false }

  (tree, error) = (register[index], survey.tolerances.shrinkage_cm.units)
  growth = line.measurement.diameter_cm.units - tree.last.diameter_cm.units
  days = survey.date.day_number() - tree.measured_on.day_number()
  tree.confirmation is none
    and line.measurement.species == tree.last.species
    and growth >= -error
    and (growth - error) * 36_525 <= survey.tolerances.max_growth_cm_per_year.units * days * 100
}

// `after` is the register once the survey is entered in it.
pub spec fn is_entered(survey: Survey, register: [Tree], after: [Tree]) -> Bool {
  after.size == register.size + survey.lines.count(is_new)
    and (every row, line in survey.lines {
      match line.verdict {
        :same_as(index) =>
          index < register.size and is_remeasured(after[index], register[index], line, survey)
        :new_tree | :missed_before => {
          after.get(register.size + survey.lines[..row].count(is_new)) is some(tree)
            and is_just_measured(tree, line, survey)
            and tree.last.tag == line.measurement.tag
        }
        :ignored => true
      }
    })
    and every index, tree in register {
      is_found(index, survey)
        or after[index]
          == if tree.is_closed {
            tree
          } else {
            Tree { ..tree, is_missing: true, is_closed: tree.confirmation is not none }
          }
    }
}

// A tree takes the tag that was read on it, unless that was lost or was read on another too.
pub spec fn is_remeasured(tree: Tree, earlier: Tree, line: Line, survey: Survey) -> Bool {
  tag = line.measurement.tag
  readings = survey.lines.count(it => it.verdict is not :ignored and it.measurement.tag == tag)
  is_just_measured(tree, line, survey)
    and tree.last.tag == if tag is none or readings > 1 { earlier.last.tag } else { tag }
}

pub spec fn is_just_measured(tree: Tree, line: Line, survey: Survey) -> Bool {
  is_corrected(tree.last, line.measurement, survey)
    and tree.measured_on == survey.date
    and not tree.is_missing
    and tree.confirmation is none
    and not tree.is_closed
}

// Whether these agree in all but their tags, once the bearing is turned back by the rotation.
pub spec fn is_corrected(measured: Measurement, given: Measurement, survey: Survey) -> Bool {
  turn = given.bearing_deg.units - measured.bearing_deg.units - survey.compass.rotation_deg.units
  measured.species == given.species
    and measured.diameter_cm == given.diameter_cm
    and measured.distance_m == given.distance_m
    and measured.bearing_deg < 360
    and (turn == -3_600 or turn == 0 or turn == 3_600)
}
