// What a committed survey found. Clients are sent it as it's stored, so it counts trees and lines
// from 1.
import json { Json }
import time { Date }
import ./survey { Compass, Survey }
import ./tolerances { Centimeters, Tolerances }
import ./trees { Confirmation, Doubt, Fate, Measurement, Tree }

// Here every bearing has been corrected.
pub data Survivor {
  tree: Int,
  line: Int,
  earlier: Measurement,
  earlier_on: Date,
  was_missing: Bool,
  measured: Measurement,
  growth_cm: Centimeters,
  doubts: List<Doubt>,
  decided_by: Text?,
}

pub data Absentee { tree: Int, last: Measurement, measured_on: Date, confirmation: Confirmation? }
pub data Newcomer { tree: Int, line: Int, measured: Measurement, decided_by: Text? }
pub data Ignored { line: Int, measured: Measurement, decided_by: Text? }

pub data Report {
  number: Int,
  date: Date,
  uploaded_by: Text,
  committed_by: Text,
  committed_at: Moment,
  tolerances: Tolerances,
  compass: Compass,

  // Each earlier tree is in one of these, unless an earlier report counted its fate.
  survivors: List<Survivor>,
  deaths: List<Absentee>,
  harvested: List<Absentee>,
  missing: List<Absentee>,

  // Each line that isn't a survivor's is in one of these.
  baseline: List<Newcomer>,  // The first survey's trees, which nobody saw grow.
  new_growth: List<Newcomer>,
  missed_before: List<Newcomer>,
  ignored: List<Ignored>,
}

pub Report is Json

// `register` is the plot's trees before the survey.
pub fn Report.new(number: Int, register: [Tree], survey: Survey, by: Str, at: Moment) -> Report {
  var report = Report {
    number,
    date: survey.date,
    uploaded_by: survey.uploaded_by,
    committed_by: by,
    committed_at: at,
    tolerances: survey.tolerances,
    compass: survey.compass,
    survivors: survivors(register, survey),
    deaths: absentees(register, survey, :dead),
    harvested: absentees(register, survey, :harvested),
    missing: absentees(register, survey, none),
    baseline: [],
    new_growth: [],
    missed_before: [],
    ignored: [],
  }

  var tree = register.size  // New trees join the register in the order of their lines.
  for row, line in survey.lines {
    (measured, decided_by) = (survey.corrected(line), line.decided_by)
    if line.verdict is :ignored {
      report.ignored.push(Ignored { line: row + 1, measured, decided_by })
    }

    if not line.adds_tree() { continue }

    tree += 1
    newcomer = Newcomer { tree, line: row + 1, measured, decided_by }
    if number == 1 {
      report.baseline.push(newcomer)
    } else if line.verdict is :missed_before {
      report.missed_before.push(newcomer)
    } else {
      report.new_growth.push(newcomer)
    }
  }

  report
}

fn survivors(register: [Tree], survey: Survey) -> List<Survivor> {
  var found = List<Survivor>()
  for row, line in survey.lines {
    invariant every it in found {
      1 <= it.line <= row
        and survey.lines[it.line - 1].tree() is some(index)
        and index == it.tree - 1
    }

    invariant every a in 0..found.size {
      every b in 0..a { found[a].tree != found[b].tree }
    }

    index = line.tree() else continue
    tree = register[index]
    found.push(Survivor {
      tree: index + 1,
      line: row + 1,
      earlier: tree.last,
      earlier_on: tree.measured_on,
      was_missing: tree.is_missing,
      measured: survey.corrected(line),
      growth_cm: line.measurement.diameter_cm - tree.last.diameter_cm,
      doubts: survey.doubts(line, register),
      decided_by: line.decided_by,
    })
  }

  found
}

// Returns the trees that weren't found and have this fate, or have none confirmed.
fn absentees(register: [Tree], survey: Survey, fate: Fate?) -> List<Absentee> {
  var found = List<Absentee>()
  for index, tree in register {
    invariant every it in found {
      1 <= it.tree <= index
        and not register[it.tree - 1].is_closed
        and register[it.tree - 1].confirmation?.fate == fate
        and survey.row_of(it.tree - 1) is none
    }

    invariant every done in 0..index {
      register[done].is_closed
        or register[done].confirmation?.fate != fate
        or survey.row_of(done) is not none
        or found.any(it => it.tree == done + 1)
    }

    if tree.is_closed or tree.confirmation?.fate != fate or survey.row_of(index) is not none {
      continue
    }

    found.push(Absentee {
      tree: index + 1,
      last: tree.last,
      measured_on: tree.measured_on,
      confirmation: tree.confirmation,
    })
  }

  found
}

pub type YearlyGrowth = Decimal(2)

pub data Summary is Json {
  number: Int,
  date: Date,
  survivors: Int,
  deaths: Int,
  harvested: Int,
  missing: Int,
  baseline: Int,
  new_growth: Int,
  missed_before: Int,
  ignored: Int,
  mean_growth_cm_per_year: YearlyGrowth?,  // Of the survivors, if there are any.
}

pub fn Report.summary(self) -> Summary {
  Summary {
    number: @number,
    date: @date,
    survivors: @survivors.size,
    deaths: @deaths.size,
    harvested: @harvested.size,
    missing: @missing.size,
    baseline: @baseline.size,
    new_growth: @new_growth.size,
    missed_before: @missed_before.size,
    ignored: @ignored.size,
    mean_growth_cm_per_year: @mean_growth(),
  }
}

// Each tree has its own interval, since one that was missing has had longer to grow.
fn Report.mean_growth(self) -> YearlyGrowth? {
  if @survivors.is_empty() { return none }
  var total = 0.0
  for survivor in @survivors {
    total += F64(survivor.growth_cm) * 365.25 / F64(time.days_between(survivor.earlier_on, @date))
  }

  YearlyGrowth.from_float(total / F64(@survivors.size), :half_even)
    else panic("a plot's surveys are at least a day apart")
}
