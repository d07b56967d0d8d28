// What a committed survey found. Clients are sent it as it's stored, so it counts trees and lines
// from 1.
import json { Json }
import time { Date }
import ./accounting { is_absent, is_found, is_new, once_if }
import ./lines { Line, Verdict }
import ./survey { Compass, Survey }
import ./tolerances { Centimeters, Tolerances }
import ./trees { Confirmation, Doubt, Fate, Measurement, Tree }
import ./years

// Here every bearing has been corrected.
pub data Survivor {
  tree: Int,
  line: Int,
  earlier: Measurement,
  earlier_on: Date,
  was_missing: Bool,
  measured: Measurement,
  growth_cm: Centimeters,
  doubts: List<Doubt>,
  decided_by: Text?,
}

pub data Absentee { tree: Int, last: Measurement, measured_on: Date, confirmation: Confirmation? }
pub data Newcomer { tree: Int, line: Int, measured: Measurement, decided_by: Text? }
pub data Ignored { line: Int, measured: Measurement, decided_by: Text? }

pub data Report {
  number: Int,
  date: Date,
  uploaded_by: Text,
  committed_by: Text,
  committed_at: Moment,
  tolerances: Tolerances,
  compass: Compass,

  // Each earlier tree is in one of these, unless an earlier report counted its fate.
  survivors: List<Survivor>,
  deaths: List<Absentee>,
  harvested: List<Absentee>,
  missing: List<Absentee>,

  // Each line that isn't a survivor's is in one of these.
  baseline: List<Newcomer>,  // The first survey's trees, which nobody saw grow.
  new_growth: List<Newcomer>,
  missed_before: List<Newcomer>,
  ignored: List<Ignored>,
}

pub Report is Json

// `register` is the plot's trees before the survey.
pub fn Report.new(number: Int, register: [Tree], survey: Survey, by: Str, at: Moment) -> Report {
  claim accounting.lists_each_line_once(result, survey)
  claim accounting.lists_each_tree_once(result, register, survey)
  claim accounting.lists_only_the_truth(result, register, survey)

  is_first = number == 1
  Report {
    number,
    date: survey.date,
    uploaded_by: survey.uploaded_by,
    committed_by: by,
    committed_at: at,
    tolerances: survey.tolerances,
    compass: survey.compass,
    survivors: survivors(register, survey),
    deaths: absentees(register, survey, :dead),
    harvested: absentees(register, survey, :harvested),
    missing: absentees(register, survey, none),
    baseline: if is_first { newcomers(register, survey, none) } else { [] },
    new_growth: if is_first { [] } else { newcomers(register, survey, :new_tree) },
    missed_before: if is_first { [] } else { newcomers(register, survey, :missed_before) },
    ignored: ignored(survey),
  }
}

fn survivors(register: [Tree], survey: Survey) -> List<Survivor> {
  claim every it in result { accounting.is_true_survivor(it, register, survey) }
  claim every row, line in survey.lines {
    result.count(it => it.line == row + 1) == once_if(line.verdict is :same_as(_))
  }

  claim every index in 0..register.size {
    result.count(it => it.tree == index + 1) == once_if(is_found(index, survey))
  }

  claim every a in 0..result.size {
    every b in 0..a { result[a].tree != result[b].tree }
  }

  var found = List<Survivor>()
  for row, line in survey.lines {
    invariant every it in found {
      it.line <= row and accounting.is_true_survivor(it, register, survey)
    }

    invariant every a in 0..found.size {
      every b in 0..a { found[a].tree != found[b].tree }
    }

    index = line.tree() else continue
    tree = register[index]
    found.push(Survivor {
      tree: index + 1,
      line: row + 1,
      earlier: tree.last,
      earlier_on: tree.measured_on,
      was_missing: tree.is_missing,
      measured: survey.corrected(line),
      growth_cm: line.measurement.diameter_cm - tree.last.diameter_cm,
      doubts: survey.doubts(line, register),
      decided_by: line.decided_by,
    })
  }

  found
}

// Returns the trees that weren't found and have this fate, or have none confirmed.
fn absentees(register: [Tree], survey: Survey, fate: Fate?) -> List<Absentee> {
  claim every it in result {
    accounting.is_true_absentee(it, register) and is_absent(it.tree - 1, fate, register, survey)
  }

  claim every index in 0..register.size {
    result.count(it => it.tree == index + 1) == once_if(is_absent(index, fate, register, survey))
  }

  var found = List<Absentee>()
  for index, tree in register {
    invariant every other in 0..register.size {
      found.count(it => it.tree == other + 1)
        == once_if(other < index and is_absent(other, fate, register, survey))
    }

    if tree.is_closed or tree.confirmation?.fate != fate or survey.row_of(index) is not none {
      continue
    }

    found.push(Absentee {
      tree: index + 1,
      last: tree.last,
      measured_on: tree.measured_on,
      confirmation: tree.confirmation,
    })
  }

  found
}

// Returns the trees that the survey adds with this verdict, or with none, all that it adds.
fn newcomers(register: [Tree], survey: Survey, verdict: Verdict?) -> List<Newcomer> {
  claim every it in result { accounting.is_true_newcomer(it, register, survey) }
  claim every row, line in survey.lines {
    result.count(it => it.line == row + 1) == once_if(is_new_as(line, verdict))
  }

  var found = List<Newcomer>()
  var tree = register.size  // New trees join the register in the order of their lines.
  for row, line in survey.lines {
    invariant tree == register.size + survey.lines[..row].count(is_new)
    invariant every other in 0..survey.lines.size {
      found.count(it => it.line == other + 1)
        == once_if(other < row and is_new_as(survey.lines[other], verdict))
    }

    if not line.adds_tree() { continue }
    tree += 1
    if verdict is not none and verdict != line.verdict { continue }
    found.push(Newcomer {
      tree,
      line: row + 1,
      measured: survey.corrected(line),
      decided_by: line.decided_by,
    })
  }

  found
}

spec fn is_new_as(line: Line, verdict: Verdict?) -> Bool {
  is_new(line) and (verdict is none or verdict == line.verdict)
}

fn ignored(survey: Survey) -> List<Ignored> {
  claim every it in result {
    accounting.is_true_line(it.line, it.measured, it.decided_by, survey)
  }

  claim every row, line in survey.lines {
    result.count(it => it.line == row + 1) == once_if(line.verdict is :ignored)
  }

  var found = List<Ignored>()
  for row, line in survey.lines {
    invariant every other in 0..survey.lines.size {
      found.count(it => it.line == other + 1)
        == once_if(other < row and survey.lines[other].verdict is :ignored)
    }

    if line.verdict is not :ignored { continue }
    found.push(Ignored {
      line: row + 1,
      measured: survey.corrected(line),
      decided_by: line.decided_by,
    })
  }

  found
}

pub type YearlyGrowth = Decimal(2)

pub data Summary is Json {
  number: Int,
  date: Date,
  survivors: Int,
  deaths: Int,
  harvested: Int,
  missing: Int,
  baseline: Int,
  new_growth: Int,
  missed_before: Int,
  ignored: Int,
  mean_growth_cm_per_year: YearlyGrowth?,  // Of the survivors, if there are any.
}

pub fn Report.summary(self) -> Summary {
  Summary {
    number: @number,
    date: @date,
    survivors: @survivors.size,
    deaths: @deaths.size,
    harvested: @harvested.size,
    missing: @missing.size,
    baseline: @baseline.size,
    new_growth: @new_growth.size,
    missed_before: @missed_before.size,
    ignored: @ignored.size,
    mean_growth_cm_per_year: @mean_growth(),
  }
}

// Each tree has its own interval, since one that was missing has had longer to grow.
fn Report.mean_growth(self) -> YearlyGrowth? {
  if @survivors.is_empty() { return none }
  var total = 0.0
  for survivor in @survivors {
    total += years.per_year(F64(survivor.growth_cm), survivor.earlier_on, @date)
  }

  YearlyGrowth.from_float(total / F64(@survivors.size), :half_even)
    else panic("a plot's surveys are at least a day apart")
}
