// What clients are sent. They count trees and lines from 1, where the code counts from 0.
import json { Json }
import time { Date }
import ./lines { Line, Verdict }
import ./plot { Plot }
import ./survey { Survey }
import ./tolerances { Centimeters, Tolerances }
import ./trees { Confirmation, Doubt, Fate, Measurement, Rotation, Tree }

type Status = alive | missing | dead | harvested

pub data TreeView is Json {
  tree: Int,
  status: Status,
  last: Measurement,
  measured_on: Date,
  confirmation: Confirmation?,
}

pub fn tree_view(index: Size, tree: Tree) -> TreeView {
  // A tree is shown as gone only on someone's word, and otherwise as missing if it wasn't found.
  claim (result.status is :dead) == (tree.confirmation?.fate == Fate.dead)
  claim (result.status is :harvested) == (tree.confirmation?.fate == Fate.harvested)
  claim (result.status is :missing) == (tree.is_missing and tree.confirmation is none)

  status: Status = match tree.confirmation?.fate {
    some(:dead) => :dead
    some(:harvested) => :harvested
    none => if tree.is_missing { :missing } else { :alive }
  }

  TreeView {
    tree: index + 1,
    status,
    last: tree.last,
    measured_on: tree.measured_on,
    confirmation: tree.confirmation,
  }
}

type VerdictName = same_tree | new_tree | missed_before | ignored

table name_of(verdict: Verdict) -> VerdictName {
  :same_as(_)    => :same_tree
  :new_tree      => :new_tree
  :missed_before => :missed_before
  :ignored       => :ignored
}

data LineView {
  line: Int,
  measured: Measurement,
  verdict: VerdictName,
  earlier: TreeView?,
  growth_cm: Centimeters?,
  doubts: List<Doubt>,
  candidates: List<TreeView>?,  // Only while the line needs review.
  decided_by: Text?,
}

fn line_view(plot: Plot, survey: Survey, row: Size, line: Line) -> LineView {
  earlier = line.tree().map(index => tree_view(index, plot.trees[index]))
  LineView {
    line: row + 1,
    measured: line.measurement,
    verdict: name_of(line.verdict),
    growth_cm: earlier.map(it => line.measurement.diameter_cm - it.last.diameter_cm),
    earlier,
    doubts: survey.doubts(line, plot.trees),
    candidates: if survey.needs_review(line, plot.trees) {
      line.candidates.map(index => tree_view(index, plot.trees[index]))
    } else {
      none
    },
    decided_by: line.decided_by,
  }
}

data CompassView {
  degrees: Rotation,
  needs_review: Bool,
  alternatives: List<Rotation>,
  decided_by: Text?,
}

pub data Review is Json {
  revision: Int,
  date: Date,
  uploaded_by: Text,
  tolerances: Tolerances,
  can_commit: Bool,
  rotation: CompassView,
  to_review: List<Int>,
  lines: List<LineView>,
  not_found: List<TreeView>,
}

// Fails with 404 if the plot has no open survey.
pub fn review(plot: Plot) -> Review {
  survey = plot.open_survey()
  var lines = List<LineView>(), to_review = List<Int>(), found = Set<Size>()
  for row, line in survey.lines {
    lines.push(line_view(plot, survey, row, line))
    if survey.needs_review(line, plot.trees) { to_review.push(row + 1) }
    if line.tree() is some(index) { found.add(index) }
  }

  var not_found = List<TreeView>()
  for index, tree in plot.trees {
    if tree.is_closed or found.has(index) { continue }
    not_found.push(tree_view(index, Tree { ..tree, is_missing: true }))
  }

  compass = survey.compass
  Review {
    revision: plot.revision,
    date: survey.date,
    uploaded_by: survey.uploaded_by,
    tolerances: survey.tolerances,
    can_commit: survey.is_reviewed(plot.trees),
    rotation: CompassView {
      degrees: compass.rotation_deg,
      needs_review: compass.needs_review(),
      alternatives: compass.alternatives,
      decided_by: compass.decided_by,
    },
    to_review,
    lines,
    not_found,
  }
}
