// Proposes which earlier tree each measurement is.
//
// A measurement that has a tree's tag and stands in its place is that tree, and the pair is called
// anchored. The rest are paired all at once, by position and size, so that one tree's best match
// doesn't take another's only one.
import graph
import time { Date }
import ./geometry { Place, Point }
import ./lines { Line, Verdict, most_candidates }
import ./suspects { Pair, Situation }
import ./tolerances { Tolerances }
import ./trees { Doubt, Measurement, Rotation, Tree }
import ./years { years_between }

// What a survey is compared with. `previous` is the date of the plot's last survey.
pub data Comparison { trees: [Tree], previous: Date?, date: Date, tolerances: Tolerances }

// Returns `given` with a proposal for each line that no forester has decided.
pub fn propose(comparison: Comparison, given: [Line], rotation: Rotation) -> List<Line> {
  // It loses or alters no measurement, overrules no forester and decides nothing in their name.
  claim result.size == given.size
  claim every row, line in given {
    result[row].measurement == line.measurement
      and if line.decided_by is none { result[row].decided_by is none } else { result[row] == line }
  }

  var board = Board.new(comparison, given, rotation)
  board.anchor_by_tag()
  board.yearly_growth = board.median_growth()
  board.assign_the_rest()
  List.filled_by(given.size, row => {
    if given[row].decided_by is none { board.proposal(row) } else { given[row] }
  })
}

// A matching in progress. A row is the index of a line. A row or a tree is settled if it's
// anchored, decided by a forester or closed, and so takes no part in the assignment.
type Board {
  comparison: Comparison,
  lines: [Line],
  points: List<Point>,
  places: List<Place>,
  matches: List<Size?>,
  is_row_settled: List<Bool>,
  is_tree_settled: List<Bool>,
  yearly_growth: F64 = 0,  // What's usual in this plot, in centimeters.
}

fn Board.new(comparison: Comparison, lines: [Line], rotation: Rotation) -> Board {
  var board = Board {
    comparison,
    lines,
    points: lines.map(line => geometry.position(line.measurement.corrected(rotation))),
    places: comparison.trees.map(tree => Place(tree.last, comparison.tolerances)),
    matches: List.filled(lines.size, none),
    is_row_settled: lines.map(line => line.decided_by is not none),
    is_tree_settled: comparison.trees.map(tree => tree.is_closed),
  }

  for row, line in lines {
    if line.decided_by is not none and line.tree() is some(tree) { board.settle(row, tree) }
  }

  board
}

fn Board.settle(edit self, row: Size, tree: Size) {
  @matches[row] = tree
  @is_row_settled[row] = true
  @is_tree_settled[tree] = true
}

fn Board.pair(self, row: Size, tree: Size) -> Pair {
  Pair {
    measurement: @lines[row].measurement,
    point: @points[row],
    tree: @comparison.trees[tree],
    place: @places[tree],
    date: @comparison.date,
    tolerances: @comparison.tolerances,
  }
}

fn Board.situation(self, tree: Size) -> Situation {
  if @is_tree_settled[tree] { return :settled }
  if @comparison.trees[tree].confirmation is none { :free } else { :said_gone }
}

fn Board.growth(self, row: Size, tree: Size) -> F64 {
  F64(@lines[row].measurement.diameter_cm - @comparison.trees[tree].last.diameter_cm)
}

fn Board.years(self, tree: Size) -> F64 {
  years_between(@comparison.trees[tree].measured_on, @comparison.date)
}

fn unsettled(is_settled: [Bool]) -> List<Size> {
  var found = List<Size>()
  for index, settled in is_settled {
    if not settled { found.push(index) }
  }

  found
}

// Settles each pair that agrees in tag and place, unless either agrees with another too.
fn Board.anchor_by_tag(edit self) {
  free_trees = unsettled(@is_tree_settled)
  var pairs = List<(Size, Size)>(), suitors = List.filled(@places.size, 0)
  for row in unsettled(@is_row_settled) {
    agreeing = free_trees.filter(tree => {
      pair = @pair(row, tree)
      pair.is_in_place() and pair.has_tag()
    })

    for tree in agreeing { suitors[tree] += 1 }
    if agreeing is [tree] { pairs.push((row, tree)) }
  }

  pairs.retain(((_, tree)) => suitors[tree] == 1)
  for (row, tree) in pairs { @settle(row, tree) }
}

// Each line votes by its settled tree, or else by the nearest that fits, so this needs no tags.
fn Board.median_growth(self) -> F64 {
  free_trees = unsettled(@is_tree_settled)
  var rates = List<F64>()
  for row, settled in @matches {
    tree = settled
      else free_trees
        .filter(free => @pair(row, free).fits())
        .min_by(free => @pair(row, free).offset())
      else continue
    rates.push(@growth(row, tree) / @years(tree))
  }

  rates.sort_by(rate => rate)
  if rates.is_empty() { 0 } else { rates[rates.size / 2] }
}

const best_score = 10_000

// Returns how good a pair is, or 0 if nothing links the two. That's so of nearly all of a large
// plot's millions of pairs, which is why this part is inline.
inline fn Board.score(self, row: Size, tree: Size) -> Int {
  pair = @pair(row, tree)
  (is_in_place, has_tag) = (pair.is_in_place(), pair.has_tag())
  if is_in_place or has_tag { @score_if_linked(row, tree, is_in_place, has_tag) } else { 0 }
}

// A pair with the wrong species or size still scores a little, so that a forester sees it as one
// tree that changed, and not as a missing tree and a new one.
fn Board.score_if_linked(self, row: Size, tree: Size, is_in_place: Bool, has_tag: Bool) -> Int {
  pair = @pair(row, tree)

  // Once a tree is said to be gone, its tag may be used again, and its place may be replanted.
  is_plausible = pair.is_plausible()
  is_gone = pair.tree.confirmation is not none
  if is_gone and not (is_in_place and (has_tag or is_plausible)) { return 0 }

  surprise_cm = @growth(row, tree) - @yearly_growth * @years(tree)
  likeness = (1 / (1 + pair.offset()) + 1 / (1 + (surprise_cm / 3).powi(2))) / 2
  (least, most) = score_range(is_in_place, is_plausible, has_tag)
  least + (likeness * F64(most - least)).to_int_clamped(0, most - least)
}

table score_range(is_in_place: Bool, is_plausible: Bool, has_tag: Bool) -> (Int, Int) {
  true  | true  | true  => (8_000, best_score)
  true  | true  | false => (6_000, 9_000)
  false | true  | _     => (2_000, 3_000)
  true  | false | _     => (500, 1_000)
  false | false | _     => (1, 500)
}

fn Board.assign_the_rest(edit self) {
  (rows, free_trees) = (unsettled(@is_row_settled), unsettled(@is_tree_settled))
  var costs = List<u32>()
  costs.reserve(rows.size * free_trees.size)
  for row in rows {
    for tree in free_trees { costs.push(u32(best_score - @score(row, tree))) }
  }

  // The solver pairs off all that it can, even those that nothing links.
  for index, column in graph.min_cost_assignment(rows.size, free_trees.size, costs) {
    (row, tree) = (rows[index], free_trees[column else continue])
    if @score(row, tree) > 0 { @matches[row] = tree }
  }
}

fn Board.proposal(self, row: Size) -> Line {
  measurement = @lines[row].measurement
  candidates = @candidates(row)
  kept = @lines[row].lasting_doubts()
  if @matches[row] is some(tree) {
    doubts = if @is_row_settled[row] { kept } else { kept + @doubts_if_matched(row, tree) }
    return Line { measurement, verdict: :same_as(tree), doubts, candidates }
  }

  var line = Line { measurement, doubts: kept + @doubts_if_new(row), candidates }
  line.propose_as_added(@comparison.previous, @comparison.date, @comparison.tolerances)
  line
}

fn Board.candidates(self, row: Size) -> List<Size> {
  var best = List<(Int, Size)>()
  for index, tree in @comparison.trees {
    score = if tree.is_closed { 0 } else { @score(row, index) }
    if score == 0 { continue }
    best.insert(best.partition_point(((other, _)) => other >= score), (score, index))
    best.truncate(most_candidates)
  }

  best.map(((_, tree)) => tree)
}

fn Board.any_tree(self, test: fn(Size) -> Bool) -> Bool {
  any tree in 0..@places.size { test(tree) }
}

fn Board.any_other_row(self, row: Size, test: fn(Size) -> Bool) -> Bool {
  any other in 0..@lines.size { other != row and test(other) }
}

fn Board.doubts_if_matched(self, row: Size, tree: Size) -> List<Doubt> {
  var doubts = @tag_doubts(row)
  if not @pair(row, tree).is_in_place() { doubts.push(:moved) }

  has_own_tag = @pair(row, tree).has_tag()
  may_be_another = @any_tree(other => {
    other != tree and @pair(row, other).doubts_match(@situation(other), has_own_tag)
  })

  has_rival = @any_other_row(row, other => not @is_row_settled[other] and @pair(other, tree).fits())
  if may_be_another or has_rival { doubts.push(:ambiguous) }
  doubts
}

fn Board.doubts_if_new(self, row: Size) -> List<Doubt> {
  var doubts = @tag_doubts(row)
  may_be_earlier = @any_tree(tree => @pair(row, tree).doubts_new_tree(@situation(tree)))
  if may_be_earlier { doubts.push(:near_earlier_tree) }
  doubts
}

fn Board.tag_doubts(self, row: Size) -> List<Doubt> {
  var doubts = List<Doubt>()
  tag = @lines[row].measurement.tag else return doubts
  is_anothers = @any_tree(tree => {
    pair = @pair(row, tree)
    @matches[row] != tree
      and pair.has_tag()
      and (pair.tree.confirmation is none or pair.is_in_place())
  })

  if is_anothers { doubts.push(:tag_of_another_tree) }

  is_repeated = @any_other_row(row, other => {
    @lines[other].measurement.tag == tag and @lines[other].verdict is not :ignored
  })

  if is_repeated { doubts.push(:duplicate_tag) }
  doubts
}
