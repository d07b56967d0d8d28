// When a line is in doubt because it may be an earlier tree that it wasn't taken for. A line that
// would add a tree then gets `near_earlier_tree`, and a match gets `ambiguous`.
import time { Date }
import ./geometry { Place, Point }
import ./lines { Line, Suspect, most_candidates }
import ./tolerances { Tolerances }
import ./trees { Doubt, Measurement, Tree }

// What's known of the earlier tree, which decides how alike the two have to be.
pub type Situation =
  // The matcher asks about every tree, as one of these.
  | free       // The matcher could give it to any line.
  | said_gone  // It could too, but someone has confirmed the tree's fate.
  | settled    // It's anchored by its tag, or a forester or a report has dealt with it.

  // A survey asks about these whenever it's made or changed.
  | reopened     // A verdict has just left it with no line, or its fate has just been taken back.
  | unaccounted  // It has no line and no confirmed fate.

// A line and an earlier tree. `point` is where the line is, once its bearing is corrected.
pub data Pair {
  measurement: read Measurement,
  point: Point,
  tree: read Tree,
  place: Place,
  date: Date,
  tolerances: read Tolerances,
}

// Whether a line that would add a tree may be this one instead.
pub fn Pair.doubts_new_tree(self, situation: Situation) -> Bool {
  match situation {
    :free | :reopened => @is_in_place()
    :said_gone | :settled => @fits()
    :unaccounted => @is_within_twice_the_reach() and @is_plausible()
  }
}

// Whether a line that's matched to another tree may be this one instead. `has_own_tag` says that it
// has that other tree's tag.
pub fn Pair.doubts_match(self, situation: Situation, has_own_tag: Bool) -> Bool {
  match situation {
    :free | :said_gone => @fits()
    :settled => false
    :reopened => @fits() and (@has_tag() or not has_own_tag)
    :unaccounted => @is_in_place() and not has_own_tag
  }
}

pub fn Pair.has_tag(self) -> Bool { @tree.has_tag_of(@measurement) }

pub fn Pair.offset(self) -> F64 { @place.offset(@point) }

pub fn Pair.is_in_place(self) -> Bool { @place.has(@point) }

fn Pair.is_within_twice_the_reach(self) -> Bool { @offset() <= 4 }  // An offset is a square.

pub fn Pair.is_plausible(self) -> Bool { @tree.could_become(@measurement, @date, @tolerances) }

pub fn Pair.fits(self) -> Bool { @is_in_place() and @is_plausible() }

// The earlier trees that a survey's undecided lines are checked against once it's been matched.
pub type Lookout {
  register: [Tree],
  date: Date,
  tolerances: Tolerances,
  reopened: List<(Size, Place)>,
  unaccounted: List<(Size, Place)>,
}

pub fn Lookout.new(
  register: [Tree],
  lines: [Line],
  reopened: [Size],
  date: Date,
  tolerances: Tolerances,
) -> Lookout {
  from register

  found = Set.of(lines.filter_map(line => line.tree()))
  var unaccounted = List<(Size, Place)>()
  for index, tree in register {
    if tree.confirmation is none and not found.has(index) {
      unaccounted.push((index, Place(tree.last, tolerances)))
    }
  }

  Lookout {
    register,
    date,
    tolerances,
    reopened: reopened.map(index => (index, Place(register[index].last, tolerances))),
    unaccounted,
  }
}

fn Lookout.pair(self, line: Line, point: Point, tree: Size, place: Place) -> Pair {
  Pair {
    measurement: line.measurement,
    point,
    tree: @register[tree],
    place,
    date: @date,
    tolerances: @tolerances,
  }
}

fn Lookout.has_own_tag(self, line: Line) -> Bool {
  line.tree() is some(own) and @register[own].has_tag_of(line.measurement)
}

// The matcher lets a line stand beside a tree that was found, and have the place or the tag of one
// that's said to be gone. Once that tree is reopened, the line may be that tree after all.
pub fn Lookout.check_reopened_trees(self, edit line: Line, point: Point) {
  has_own_tag = @has_own_tag(line)
  for (tree, place) in @reopened {
    if line.tree() == tree { continue }
    pair = @pair(line, point, tree, place)
    is_near = line.adds_tree() and pair.doubts_new_tree(:reopened)
    has_wrong_tag = pair.has_tag() and not has_own_tag
    is_ambiguous = not line.adds_tree() and pair.doubts_match(:reopened, has_own_tag)

    if is_near { line.suspect(tree, :near_earlier_tree) }
    if has_wrong_tag { line.suspect(tree, :tag_of_another_tree) }
    if is_ambiguous { line.suspect(tree, :ambiguous) }
  }
}

// Offers the nearest of the unaccounted trees that the line may be, as far as there's room.
pub fn Lookout.check_unaccounted_trees(self, edit line: Line, point: Point) {
  (is_new, has_own_tag) = (line.adds_tree(), @has_own_tag(line))
  doubt: Doubt = if is_new { :near_earlier_tree } else { :ambiguous }

  // Neither of these lines could gain anything, and a search may be through thousands of trees.
  if has_own_tag or (line.doubts.has(doubt) and line.candidates.size == most_candidates) { return }

  suspects = @unaccounted.filter_map(((tree, place)) => {
    pair = @pair(line, point, tree, place)
    may_be_it = if is_new {
      pair.doubts_new_tree(:unaccounted)
    } else {
      pair.doubts_match(:unaccounted, has_own_tag)
    }

    if may_be_it { Suspect { tree, offset: pair.offset() } } else { none }
  })

  line.doubt_if_any(doubt, suspects)
}
