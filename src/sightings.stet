// What a survey's lines say about its rotation, one at a time.
//
// A rotation leaves distances alone. So each line looks at the earlier trees that are as far from
// the center as it is, and votes for the whole degrees that would put it on one of them.
import time { Date }
import ./geometry
import ./matching { Comparison }
import ./tolerances { Tolerances }
import ./trees { Measurement, Tree }

// Every line votes, unless that would compare more pairs of a line and a tree than this.
const most_pairs = 400_000

// A planted grid looks the same from several sides, so a tag counts for more than a place.
const tag_weight = 4.0

const cosines: List<F64> = List.filled_by(3_600, tenths => (F64(tenths) / 10).to_radians().cos())

// For each last digit of a turn, its cosines with the whole degrees from 180 below its own to 180
// above. They're side by side, so that a run of votes can be cast several at a time.
const own_degree = 180  // Its index in a row.

const cosines_by_tenth: List<List<F64>> = List.filled_by(
  10,
  tenth => List.filled_by(361, i => cosines[(tenth - (i - own_degree) * 10).floor_mod(3_600)]),
)

// The earlier trees whose fate nobody has confirmed. No others count in finding a rotation.
pub type Landmarks {
  pub readonly trees: List<Tree>,
  pub readonly tolerances: Tolerances,
  date: Date,  // The survey's.
}

pub fn Landmarks.new(comparison: Comparison) -> Landmarks {
  Landmarks {
    trees: comparison.trees.filter(tree => tree.confirmation is none),
    tolerances: comparison.tolerances,
    date: comparison.date,
  }
}

// A landmark that a line might be. `turn` is from the tree's bearing to the line's, in tenths of a
// degree. It's likely if it has the tag, or a species and size that the tree could.
pub data Sighting {
  tree: Size,
  turn: Int,
  has_tag: Bool,
  is_likely: Bool,
  is_exact: Bool,  // It's far enough from the center for its bearing to be read to a degree or so.
  gap: F64,
  spread: F64,
}

// All the sightings of one line, or of one tree.
pub type Voter = List<Sighting>

// Right at the center, a line is on its tree at every angle. It counts as a tree that fits, but
// mustn't make all the angles look alike.
pub fn Sighting.tells_angles_apart(self) -> Bool { @gap + 2 * @spread >= 1 }

// Returns how well turning back by `degrees` puts the line on this tree, or 0 if that leaves it out
// of reach.
pub fn Sighting.vote(self, degrees: Int) -> F64 { @vote_in_tenths(degrees * 10) }

pub fn Sighting.vote_in_tenths(self, tenths: Int) -> F64 {
  @vote_for(cosines[(@turn - tenths).floor_mod(3_600)])
}

// This is `Place.offset` by the law of cosines, which needs no new position for each angle. The two
// can round differently at the very edge of a place.
fn Sighting.vote_for(self, cosine: F64) -> F64 {
  offset = @gap + @spread * (1 - cosine)
  if offset >= 1 { 0 } else if @has_tag { tag_weight * (1 - offset) } else { 1 - offset }
}

pub fn Landmarks.seen_from(self, measurement: Measurement) -> Voter {
  var seen = List<Sighting>()
  for index, tree in @trees {
    (was, now) = (F64(tree.last.distance_m), F64(measurement.distance_m))
    squared_reach = geometry.reach(tree.last, @tolerances).powi(2)
    gap = (now - was).powi(2) / squared_reach
    if gap >= 1 { continue }

    has_tag = tree.has_tag_of(measurement)
    seen.push(Sighting {
      tree: index,
      turn: measurement.bearing_deg.units - tree.last.bearing_deg.units,
      has_tag,
      is_likely: has_tag or tree.could_become(measurement, @date, @tolerances),
      is_exact: measurement.distance_m > @tolerances.position_m * 2,
      gap,
      spread: 2 * was * now / squared_reach,
    })
  }

  seen
}

// Returns how many of these lines there are for each one that votes.
pub fn Landmarks.lines_per_voter(self, measurements: [Measurement]) -> Int {
  max((measurements.size * @trees.size).ceil_div(most_pairs), 1)
}

// The lines are sorted by every field, so that the crew's order can't decide who votes, or how the
// votes' sums are rounded.
pub fn Landmarks.voters(self, measurements: [Measurement]) -> List<Voter> {
  sorted = measurements.sorted_by(it => {
    (it.distance_m, it.bearing_deg, it.diameter_cm, it.species[..], it.tag else "")
  })

  step = @lines_per_voter(measurements)
  List.filled_by(sorted.size.ceil_div(step), i => @seen_from(sorted[i * step]))
}

// Returns the same sightings with a voter for each tree.
pub fn regroup_by_tree(by_line: [Voter]) -> List<Voter> {
  var by_tree = Map<Size, Voter>()
  for seen in by_line {
    for sighting in seen { by_tree.get_or_insert(sighting.tree, []).push(sighting) }
  }

  by_tree.values()
}

// Counts the voters that this angle puts in place.
pub fn support(voters: [Voter], degrees: Int) -> Int {
  voters.count(seen => seen.any(it => it.vote(degrees) > 0))
}

// Returns the votes for each whole degree. A voter gives each the vote of its best sighting.
pub fn count_votes(voters: [Voter]) -> List<F64> {
  var totals = List.filled(360, 0.0)
  for seen in voters {
    var best = List.filled(720, 0.0)  // Twice around, so that no sighting's votes have to wrap.
    for sighting in seen {
      if sighting.tells_angles_apart() { sighting.cast_votes(edit best) }
    }

    for degrees in 0..360 { totals[degrees] += max(best[degrees], best[degrees + 360]) }
  }

  totals
}

// A sighting's vote falls on either side of its turn, so this covers just the degrees in reach.
fn Sighting.cast_votes(self, edit best: [F64]) {
  edge = max(1 - (1 - @gap) / @spread, -1).acos().to_degrees()
  half_width = edge.ceil().to_int() else panic("it's an angle")

  // The turn lies between its own whole degree and the next. So half of the run ends with its own,
  // and the other half follows it.
  (below, above) = (half_width - 1, half_width)
  row = cosines_by_tenth[@turn.floor_mod(10)][own_degree - below..own_degree + above + 1]
  first = (@turn.floor_div(10) - below).floor_mod(360)
  edit votes = best[first..first + row.size]
  for i, cosine in row { votes[i] = max(votes[i], @vote_for(cosine)) }
}
