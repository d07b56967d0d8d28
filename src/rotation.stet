// Finds out whether all of a survey's bearings are turned by one angle, as they are when a crew
// sets the wrong declination or reads the wrong end of the needle.
//
// A rotation leaves distances alone. So each measurement looks at the earlier trees that are as far
// from the center as it is, and votes for the whole degrees that would put it on one of them.
import ./geometry
import ./matching { Comparison }
import ./survey { Compass }
import ./tolerances { Degrees, Tolerances }
import ./trees { Measurement, Rotation, Tree }

const most_voters = 200  // More would only take longer.
const least_support = 3  // Two trees can line up by chance.

// A planted grid looks the same from several sides, so a tag counts for more than a place. Among
// the angles that get this share of the most votes, the tags choose, or else the smallest is
// proposed and a forester chooses.
const tag_weight = 4.0
const close_share = 0.8

const cosines: List<F64> = List.filled_by(3_600, tenths => (F64(tenths) / 10).to_radians().cos())

// An earlier tree that a measurement might be. `turn` is from the tree's bearing to its own, in
// tenths of a degree.
data Sighting { turn: Int, has_tag: Bool, gap: F64, spread: F64 }

// Returns how well turning back by `degrees` puts the measurement on this tree, or 0 if that leaves
// it out of reach. By the law of cosines, it's then off by `gap + spread * (1 - cos)`, as a share
// of the tree's squared reach.
fn Sighting.vote(self, degrees: Int) -> F64 {
  offset = @gap + @spread * (1 - cosines[(@turn - degrees * 10).floor_mod(3_600)])
  if offset >= 1 { 0 } else if @has_tag { tag_weight * (1 - offset) } else { 1 - offset }
}

fn sightings(comparison: Comparison, measurement: Measurement) -> List<Sighting> {
  comparison.trees.filter_map(tree => {
    if tree.confirmation is not none { return none }
    (was, now) = (F64(tree.last.distance_m), F64(measurement.distance_m))
    squared_reach = geometry.reach(tree.last, comparison.tolerances).powi(2)
    gap = (now - was).powi(2) / squared_reach
    if gap >= 1 { return none }

    has_tag = measurement.tag is not none and measurement.tag == tree.last.tag
    if not (has_tag or tree.could_become(measurement, comparison.date, comparison.tolerances)) {
      return none
    }

    turn = measurement.bearing_deg.units - tree.last.bearing_deg.units
    Sighting { turn, has_tag, gap, spread: 2 * was * now / squared_reach }
  })
}

// A peak of the votes, in whole degrees, with the best sighting of each voter that it puts on a
// tree.
data Fit { peak: Int, supporters: List<Sighting> }

fn Fit.new(voters: [List<Sighting>], peak: Int) -> Fit {
  supporters = voters.filter_map(seen => {
    best = try seen.max_by(sighting => sighting.vote(peak))
    if best.vote(peak) > 0 { best } else { none }
  })

  Fit { peak, supporters }
}

// Returns the exact angle, or 0 if that's within the plot's tolerance for bearings.
fn Fit.angle(self, tolerances: Tolerances) -> Rotation {
  errors = @supporters.map(it => signed(it.turn - @peak * 10)).sorted()
  angle = Degrees.units(signed(@peak * 10 + errors[errors.size / 2]))
  if angle.abs() > tolerances.bearing_deg { angle } else { 0 }
}

// An angle that leaves most of these measurements on the same trees isn't another fit.
fn Fit.holds_at(self, degrees: Int) -> Bool {
  @supporters.count(it => it.vote(degrees) > 0) * 2 > @supporters.size
}

// Proposes the angle, or 0 if there's none beyond the plot's tolerance for bearings, and lists the
// others that it could as well be.
pub fn detect(comparison: Comparison, measurements: [Measurement]) -> Compass {
  // A bearing from right beside the center says nothing.
  telling = measurements.filter(it => it.distance_m > comparison.tolerances.position_m * 2)
  voters = sample(telling).map(it => sightings(comparison, it))
  votes = count_votes(voters)
  close = close_angles(votes)
  tags = tag_voters(comparison, telling)
  chosen = chosen_by_tags(tags, close)
  best = Fit(voters, climb(votes, chosen else close[0]))

  standing = comparison.trees.count(tree => tree.confirmation is none)
  is_most_of_plot = best.supporters.size * stride(telling) * 2 >= min(telling.size, standing)
  is_convincing = best.supporters.count(it => it.has_tag) >= least_support
    or (best.supporters.size >= least_support and is_most_of_plot)
  rotation_deg: Rotation = if is_convincing { best.angle(comparison.tolerances) } else { 0 }
  if standing < least_support { return Compass { rotation_deg } }

  // Tags that are too few to choose don't rule an angle out by their weight either.
  rivals = if chosen is some(degrees) {
    peaks(votes).filter(peak => support(tags, peak) >= support(tags, degrees))
  } else if voters.any(seen => seen.any(it => it.has_tag)) {
    peaks(count_votes(voters.map(seen => seen.map(it => Sighting { ..it, has_tag: false }))))
  } else {
    peaks(votes)
  }

  angles = open_choice(voters, best, rivals).map(fit => fit.angle(comparison.tolerances))
  Compass { rotation_deg }.with_choice(angles)
}

// Returns the clearly different fits that there are to choose from, or none if `best` has no rival.
fn open_choice(voters: [List<Sighting>], best: Fit, rivals: [Int]) -> List<Fit> {
  var fits: List<Fit> = [best]
  for peak in rivals {
    rival = Fit(voters, peak)
    if rival.supporters.size >= least_support and not fits.any(fit => rival.holds_at(fit.peak)) {
      fits.push(rival)
    }
  }

  if fits.size == 1 { [] } else { fits.filter(fit => fit.supporters.size >= least_support) }
}

fn stride(measurements: [Measurement]) -> Int { max(measurements.size.ceil_div(most_voters), 1) }

fn sample(measurements: [Measurement]) -> List<Measurement> {
  step = stride(measurements)
  List.filled_by(measurements.size.ceil_div(step), i => measurements[i * step])
}

pub fn angle_between(a: Rotation, b: Rotation) -> Degrees {
  Degrees.units(signed((a - b).units).abs())
}

// Returns the same angle in tenths of a degree, but above -1,800 and at most 1,800.
fn signed(tenths: Int) -> Int { 1_800 - (1_800 - tenths).floor_mod(3_600) }

// Returns the votes for each whole degree. A voter gives each the vote of its best sighting.
fn count_votes(voters: [List<Sighting>]) -> List<F64> {
  var totals = List.filled(360, 0.0)
  for seen in voters {
    var best = List.filled(360, 0.0)
    for sighting in seen {
      below = sighting.turn.floor_div(10)
      sighting.cast_votes(edit best, below, step: -1)
      sighting.cast_votes(edit best, below + 1, step: 1)
    }

    for degrees, vote in best { totals[degrees] += vote }
  }

  totals
}

// A sighting's vote falls on either side of its turn, so this stops once it's out of reach.
fn Sighting.cast_votes(self, edit best: [F64], from: Int, step: Int) {
  for count in 0..180 {
    degrees = from + count * step
    vote = @vote(degrees)
    if vote == 0 { return }
    edit most = best[degrees.floor_mod(360)]
    most = max(most, vote)
  }
}

// Returns the whole degrees that come close to the most votes, going outward from 0.
fn close_angles(votes: [F64]) -> List<Int> {
  most = votes.max_by(total => total) else panic("there are 360 totals")
  List
    .filled_by(360, i => if i % 2 == 0 { -i / 2 } else { (i + 1) / 2 })
    .filter(degrees => votes[degrees.floor_mod(360)] >= most * close_share)
}

// Returns the peaks that come close to the most votes, highest first.
fn peaks(votes: [F64]) -> List<Int> {
  close_angles(votes)
    .filter(degrees => climb(votes, degrees) == degrees)
    .sorted_by(degrees => -votes[degrees.floor_mod(360)])
}

// Returns the measurements whose tags are known, as voters that see just the trees with those tags.
// They're asked apart from the rest, which may outnumber them many times.
fn tag_voters(comparison: Comparison, measurements: [Measurement]) -> List<List<Sighting>> {
  standing = comparison.trees.filter(tree => tree.confirmation is none)
  known = Set.of(standing.filter_map(tree => tree.last.tag))
  sample(measurements.filter(it => it.tag is some(tag) and known.has(tag)))
    .map(it => sightings(comparison, it).filter(sighting => sighting.has_tag))
}

fn support(voters: [List<Sighting>], degrees: Int) -> Int {
  voters.count(seen => seen.any(it => it.vote(degrees) > 0))
}

// Returns the first of `angles` that puts the most tags on their own trees, if that's most of the
// tags that are known.
fn chosen_by_tags(tags: [List<Sighting>], angles: [Int]) -> Int? {
  best = try angles.max_by(degrees => support(tags, degrees))
  count = support(tags, best)
  if count >= least_support and count * 2 > tags.size { best } else { none }
}

// Returns the nearest peak of the votes that's uphill from `start`.
fn climb(votes: [F64], start: Int) -> Int {
  var peak = start
  loop {
    next = [peak, peak - 1, peak + 1].max_by(degrees => votes[degrees.floor_mod(360)])
      else panic("there are three")
    if votes[next.floor_mod(360)] <= votes[peak.floor_mod(360)] { return peak }
    peak = next
  }
}
