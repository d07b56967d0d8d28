// Lets a survey's lines vote on its rotation. This finds a turn that much of the plot agrees on,
// and the sides of a planted grid.
//
// The same lines are polled in three ways:
// - by place, where every sighting counts
// - by likeness, where just the likely ones do
// - either of those again without the tags' weight, to find rivals that a tag or two would hide
import ./fits { Fit, Turn, distinct, least_support }
import ./sightings { Landmarks, Sighting, Voter, count_votes, regroup_by_tree, support }
import ./tolerances { Tolerances }
import ./trees { Measurement }

// An angle fits about as well as the best if it gets this share of the most votes.
const close_share = 0.8

// Each list of fits starts with its best, and goes on to those that fit about as well.
pub data Vote {
  winner: Fit?,  // The best fit, if it's convincing.
  fits: List<Fit>,
  fits_by_place: List<Fit>,  // Species and size play no part in these.
  tags_choose_no_turn: Bool,
}

pub fn Vote.new(landmarks: Landmarks, measurements: [Measurement]) -> Vote {
  tags = tag_voters(landmarks, measurements)
  places = Poll(landmarks.voters(measurements))
  by_place = places.fits(tags, landmarks.tolerances)
  by_likeness = places.of_likely_pairs().fits(tags, landmarks.tolerances)

  // Species and size may choose the winner, but all that fits by places stays beside it.
  half_of_plot = min(measurements.size, landmarks.trees.size)
    .ceil_div(landmarks.lines_per_voter(measurements) * 2)
  leader = if is_convincing(by_likeness[0], tags, half_of_plot) {
    by_likeness[0]
  } else {
    by_place[0]
  }

  winner: Fit? = if is_convincing(leader, tags, half_of_plot) { leader } else { none }
  Vote {
    winner,
    fits: distinct([leader] + by_place + likely_rivals(by_likeness, by_place)),
    fits_by_place: by_place,

    // The winner may be a slight turn, so the tags also have to be in their places with none.
    tags_choose_no_turn: winner?.turn is some(:within_tolerance)
      and chosen_by_tags(tags, [0]) is not none
      and chosen_by_tags(tags, close_angles(places.votes)) is not none,
  }
}

// A best fit may have too few trees to count.
pub fn Vote.turns(self) -> List<Turn> {
  @fits.filter(fit => fit.has_enough_trees()).map(fit => fit.turn)
}

// Short of three tags, it takes `half_of_plot` voters.
fn is_convincing(fit: Fit, tags: [Voter], half_of_plot: Int) -> Bool {
  fit.has_enough_trees()
    and (support(tags, fit.peak) >= least_support or fit.supporters.size >= half_of_plot)
}

// Returns the fits that the likely pairs leave a choice of, since a few saplings on stumps can lift
// one above the rest by places. But where those pairs are a minority, they line up by chance.
fn likely_rivals(by_likeness: [Fit], by_place: [Fit]) -> List<Fit> {
  is_majority = by_likeness[0].supporters.size * 2 > by_place[0].supporters.size
  if by_likeness.size > 1 and is_majority { by_likeness } else { [] }
}

// One count of some sightings. Each whole degree gets the lesser of its votes from the lines and
// from the trees, so that a thicket of saplings can't outvote the plot by landing on one tree.
data Poll { by_line: List<Voter>, by_tree: List<Voter>, votes: List<F64> }

fn Poll.new(take by_line: List<Voter>) -> Poll {
  by_tree = regroup_by_tree(by_line)
  (of_lines, of_trees) = (count_votes(by_line), count_votes(by_tree))
  votes = List.filled_by(360, degrees => min(of_lines[degrees], of_trees[degrees]))
  Poll { by_line, by_tree, votes }
}

fn Poll.of_likely_pairs(self) -> Poll {
  Poll(@by_line.map(seen => seen.filter(it => it.is_likely)))
}

fn Poll.votes_without_tags(self) -> List<F64> {
  if not @by_line.any(seen => seen.any(it => it.has_tag)) { return @votes }
  Poll(@by_line.map(seen => seen.map(it => Sighting { ..it, has_tag: false }))).votes
}

// Returns the best fit, and then its rivals. Of the angles that fit about as well, the best is the
// one that the tags choose, or else the smallest.
fn Poll.fits(self, tags: [Voter], tolerances: Tolerances) -> List<Fit> {
  close = close_angles(@votes)
  chosen = chosen_by_tags(tags, close)
  best = @fit_at(climb(@votes, chosen else close[0]), tolerances)

  // Tags that are too few to choose don't rule an angle out by their weight either.
  peaks_left = if chosen is some(degrees) {
    peaks(@votes).filter(peak => support(tags, peak) >= support(tags, degrees))
  } else {
    peaks(@votes_without_tags())
  }

  rivals = peaks_left.map(peak => @fit_at(peak, tolerances)).filter(fit => fit.has_enough_trees())
  distinct([best] + rivals)
}

fn Poll.fit_at(self, peak: Int, tolerances: Tolerances) -> Fit {
  fit = Fit(@by_line, peak, tolerances)
  if support(@by_tree, peak) < fit.supporters.size { Fit(@by_tree, peak, tolerances) } else { fit }
}

// Returns the whole degrees that come close to the most votes, going outward from 0.
fn close_angles(votes: [F64]) -> List<Int> {
  most = votes.max_by(total => total) else panic("there are 360 totals")
  List
    .filled_by(360, i => if i % 2 == 0 { -i / 2 } else { (i + 1) / 2 })
    .filter(degrees => votes[degrees.floor_mod(360)] >= most * close_share)
}

// Returns the peaks that come close to the most votes, highest first.
fn peaks(votes: [F64]) -> List<Int> {
  close_angles(votes)
    .filter(degrees => votes[degrees.floor_mod(360)] > 0 and climb(votes, degrees) == degrees)
    .sorted_by(degrees => -votes[degrees.floor_mod(360)])
}

// Returns the measurements whose tags are known, as voters that see just the trees with those tags.
// They're asked apart from the rest, which may outnumber them many times.
fn tag_voters(landmarks: Landmarks, measurements: [Measurement]) -> List<Voter> {
  known = Set.of(landmarks.trees.filter_map(tree => tree.last.tag))
  landmarks.voters(measurements.filter(it => it.tag is some(tag) and known.has(tag)))
    .map(seen => seen.filter(sighting => sighting.has_tag))
}

// Returns the first of `angles` that puts the most tags on their own trees, if that's most of the
// tags that are known.
fn chosen_by_tags(tags: [Voter], angles: [Int]) -> Int? {
  if not tags.any(seen => seen.any(it => it.tells_angles_apart())) { return none }
  best = try angles.max_by(degrees => support(tags, degrees))
  count = support(tags, best)
  if count >= least_support and count * 2 > tags.size { best } else { none }
}

// Returns the nearest peak of the votes that's uphill from `start`.
fn climb(votes: [F64], start: Int) -> Int {
  var peak = start
  loop {
    next = [peak, peak - 1, peak + 1].max_by(degrees => votes[degrees.floor_mod(360)])
      else panic("there are three")
    if votes[next.floor_mod(360)] <= votes[peak.floor_mod(360)] { return peak }
    peak = next
  }
}
