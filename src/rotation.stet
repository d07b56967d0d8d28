// Finds out whether all of a survey's bearings are turned by one angle, as they are when a crew
// sets the wrong declination or reads the wrong end of the needle.
//
// Beside the lines' votes there's the rule in README.md, which goes by the counts of sweep.stet.
import ./geometry { Place, angle_between, signed }
import ./matching { Comparison }
import ./sightings { Landmarks, Sighting, Voter, count_votes, regroup_by_tree, support }
import ./survey { Compass }
import ./sweep { Sweep }
import ./tolerances { Degrees, Tolerances }
import ./trees { Measurement, Rotation }

const least_support = 3  // Two trees can line up by chance.

// Among the angles that get this share of the most votes, the tags choose, or else the smallest is
// proposed and a forester chooses.
const close_share = 0.8

// The same sightings twice over. An angle counts for the lesser of what it gets from the lines and
// from the trees, so that a thicket of saplings can't outvote the plot by landing on one tree.
data Poll { by_line: List<Voter>, by_tree: List<Voter> }

fn Poll.new(take by_line: List<Voter>) -> Poll {
  by_tree = regroup_by_tree(by_line)
  Poll { by_line, by_tree }
}

fn Poll.votes(self) -> List<F64> {
  (of_lines, of_trees) = (count_votes(@by_line), count_votes(@by_tree))
  List.filled_by(360, degrees => min(of_lines[degrees], of_trees[degrees]))
}

fn Poll.fit(self, peak: Int, tolerances: Tolerances) -> Fit {
  fit = Fit(@by_line, peak, tolerances)
  if support(@by_tree, peak) < fit.supporters.size { Fit(@by_tree, peak, tolerances) } else { fit }
}

// A peak of the votes, in whole degrees, with the best sighting of each voter that it puts in
// place. `angle` is the exact one, or 0 if that's within the plot's tolerance for bearings.
data Fit { peak: Int, angle: Rotation, supporters: List<Sighting> }

fn Fit.new(voters: [Voter], peak: Int, tolerances: Tolerances) -> Fit {
  supporters = voters.filter_map(seen => {
    best = try seen.max_by(sighting => sighting.vote(peak))
    if best.vote(peak) > 0 { best } else { none }
  })

  errors = supporters.filter(it => it.is_exact).map(it => signed(it.turn - peak * 10)).sorted()
  median = if errors.is_empty() { 0 } else { errors[errors.size / 2] }
  angle = Degrees.units(signed(peak * 10 + median))
  Fit { peak, angle: if angle.abs() > tolerances.bearing_deg { angle } else { 0 }, supporters }
}

fn Fit.has_enough_trees(self) -> Bool { @supporters.size >= least_support }

// Counts the supporters that tell angles apart, and are still in place at this one.
fn Fit.count_at(self, degrees: Int) -> Int {
  @supporters.count(it => it.tells_angles_apart() and it.vote(degrees) > 0)
}

// An angle that leaves most of these measurements on the same trees isn't another fit.
fn Fit.holds_at(self, degrees: Int) -> Bool {
  @count_at(@peak) == 0 or @count_at(degrees) * 2 > @count_at(@peak)
}

// Proposes the angle, or 0 if there's none beyond the plot's tolerance for bearings, and lists the
// others that it could as well be.
pub fn detect(comparison: Comparison, measurements: [Measurement]) -> Compass {
  search(comparison, measurements).compass()
}

// `fitting` has every angle that fits, even a lone one that's too weak to ask a forester about.
pub data Finding { proposal: Rotation, fitting: List<Rotation>, has_choice: Bool }

pub fn Finding.compass(self) -> Compass {
  Compass { rotation_deg: @proposal }.with_choice(if @has_choice { @fitting } else { [] })
}

pub fn search(comparison: Comparison, measurements: [Measurement]) -> Finding {
  (landmarks, tolerances) = (Landmarks(comparison), comparison.tolerances)
  voters = landmarks.voters(measurements)
  tags = tag_voters(landmarks, measurements)
  half_of_plot = min(measurements.size, landmarks.trees.size)
    .ceil_div(landmarks.lines_per_voter(measurements) * 2)

  // Species and size may choose the proposal, but all that fits by places is offered beside it.
  likely = voters.map(seen => seen.filter(it => it.is_likely))
  by_likeness = Outcome(Poll(likely), tags, half_of_plot, tolerances)
  by_place = Outcome(Poll(voters), tags, half_of_plot, tolerances)
  winner = by_likeness.winner() else by_place.winner()
  fits =
    distinct([winner else by_place.fits[0]] + by_place.fits + by_likeness.choice_beside(by_place))
  var finding = Finding {
    proposal: winner?.angle else 0,
    fitting: fits.filter(fit => fit.has_enough_trees()).map(fit => fit.angle),
    has_choice: fits.size > 1,
  }

  // An angle of 0 may stand for a slight turn, so the tags have to be in their places with none.
  tags_choose_no_turn = by_place.have_tags_chosen
    and winner is some(fit)
    and fit.angle == 0
    and chosen_by_tags(tags, [0]) is not none
  if not tags_choose_no_turn { finding.add_shown_turn(landmarks, measurements, by_place) }
  finding
}

// A few survivors don't convince the voters. So if the sweep shows any turn, this puts the best on
// offer, and proposes it if it's clearly so.
fn Finding.add_shown_turn(
  edit self,
  landmarks: Landmarks,
  measurements: [Measurement],
  by_place: Outcome,
) {
  sweep = Sweep(landmarks, measurements)
  turns = turns_shown(sweep, landmarks.tolerances)
  turns_by_nearness = turns.sorted_by(it => angle_between(Degrees(it), by_place.fits[0].angle))
  peak = turns_by_nearness.max_by(it => sweep.found(it)) else return
  best = fit_of_found_trees(landmarks, measurements, peak)
  angle: Rotation =
    (@fitting + [best.angle]).first_where(it => it != 0 and best.is_kept_by(it)) else Degrees(peak)

  // It takes the place of any turn that's within the tolerance of it.
  @fitting.retain(it => it == 0 or angle_between(it, angle) > landmarks.tolerances.bearing_deg)
  @fitting.push(angle)
  @has_choice = true
  is_proposal_replaced = @proposal != 0 and not @fitting.has(@proposal)
  if is_proposal_replaced or best.is_clearly_best(sweep, by_place) { @proposal = angle }
}

// Returns the whole degrees, beyond the tolerance, that find three trees or more, and at least
// twice as many as no turn does.
fn turns_shown(sweep: Sweep, tolerances: Tolerances) -> List<Int> {
  List.filled_by(360, i => 180 - i).filter(degrees => {
    Degrees(degrees).abs() > tolerances.bearing_deg
      and sweep.found(degrees) >= max(least_support, 2 * sweep.found(0))
  })
}

// Returns the fit of all the trees that the sweep finds at `peak`.
fn fit_of_found_trees(landmarks: Landmarks, measurements: [Measurement], peak: Int) -> Fit {
  places = landmarks.trees.map(tree => Place(tree.last, landmarks.tolerances))

  // A sample of all the lines might have none of these.
  in_place = measurements.filter(it => {
    point = geometry.position(it.corrected(Degrees(peak)))
    places.any(place => place.has(point))
  })

  Fit(regroup_by_tree(landmarks.voters(in_place)), peak, landmarks.tolerances)
}

// Whether this exact angle leaves most of the supporters in place, and three at least.
fn Fit.is_kept_by(self, angle: Rotation) -> Bool {
  kept = @supporters.count(it => it.vote_in_tenths(angle.units) > 0)
  kept >= least_support and kept * 2 > @supporters.size
}

// Whether no other angle fits about as well by places, or none finds over half as many trees, apart
// from the pairs that it shares with this fit.
fn Fit.is_clearly_best(self, sweep: Sweep, by_place: Outcome) -> Bool {
  by_place.fits.all(fit => @holds_at(fit.peak) or not fit.has_enough_trees())
    or every degrees in 0..360 {
      @holds_at(degrees) or (sweep.found(degrees) - @count_at(degrees)) * 2 <= sweep.found(@peak)
    }
}

// What a poll comes to. `fits` has its best fit, and then the rivals that fit about as well.
data Outcome { fits: List<Fit>, is_convincing: Bool, have_tags_chosen: Bool }

// Short of three tags, it takes `half_of_plot` voters to be convincing.
fn Outcome.new(poll: Poll, tags: [Voter], half_of_plot: Int, tolerances: Tolerances) -> Outcome {
  votes = poll.votes()
  close = close_angles(votes)
  chosen = chosen_by_tags(tags, close)
  best = poll.fit(climb(votes, chosen else close[0]), tolerances)
  is_convincing = best.has_enough_trees()
    and (support(tags, best.peak) >= least_support or best.supporters.size >= half_of_plot)

  // Tags that are too few to choose don't rule an angle out by their weight either.
  peaks_left = if chosen is some(degrees) {
    peaks(votes).filter(peak => support(tags, peak) >= support(tags, degrees))
  } else if poll.by_line.any(seen => seen.any(it => it.has_tag)) {
    peaks(Poll(poll.by_line.map(seen => seen.map(it => Sighting { ..it, has_tag: false }))).votes())
  } else {
    peaks(votes)
  }

  rivals = peaks_left.map(peak => poll.fit(peak, tolerances)).filter(fit => fit.has_enough_trees())
  Outcome { fits: distinct([best] + rivals), is_convincing, have_tags_chosen: chosen is not none }
}

fn Outcome.winner(self) -> Fit? {
  if @is_convincing { @fits[0] } else { none }
}

// Returns the fits that these likely pairs leave a choice of, since a few saplings on stumps can
// lift one above the rest by places. But where the pairs are a minority, they line up by chance.
fn Outcome.choice_beside(self, by_place: Outcome) -> List<Fit> {
  is_majority = @fits[0].supporters.size * 2 > by_place.fits[0].supporters.size
  if @fits.size > 1 and is_majority { @fits } else { [] }
}

// Returns the first of each group of fits that aren't clearly different.
fn distinct(fits: [Fit]) -> List<Fit> {
  var kept = List<Fit>()
  for fit in fits {
    if not kept.any(other => fit.holds_at(other.peak)) { kept.push(fit) }
  }

  kept
}

// Returns the whole degrees that come close to the most votes, going outward from 0.
fn close_angles(votes: [F64]) -> List<Int> {
  most = votes.max_by(total => total) else panic("there are 360 totals")
  List
    .filled_by(360, i => if i % 2 == 0 { -i / 2 } else { (i + 1) / 2 })
    .filter(degrees => votes[degrees.floor_mod(360)] >= most * close_share)
}

// Returns the peaks that come close to the most votes, highest first.
fn peaks(votes: [F64]) -> List<Int> {
  close_angles(votes)
    .filter(degrees => votes[degrees.floor_mod(360)] > 0 and climb(votes, degrees) == degrees)
    .sorted_by(degrees => -votes[degrees.floor_mod(360)])
}

// Returns the measurements whose tags are known, as voters that see just the trees with those tags.
// They're asked apart from the rest, which may outnumber them many times.
fn tag_voters(landmarks: Landmarks, measurements: [Measurement]) -> List<Voter> {
  known = Set.of(landmarks.trees.filter_map(tree => tree.last.tag))
  landmarks.voters(measurements.filter(it => it.tag is some(tag) and known.has(tag)))
    .map(seen => seen.filter(sighting => sighting.has_tag))
}

// Returns the first of `angles` that puts the most tags on their own trees, if that's most of the
// tags that are known.
fn chosen_by_tags(tags: [Voter], angles: [Int]) -> Int? {
  if not tags.any(seen => seen.any(it => it.tells_angles_apart())) { return none }
  best = try angles.max_by(degrees => support(tags, degrees))
  count = support(tags, best)
  if count >= least_support and count * 2 > tags.size { best } else { none }
}

// Returns the nearest peak of the votes that's uphill from `start`.
fn climb(votes: [F64], start: Int) -> Int {
  var peak = start
  loop {
    next = [peak, peak - 1, peak + 1].max_by(degrees => votes[degrees.floor_mod(360)])
      else panic("there are three")
    if votes[next.floor_mod(360)] <= votes[peak.floor_mod(360)] { return peak }
    peak = next
  }
}
