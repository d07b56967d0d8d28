// README.md's rule for a turn. An angle finds a landmark if some line, corrected by that angle, is
// in its place. A turn is shown if a whole degree beyond the tolerance finds three or more, and at
// least twice as many as no turn finds, unless the tags choose no turn.
import ./fits { Fit, least_support }
import ./geometry { Place, angle_between }
import ./sightings { Landmarks, regroup_by_tree }
import ./tolerances { Degrees, Tolerances }
import ./trees { Distance, Measurement, Rotation }
import ./vote { Vote }

// The turn that finds the most trees.
pub data ShownTurn { angle: Rotation, is_clearly_best: Bool }

pub fn shown_turn(landmarks: Landmarks, measurements: [Measurement], vote: Vote) -> ShownTurn? {
  if vote.tags_choose_no_turn { return none }

  sweep = Sweep(landmarks, measurements)
  shown = List.filled_by(360, i => 180 - i).filter(degrees => {
    Degrees(degrees).abs() > landmarks.tolerances.bearing_deg
      and sweep.found(degrees) >= max(least_support, 2 * sweep.found(0))
  })

  // A tie goes to the degree that's nearest to the vote's best fit by places.
  voted = vote.fits_by_place[0].turn.correction()
  by_nearness = shown.sorted_by(degrees => angle_between(Degrees(degrees), voted))
  peak = try by_nearness.max_by(degrees => sweep.found(degrees))
  best = fit_of_found_trees(landmarks, measurements, peak)
  ShownTurn { angle: exact_angle(best, vote), is_clearly_best: is_clearly_best(best, sweep, vote) }
}

// Returns the fit of all the trees that `peak` finds.
fn fit_of_found_trees(landmarks: Landmarks, measurements: [Measurement], peak: Int) -> Fit {
  places = landmarks.trees.map(tree => Place(tree.last, landmarks.tolerances))

  // A sample of all the lines might have none of these.
  in_place = measurements.filter(it => {
    point = geometry.position(it.corrected(Degrees(peak)))
    places.any(place => place.has(point))
  })

  Fit(regroup_by_tree(landmarks.voters(in_place)), peak, landmarks.tolerances)
}

// Prefers one of the vote's angles, then the fit's own, and then its whole degree.
fn exact_angle(best: Fit, vote: Vote) -> Rotation {
  for turn in vote.turns() + [best.turn] {
    if turn is :by(angle) and best.is_kept_by(angle) { return angle }
  }

  Degrees(best.peak)
}

// Whether no other angle fits about as well by places, or none finds over half as many trees, apart
// from the pairs that it shares with the best.
fn is_clearly_best(best: Fit, sweep: Sweep, vote: Vote) -> Bool {
  vote.fits_by_place.all(fit => best.holds_at(fit.peak) or not fit.has_enough_trees())
    or every degrees in 0..360 {
      best.holds_at(degrees)
        or (sweep.found(degrees) - best.count_at(degrees)) * 2 <= sweep.found(best.peak)
    }
}

// How many landmarks each whole degree finds, from 0 to 359. The rule is a firm one, so unlike the
// vote, this never takes a sample.
type Sweep { counts: List<Int> }

fn Sweep.new(landmarks: Landmarks, measurements: [Measurement]) -> Sweep {
  rings = measurements.group_by(it => it.distance_m)
  var counts = List.filled(360, 0)
  for tree in landmarks.trees {
    // Each line finds the tree over a run of degrees, which may go on past 360.
    var run_ends = List.filled(360, 0)
    for distance, ring in rings {
      slack = slack_in_tenths(tree.last, distance, landmarks.tolerances) else continue
      for line in ring {
        from = (line.bearing_deg.units - tree.last.bearing_deg.units - slack).floor_mod(3_600)
        (first, last) = (from.ceil_div(10), (from + 2 * slack) / 10)
        edit end = run_ends[first % 360]
        end = max(end, first % 360 + last - first + 1)
      }
    }

    var found_until = (run_ends.max() else panic("there are 360")) - 360
    for degrees, end in run_ends {
      found_until = max(found_until, end)
      if degrees < found_until { counts[degrees] += 1 }
    }
  }

  Sweep { counts }
}

// Returns how far the bearing of a line at this distance may be from the tree's, and still leave it
// in the tree's place. That's none if no bearing does.
//
// This solves `Place.has` for the bearing by the law of cosines, so as not to try each degree. The
// two can round differently at the very edge of a place.
fn slack_in_tenths(earlier: Measurement, distance: Distance, tolerances: Tolerances) -> Int? {
  (was, now) = (F64(earlier.distance_m), F64(distance))
  spare = geometry.reach(earlier, tolerances).powi(2) - (now - was).powi(2)
  if spare < 0 { return none }
  if spare >= 4 * was * now { return 1_800 }

  degrees = (1 - spare / (2 * was * now)).acos().to_degrees()
  (degrees * 10).floor().to_int() else panic("it's an angle")
}

fn Sweep.found(self, degrees: Int) -> Int { @counts[degrees.floor_mod(360)] }
