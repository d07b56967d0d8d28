// Finds out whether all of a survey's bearings are turned by one angle, as they are when a crew
// sets the wrong declination or reads the wrong end of the needle.
//
// Beside the lines' votes there's the rule in README.md, which goes by the counts of sweep.stet.
import ./fits { Fit, least_support }
import ./geometry { Place, angle_between }
import ./matching { Comparison }
import ./sightings { Landmarks, regroup_by_tree }
import ./survey { Compass }
import ./sweep { Sweep }
import ./tolerances { Degrees, Tolerances }
import ./trees { Measurement, Rotation }
import ./vote { Vote }

// Proposes the angle, or 0 if there's none beyond the plot's tolerance for bearings, and lists the
// others that it could as well be.
pub fn detect(comparison: Comparison, measurements: [Measurement]) -> Compass {
  search(comparison, measurements).compass()
}

// `fitting` has every angle that fits, even a lone one that's too weak to ask a forester about.
pub data Finding { proposal: Rotation, fitting: List<Rotation>, has_choice: Bool }

pub fn Finding.compass(self) -> Compass {
  Compass { rotation_deg: @proposal }.with_choice(if @has_choice { @fitting } else { [] })
}

pub fn search(comparison: Comparison, measurements: [Measurement]) -> Finding {
  landmarks = Landmarks(comparison)
  vote = Vote(landmarks, measurements)
  var finding = Finding {
    proposal: vote.winner?.turn.correction() else 0,
    fitting: vote.turns().map(turn => turn.correction()),
    has_choice: vote.fits.size > 1,
  }

  if not vote.tags_choose_no_turn {
    finding.add_shown_turn(landmarks, measurements, vote.fits_by_place)
  }

  finding
}

// A few survivors don't convince the voters. So if the sweep shows any turn, this puts the best on
// offer, and proposes it if it's clearly so.
fn Finding.add_shown_turn(
  edit self,
  landmarks: Landmarks,
  measurements: [Measurement],
  by_place: [Fit],
) {
  sweep = Sweep(landmarks, measurements)
  turns = turns_shown(sweep, landmarks.tolerances)
  turns_by_nearness =
    turns.sorted_by(it => angle_between(Degrees(it), by_place[0].turn.correction()))
  peak = turns_by_nearness.max_by(it => sweep.found(it)) else return
  best = fit_of_found_trees(landmarks, measurements, peak)
  angle: Rotation = (@fitting + [best.turn.correction()]).first_where(
    it => it != 0 and best.is_kept_by(it)
  ) else Degrees(peak)

  // It takes the place of any turn that's within the tolerance of it.
  @fitting.retain(it => it == 0 or angle_between(it, angle) > landmarks.tolerances.bearing_deg)
  @fitting.push(angle)
  @has_choice = true
  is_proposal_replaced = @proposal != 0 and not @fitting.has(@proposal)
  if is_proposal_replaced or is_clearly_best(best, sweep, by_place) { @proposal = angle }
}

// Returns the whole degrees, beyond the tolerance, that find three trees or more, and at least
// twice as many as no turn does.
fn turns_shown(sweep: Sweep, tolerances: Tolerances) -> List<Int> {
  List.filled_by(360, i => 180 - i).filter(degrees => {
    Degrees(degrees).abs() > tolerances.bearing_deg
      and sweep.found(degrees) >= max(least_support, 2 * sweep.found(0))
  })
}

// Returns the fit of all the trees that the sweep finds at `peak`.
fn fit_of_found_trees(landmarks: Landmarks, measurements: [Measurement], peak: Int) -> Fit {
  places = landmarks.trees.map(tree => Place(tree.last, landmarks.tolerances))

  // A sample of all the lines might have none of these.
  in_place = measurements.filter(it => {
    point = geometry.position(it.corrected(Degrees(peak)))
    places.any(place => place.has(point))
  })

  Fit(regroup_by_tree(landmarks.voters(in_place)), peak, landmarks.tolerances)
}

// Whether no other angle fits about as well by places, or none finds over half as many trees, apart
// from the pairs that it shares with this fit.
fn is_clearly_best(best: Fit, sweep: Sweep, by_place: [Fit]) -> Bool {
  by_place.all(fit => best.holds_at(fit.peak) or not fit.has_enough_trees())
    or every degrees in 0..360 {
      best.holds_at(degrees)
        or (sweep.found(degrees) - best.count_at(degrees)) * 2 <= sweep.found(best.peak)
    }
}
