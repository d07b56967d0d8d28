// Finds out whether all of a survey's bearings are turned by one angle, as they are when a crew
// sets the wrong declination or reads the wrong end of the needle.
//
// There are two ways to find a turn: the lines' vote (vote.stet), and README.md's rule for a plot
// with too few survivors to win one (turn_rule.stet). This module decides what comes of them.
import ./fits { Turn }
import ./geometry { angle_between }
import ./matching { Comparison }
import ./sightings { Landmarks }
import ./survey { Compass }
import ./tolerances { Degrees }
import ./trees { Measurement, Rotation }
import ./turn_rule { ShownTurn }
import ./vote { Vote }

// Returns the angle to propose, and the others that it could as well be.
pub fn detect(comparison: Comparison, measurements: [Measurement]) -> Compass {
  Evidence(comparison, measurements).compass()
}

// Returns the angles that fit now, and are beyond the tolerance of each that `compass` offers. If a
// forester has to look anyway, that includes one that may be chance.
pub fn further_angles(
  compass: Compass,
  comparison: Comparison,
  measurements: [Measurement],
) -> List<Rotation> {
  evidence = Evidence(comparison, measurements)
  if not (compass.needs_review() or evidence.compass().needs_review()) { return [] }

  offered = compass.alternatives + [compass.rotation_deg]
  evidence.fitting_angles().filter(angle => offered.all(it => not evidence.are_alike(angle, it)))
}

data Evidence { vote: Vote, shown: ShownTurn?, tolerance_deg: Degrees }

fn Evidence.new(comparison: Comparison, measurements: [Measurement]) -> Evidence {
  landmarks = Landmarks(comparison)
  vote = Vote(landmarks, measurements)
  shown = turn_rule.shown_turn(landmarks, measurements, vote)
  Evidence { vote, shown, tolerance_deg: comparison.tolerances.bearing_deg }
}

// A compass needs review if it offers any turn, and it offers every angle that fits if:
// - the rule shows a turn,
// - the vote has a winner, or
// - the vote can't tell clearly different fits apart.
// Otherwise there's at most one weak fit, which may be chance.
fn Evidence.compass(self) -> Compass {
  is_worth_asking = @shown is not none or @vote.winner is not none or @vote.fits.size > 1
  if not is_worth_asking { return Compass { rotation_deg: 0 } }

  // With no proposal, the lines are matched as the crew gave them.
  Compass { rotation_deg: @proposal()?.correction() else 0 }.with_choice(@fitting_angles())
}

// That's the rule's turn if it's clearly the best, or is much the same as the vote's winner.
// Otherwise it's the winner, if there is one.
fn Evidence.proposal(self) -> Turn? {
  voted = @vote.winner?.turn
  shown = @shown else return voted
  is_as_voted = voted is some(turn) and @is_replaced_by(turn, shown)
  if shown.is_clearly_best or is_as_voted { Turn.by(shown.angle) } else { voted }
}

// Returns the correction for each turn that fits, so 0 means that the bearings fit as they are.
fn Evidence.fitting_angles(self) -> List<Rotation> {
  shown = @shown else return @vote.turns().map(turn => turn.correction())
  others = @vote.turns().filter(turn => not @is_replaced_by(turn, shown))
  others.map(turn => turn.correction()) + [shown.angle]
}

// The rule's turn stands for any of the vote's that's like it, but never for no turn.
fn Evidence.is_replaced_by(self, voted: Turn, shown: ShownTurn) -> Bool {
  voted is :by(angle) and @are_alike(angle, shown.angle)
}

fn Evidence.are_alike(self, a: Rotation, b: Rotation) -> Bool {
  angle_between(a, b) <= @tolerance_deg
}
