// An angle, together with the lines that it puts on earlier trees.
import ./geometry { signed }
import ./sightings { Sighting, Voter }
import ./tolerances { Degrees, Tolerances }
import ./trees { Rotation }

pub const least_support = 3  // Two trees can line up by chance.

// How far a fit says that the bearings are turned. One within the plot's tolerance for bearings may
// be slight or none at all, and isn't corrected.
pub type Turn = within_tolerance | by(Rotation)

pub table Turn.correction(self) -> Rotation {
  :within_tolerance => 0
  :by(angle)        => angle
}

// `peak` is in whole degrees, and `turn` is exact. `supporters` has the best sighting of each voter
// that the peak puts in place.
pub data Fit { peak: Int, turn: Turn, supporters: List<Sighting> }

pub fn Fit.new(voters: [Voter], peak: Int, tolerances: Tolerances) -> Fit {
  supporters = voters.filter_map(seen => {
    best = try seen.max_by(sighting => sighting.vote(peak))
    if best.vote(peak) > 0 { best } else { none }
  })

  errors = supporters.filter(it => it.is_exact).map(it => signed(it.turn - peak * 10)).sorted()
  median = if errors.is_empty() { 0 } else { errors[errors.size / 2] }
  angle = Degrees.units(signed(peak * 10 + median))
  turn: Turn = if angle.abs() > tolerances.bearing_deg { :by(angle) } else { :within_tolerance }
  Fit { peak, turn, supporters }
}

pub fn Fit.has_enough_trees(self) -> Bool { @supporters.size >= least_support }

// Counts the supporters that tell angles apart, and are still in place at this one.
pub fn Fit.count_at(self, degrees: Int) -> Int {
  @supporters.count(it => it.tells_angles_apart() and it.vote(degrees) > 0)
}

// An angle that leaves most of these lines on the same trees isn't another fit.
pub fn Fit.holds_at(self, degrees: Int) -> Bool {
  @count_at(@peak) == 0 or @count_at(degrees) * 2 > @count_at(@peak)
}

// Whether this exact angle leaves most of the supporters in place, and three at least.
pub fn Fit.is_kept_by(self, angle: Rotation) -> Bool {
  kept = @supporters.count(it => it.vote_in_tenths(angle.units) > 0)
  kept >= least_support and kept * 2 > @supporters.size
}

// Returns the first of each group of fits that aren't clearly different.
pub fn distinct(fits: [Fit]) -> List<Fit> {
  var kept = List<Fit>()
  for fit in fits {
    if not kept.any(other => fit.holds_at(other.peak)) { kept.push(fit) }
  }

  kept
}
