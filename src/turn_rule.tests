import ./samples { against, confirmed, from_2020, pine }
import ./tolerances { Meters }
import ./trees { Bearing, Tree }

type Nearby = Meters where 0 <= it <= 6
data Spot { distance_m: Nearby, bearing_deg: Bearing }
type Spots = List<Spot> where it.size <= 6

fn Spot.pine(self) -> Measurement { pine("", 20, @distance_m, @bearing_deg) }

// Place.has can round either way for a line that's exactly at the edge of the place of a
// tree at the center. This can't.
fn is_in_place(line: Spot, degrees: Int, tree: Spot, limits: Tolerances) -> Bool {
  (now, was) = (F64(line.distance_m), F64(tree.distance_m))
  turn = (F64(line.bearing_deg - tree.bearing_deg) - F64(degrees)).to_radians()
  reach = F64(limits.position_m) + was * F64(limits.bearing_deg).to_radians()
  now * now + was * was - 2 * now * was * turn.cos() <= reach * reach
}

test "the counts are those of trying every line on every tree at every degree" (
  standing: Spots,
  gone: Spots,
  found: Spots,
  chosen: Tolerances?,
) {
  (lines, tolerances) = (found.map(spot => spot.pine()), chosen else Tolerances {})
  register = standing.map(spot => from_2020(spot.pine()))
    + gone.map(spot => Tree { ..from_2020(spot.pine()), confirmation: confirmed(:dead) })
  sweep = Sweep(Landmarks(against(register, tolerances)), lines)
  for degrees in -180..=180 {
    expect sweep.found(degrees)
      == standing.count(tree => found.any(line => is_in_place(line, degrees, tree, tolerances)))
  }
}
