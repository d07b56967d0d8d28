// Positions and angles in a plot.
import ./tolerances { Degrees, Tolerances }
import ./trees { Measurement, Rotation }

// Meters east and north of the plot's center.
pub data Point { east: F64, north: F64 }

pub fn position(measurement: Measurement) -> Point {
  (distance, angle) = (F64(measurement.distance_m), F64(measurement.bearing_deg).to_radians())
  Point { east: distance * angle.sin(), north: distance * angle.cos() }
}

pub fn Point.squared_distance(self, other: Point) -> F64 {
  (@east - other.east).powi(2) + (@north - other.north).powi(2)
}

// Returns how many meters from `earlier` the same tree may be measured. A compass's error counts
// for more the farther away the tree is.
pub fn reach(earlier: Measurement, tolerances: Tolerances) -> F64 {
  F64(tolerances.position_m) + F64(earlier.distance_m) * F64(tolerances.bearing_deg).to_radians()
}

// Where an earlier tree stands, and the square of how far from there it may be measured.
pub type Place { point: Point, squared_reach: F64 }

pub fn Place.new(earlier: Measurement, tolerances: Tolerances) -> Place {
  Place { point: position(earlier), squared_reach: reach(earlier, tolerances).powi(2) }
}

// This is 0 in the tree's very place, and 1 at the edge of its reach. It grows as the square.
pub fn Place.offset(self, point: Point) -> F64 { point.squared_distance(@point) / @squared_reach }

// Whether a line at this point is in the tree's place.
//
// Looking for a rotation asks that of 360 angles at once, by the law of cosines. That rounds
// differently at the very edge of a place, so using either in place of the other changes answers.
pub fn Place.has(self, point: Point) -> Bool { point.squared_distance(@point) <= @squared_reach }

pub fn angle_between(a: Rotation, b: Rotation) -> Degrees {
  Degrees.units(signed((a - b).units).abs())
}

// Returns the same angle in tenths of a degree, but above -1,800 and at most 1,800.
pub fn signed(tenths: Int) -> Int { 1_800 - (1_800 - tenths).floor_mod(3_600) }
