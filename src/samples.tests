// Trees and dates for the tests of several modules.
import json
import random { Rng }
import time { Date }
import ./geometry { Point }
import ./matching { Comparison }
import ./revision { Seen }
import ./tolerances { Centimeters, Degrees, Meters, Tolerances }
import ./trees { Bearing, Confirmation, Diameter, Distance, Fate, Measurement, Rotation, Tree }

pub fn year(number: Int) -> Date { Date.of(number, 6, 1) else panic("that's a date") }

// An empty tag stands for a lost one.
pub fn pine(
  tag: Str,
  diameter_cm: Diameter,
  distance_m: Distance,
  bearing_deg: Bearing,
) -> Measurement {
  Measurement {
    tag: if tag.is_empty() { none } else { tag },
    species: "pine",
    diameter_cm,
    distance_m,
    bearing_deg,
  }
}

pub fn as_fir(measurement: Measurement) -> Measurement {
  Measurement { ..measurement, species: "fir" }
}

pub fn from_2020(last: Measurement) -> Tree { Tree { last, measured_on: year(2020) } }

// Compares a survey of 2024 with these trees, which were surveyed in 2020.
pub fn against(earlier: [Tree], tolerances: Tolerances = Tolerances {}) -> Comparison {
  Comparison { trees: earlier, previous: year(2020), date: year(2024), tolerances }
}

pub fn confirmed(fate: Fate) -> Confirmation {
  Confirmation { fate, by: "cal", at: Moment.epoch() }
}

// Returns a revision as it's read from a request.
pub fn seen(revision: Int) -> Seen {
  json.try_decode<Seen>("{revision}") else panic("it's a number")
}

fn tree_at(point: Point, tag: Str, diameter_cm: Diameter) -> Measurement {
  distance =
    Meters.from_float(point.squared_distance(Point { east: 0, north: 0 }).sqrt(), :half_even)
  bearing = Degrees.from_float(point.east.atan2(point.north).to_degrees(), :half_even)
  tenths = (bearing else panic("it's an angle")).units.floor_mod(3_600)
  pine(tag, diameter_cm, distance else panic("it's a distance"), Degrees.units(tenths))
}

// Returns `side` rows of `side` tagged pines, 3 m apart and centered on the plot. Each was planted
// up to `wobble_m` off its row.
pub fn plantation(edit rng: Rng, side: Size, wobble_m: F64) -> List<Measurement> {
  var planted = List<Measurement>()
  for number in 0..side * side {
    east = 3 * F64(number % side) - 1.5 * F64(side - 1) + wobble_m * (2 * rng.float() - 1)
    north = 3 * F64(number / side) - 1.5 * F64(side - 1) + wobble_m * (2 * rng.float() - 1)
    planted.push(
      tree_at(Point { east, north }, "{number}", Centimeters.units(rng.between(120, 300)))
    )
  }

  planted
}

// Returns the tree as a careful crew with a turned compass measures it, some years later.
pub fn measured_again(edit rng: Rng, earlier: Measurement, rotation: Rotation) -> Measurement {
  Measurement {
    ..earlier,
    diameter_cm: earlier.diameter_cm + Centimeters.units(rng.between(30, 70)),
    distance_m: (earlier.distance_m + Meters.units(rng.between(-15, 15))).abs(),
  }
    .corrected(-rotation)
    .corrected(Degrees.units(rng.between(-10, 10)))
}

pub fn without_tag(measurement: Measurement) -> Measurement {
  Measurement { ..measurement, tag: none }
}
