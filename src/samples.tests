// Trees and dates for the tests of several modules.
import time { Date }
import ./trees { Bearing, Confirmation, Diameter, Distance, Fate, Measurement, Tree }

pub fn year(number: Int) -> Date { Date.of(number, 6, 1) else panic("that's a date") }

// An empty tag stands for a lost one.
pub fn pine(
  tag: Str,
  diameter_cm: Diameter,
  distance_m: Distance,
  bearing_deg: Bearing,
) -> Measurement {
  Measurement {
    tag: if tag.is_empty() { none } else { tag },
    species: "pine",
    diameter_cm,
    distance_m,
    bearing_deg,
  }
}

pub fn as_fir(measurement: Measurement) -> Measurement {
  Measurement { ..measurement, species: "fir" }
}

pub fn from_2020(last: Measurement) -> Tree { Tree { last, measured_on: year(2020) } }

pub fn confirmed(fate: Fate) -> Confirmation {
  Confirmation { fate, by: "cal", at: Moment.epoch() }
}
