// Turns a survey through every whole degree, and counts the earlier trees that each angle finds. It
// finds a tree if nobody has confirmed its fate, and some line is then in its place.
//
// This is a firm rule, so unlike the votes in rotation.stet it never takes a sample.
import ./geometry
import ./sightings { Landmarks }
import ./tolerances { Tolerances }
import ./trees { Distance, Measurement }

pub type Sweep { counts: List<Int> }  // For 0 to 359 degrees.

pub fn Sweep.new(landmarks: Landmarks, measurements: [Measurement]) -> Sweep {
  rings = measurements.group_by(it => it.distance_m)
  var counts = List.filled(360, 0)
  for tree in landmarks.trees {
    // Each line finds the tree over a run of degrees, which may go on past 360.
    var run_ends = List.filled(360, 0)
    for distance, ring in rings {
      slack = slack_in_tenths(tree.last, distance, landmarks.tolerances) else continue
      for line in ring {
        from = (line.bearing_deg.units - tree.last.bearing_deg.units - slack).floor_mod(3_600)
        (first, last) = (from.ceil_div(10), (from + 2 * slack) / 10)
        edit end = run_ends[first % 360]
        end = max(end, first % 360 + last - first + 1)
      }
    }

    var found_until = (run_ends.max() else panic("there are 360")) - 360
    for degrees, end in run_ends {
      found_until = max(found_until, end)
      if degrees < found_until { counts[degrees] += 1 }
    }
  }

  Sweep { counts }
}

// Returns how far the bearing of a line at this distance may be from the tree's, and still leave it
// in the tree's place. That's none if no bearing does.
fn slack_in_tenths(earlier: Measurement, distance: Distance, tolerances: Tolerances) -> Int? {
  (was, now) = (F64(earlier.distance_m), F64(distance))
  spare = geometry.reach(earlier, tolerances).powi(2) - (now - was).powi(2)
  if spare < 0 { return none }
  if spare >= 4 * was * now { return 1_800 }

  degrees = (1 - spare / (2 * was * now)).acos().to_degrees()  // By the law of cosines.
  (degrees * 10).floor().to_int() else panic("it's an angle")
}

pub fn Sweep.found(self, degrees: Int) -> Int { @counts[degrees.floor_mod(360)] }
