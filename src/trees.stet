// What a crew measures, what's known of an earlier tree, and whether the one can have become the
// other.
import json { Json }
import time { Date }
import ./tolerances { Centimeters, Degrees, Meters, Tolerances }

pub type Diameter = Centimeters where 0.1 <= it <= 2_000
pub type Distance = Meters where 0 <= it <= 1_000
pub type Bearing = Degrees where 0 <= it <= 360

// How far clockwise a survey's bearings are from those of the plot's first survey.
pub type Rotation = Degrees where -180 <= it <= 180

// One living tree, as a crew found it. `tag` is none if it had no tag that they could read.
pub data Measurement {
  tag: Text?,
  species: Text,
  diameter_cm: Diameter,
  distance_m: Distance,
  bearing_deg: Bearing,
}

pub Measurement is Json

// Returns the measurement as it would have been taken with a true compass.
pub fn Measurement.corrected(self, rotation: Rotation) -> Measurement {
  tenths = (@bearing_deg.units - rotation.units).floor_mod(3_600)
  Measurement { ..self, bearing_deg: Degrees.units(tenths) }
}

// Whether the two are written alike, but perhaps for a lost tag. Stems that differ in any number
// are two trees, as in a coppice, and so are those with two tags.
pub fn Measurement.reads_the_same_as(self, other: Measurement) -> Bool {
  @diameter_cm == other.diameter_cm
    and @distance_m == other.distance_m
    and @bearing_deg == other.bearing_deg
    and (@tag is none or other.tag is none or @tag == other.tag)
    and @species == other.species
}

pub type Fate = dead | harvested

// Someone's word for what became of a tree. A tree has no other way to be dead or harvested.
pub data Confirmation { fate: Fate, by: Text, at: Moment, note: Text = "" }
pub Confirmation is Json

// A tree in a plot's register.
pub data Tree {
  last: Measurement,  // Its bearing has been corrected.
  measured_on: Date,
  is_missing: Bool = false,  // The latest committed survey didn't find it.
  confirmation: Confirmation? = none,
  is_closed: Bool = false,  // A report has counted its fate, so later surveys leave it out.
}

// A reason for a forester to look at a measurement.
pub type Doubt =
  | species_changed
  | shrank
  | grew_too_fast
  | fate_confirmed  // Someone has said that the tree is dead or harvested.
  | moved           // The tag is the tree's, but the position isn't.
  | ambiguous       // Another tree or measurement fits too.
  | tag_of_another_tree
  | duplicate_tag
  | near_earlier_tree  // It looks new, but stands where an earlier tree did, or close by.
  | too_large_to_be_new
  | displaced       // A forester has given its tree to another line.
  | was_ignored     // A forester ignored it, perhaps for repeating a line that has since gone.
  | duplicate_line  // It would add a tree, and may be an earlier line that was entered again.
  | outside_plot    // It would add a tree, and stands beyond the plot's radius.

pub Doubt is Json

// Returns whether going from `from` to `to` centimeters between two dates is more than a tree can.
pub fn is_too_fast(
  from: Centimeters,
  to: Diameter,
  since: Date,
  date: Date,
  tolerances: Tolerances,
) -> Bool {
  beyond_error = to - from - tolerances.shrinkage_cm
  days = time.days_between(since, date)

  // Four years have 1,461 days, so this needs no rounding.
  beyond_error * 1_461 > tolerances.max_growth_cm_per_year * (4 * days)
}

pub fn Tree.has_tag_of(self, measurement: Measurement) -> Bool {
  measurement.tag is not none and measurement.tag == @last.tag
}

pub fn Tree.has_shrunk_to(self, measurement: Measurement, tolerances: Tolerances) -> Bool {
  @last.diameter_cm - measurement.diameter_cm > tolerances.shrinkage_cm
}

// Returns whether the measurement's species and size are what this tree's could be by `date`.
pub fn Tree.could_become(
  self,
  measurement: Measurement,
  date: Date,
  tolerances: Tolerances,
) -> Bool {
  @last.species == measurement.species
    and not @has_shrunk_to(measurement, tolerances)
    and not is_too_fast(@last.diameter_cm, measurement.diameter_cm, @measured_on, date, tolerances)
}

// Returns what speaks against this tree being the one that was measured, whatever its tag and its
// position.
pub fn Tree.doubts_about(
  self,
  measurement: Measurement,
  date: Date,
  tolerances: Tolerances,
) -> List<Doubt> {
  claim result.has(:species_changed) == (measurement.species != @last.species)
  claim result.has(:shrank)
    == (measurement.diameter_cm < @last.diameter_cm - tolerances.shrinkage_cm)

  var doubts = List<Doubt>()
  if @last.species != measurement.species { doubts.push(:species_changed) }
  if @has_shrunk_to(measurement, tolerances) { doubts.push(:shrank) }
  if is_too_fast(@last.diameter_cm, measurement.diameter_cm, @measured_on, date, tolerances) {
    doubts.push(:grew_too_fast)
  }

  if @confirmation is not none { doubts.push(:fate_confirmed) }
  doubts
}
