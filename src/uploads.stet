// Turns what a crew sends into a survey that's ready for review.
import error
import json { Json }
import time { Date }
import unicode
import ./corrections
import ./geometry
import ./lines { Line }
import ./matching
import ./plot { Plot }
import ./rotation
import ./survey { Compass, Survey }
import ./trees { Bearing, Diameter, Distance, Measurement }

// These are far above what a sample plot has, and bound the time and memory that matching takes.
const most_measurements = 2_000
const most_trees_ever = 10_000

const earliest_date = Date.of(1800, 1, 1) else panic("that's a date")

type Tag = Text where it.size <= 64, "must be at most 64 bytes"

type Species = Text
  where it.size <= 100 and not unicode.trim(it).is_empty(), "must be 1 to 100 bytes, and not blank"

pub data Reading is Json {
  tag: Tag?,
  species: Species,
  diameter_cm: Diameter,
  distance_m: Distance,
  bearing_deg: Bearing,
}

pub type Readings = List<Reading> where it.size <= most_measurements, "can have at most 2,000 trees"

// Neither case nor the space around a word makes it another tag or species.
fn Reading.measurement(self) -> Measurement {
  tag = unicode.upper(unicode.trim(@tag else ""))
  Measurement {
    tag: if tag.is_empty() { none } else { tag },
    species: unicode.lower(unicode.trim(@species)),
    diameter_cm: @diameter_cm,
    distance_m: @distance_m,
    bearing_deg: @bearing_deg,
  }
}

pub data Upload { date: Date, readings: [Reading], by: Str, at: Moment }

pub fn new_survey(plot: Plot, upload: Upload) -> Survey {
  if plot.survey is not none {
    fail error.conflict(
      "the plot's open survey has to be committed or discarded first",
      code: "survey_open",
    )
  }

  survey_of(plot, upload, none)
}

// Returns a survey to replace the open one. It keeps what a forester has decided about the
// measurements that are still the same.
pub fn corrected_survey(plot: Plot, upload: Upload) -> Survey {
  replaced = plot.open_survey()
  survey_of(plot, upload, if upload.date == replaced.date { replaced } else { none })
}

fn survey_of(plot: Plot, upload: Upload, replaced: Survey?) -> Survey {
  check(plot, upload)
  comparison = plot.comparison(upload.date, plot.tolerances)
  measurements = upload.readings.map(reading => reading.measurement())
  compass = if replaced is some(earlier) and compass_still_applies(earlier, measurements) {
    earlier.compass
  } else {
    rotation.detect(comparison, measurements)
  }

  given = if replaced is some(earlier) and verdicts_still_apply(earlier, compass) {
    corrections.kept_lines(earlier, measurements)
  } else {
    measurements.map(measurement => Line { measurement })
  }

  lines = matching.propose(comparison, given, compass.rotation_deg)
  Survey(comparison, upload.by, plot.layout.radius_m, compass, lines)
}

// A forester's rotation stands while most of the measurements do. It mustn't if the crew has
// corrected the bearings themselves.
fn compass_still_applies(survey: Survey, measurements: [Measurement]) -> Bool {
  earlier = Set.of(survey.lines.map(line => line.measurement))
  survey.compass.decided_by is not none
    and measurements.count(it => earlier.has(it)) * 2 > measurements.size
}

// Returns the open survey with the rotation that a forester has decided on.
pub fn turned_survey(plot: Plot, compass: Compass) -> Survey {
  survey = plot.open_survey()
  comparison = plot.comparison(survey.date, survey.tolerances)
  var lines = survey.lines
  if compass.rotation_deg != survey.compass.rotation_deg {
    if not verdicts_still_apply(survey, compass) {
      lines = lines.map(line => Line { measurement: line.measurement })
    }

    lines = matching.propose(comparison, lines, compass.rotation_deg)
  }

  Survey(comparison, survey.uploaded_by, survey.radius_m, compass, lines)
}

// A forester judged each line by where it stood, so a large turn takes back their verdicts.
fn verdicts_still_apply(survey: Survey, compass: Compass) -> Bool {
  geometry.angle_between(survey.compass.rotation_deg, compass.rotation_deg)
    <= survey.tolerances.bearing_deg
}

fn check(plot: Plot, upload: Upload) {
  // A later date would excuse any growth, and block the surveys before it. No time zone is more
  // than 14 hours ahead of UTC.
  if upload.date > time.date(upload.at + 14h) {
    fail error.with_field(error.bad_request("is in the future", code: "bad_date"), "date")
  }

  // A slip such as 0024 for 2024 would excuse any growth in the next survey.
  if upload.date < earliest_date {
    fail error.with_field(error.bad_request("is before 1800", code: "bad_date"), "date")
  }

  if plot.surveyed_on is some(previous) and upload.date <= previous {
    fail error.conflict("the date has to be after the plot's last survey", code: "bad_date")
  }

  if plot.trees.size + upload.readings.size > most_trees_ever {
    fail error.conflict(
      "a plot can have at most {most_trees_ever} trees over all its surveys",
      code: "plot_full",
    )
  }
}
