import ./samples { as_fir, confirmed, from_2020, pine, year }

fn doubts_in_2024(measurement: Measurement) -> List<Doubt> {
  from_2020(pine("1", 20, 5, 90)).doubts_about(measurement, year(2024), Tolerances {})
}

test "shrinkage is a doubt only beyond the tolerance" {
  expect doubts_in_2024(pine("1", 19.5, 5, 90)) == []
  expect doubts_in_2024(pine("1", 19.4, 5, 90)) == [:shrank]
}

test "four years allow four times the yearly growth, and the tape's error" {
  expect doubts_in_2024(pine("1", 36.5, 5, 90)) == []
  expect doubts_in_2024(pine("1", 36.6, 5, 90)) == [:grew_too_fast]
}

test "each doubt is listed" {
  expect doubts_in_2024(as_fir(pine("1", 10, 5, 90))) == [:species_changed, :shrank]

  felled = Tree { ..from_2020(pine("1", 20, 5, 90)), confirmation: confirmed(:harvested) }
  expect felled.doubts_about(felled.last, year(2024), Tolerances {}) == [:fate_confirmed]
}

test "a tree could become just the measurements that raise no doubt" (
  last: Measurement,
  next: Measurement,
  date: Date,
  tolerances: Tolerances,
) {
  tree = from_2020(last)
  expect tree.could_become(next, date, tolerances)
    == tree.doubts_about(next, date, tolerances).is_empty()
}

test "a corrected bearing goes round through north" {
  expect pine("", 20, 5, 10).corrected(25).bearing_deg == 345
  expect pine("", 20, 5, 350).corrected(-25).bearing_deg == 15
  expect pine("", 20, 5, 360).corrected(0).bearing_deg == 0
}
