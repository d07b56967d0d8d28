import ./samples { against, as_fir, confirmed, from_2020, pine }
import ./tolerances { Centimeters, Meters }

fn proposals(earlier: [Tree], given: [Line]) -> List<(Verdict, List<Doubt>)> {
  propose(against(earlier), given, 0).map(line => (line.verdict, line.doubts))
}

fn remeasure(earlier: [Measurement], found: [Measurement]) -> List<(Verdict, List<Doubt>)> {
  proposals(earlier.map(from_2020), found.map(measurement => Line { measurement }))
}

test "a tree is found in its place, whether its tag is right, lost or misread" {
  earlier = [pine("16", 20, 5, 0), pine("17", 20, 5, 90)]
  expect remeasure(earlier, [pine(each("17", "", "71"), 24, 5.2, 92)]) == [(:same_as(1), [])]
}

test "a place is the same on either side of north, and at the center" {
  expect remeasure([pine("", 20, 10, 359)], [pine("", 22, 10, 1)]) == [(:same_as(0), [])]
  expect remeasure([pine("", 20, 0.1, 0)], [pine("", 22, 0.1, 180)]) == [(:same_as(0), [])]
}

test "a far tree may be farther from its place" {
  expect remeasure([pine("", 20, 20, 0)], [pine("", 22, 21.1, 0)]) == [(:same_as(0), [])]
  expect remeasure([pine("", 20, 2, 0)], [pine("", 22, 3.1, 0)]) == [(:new_tree, [])]
}

test "size tells two stems of one clump apart" {
  earlier = [pine("1", 12, 5, 90), pine("2", 40, 5.1, 90)]
  found = [pine("", 44, 5, 90), pine("", 15, 5.1, 90)]
  expect remeasure(earlier, found) == [(:same_as(1), []), (:same_as(0), [])]
}

test "the plot's usual growth picks the likelier of two stems, and it's in doubt" {
  earlier = [pine("1", 20, 9, 0), pine("2", 20, 5, 90), pine("3", 27, 5, 90)]
  found = [pine("1", 28, 9, 0), pine("", 28, 5, 90)]
  expect remeasure(earlier, found) == [(:same_as(0), []), (:same_as(1), [:ambiguous])]
}

test "the usual growth is known even if every tag is lost" {
  earlier = [pine("1", 20, 9, 0), pine("2", 20, 5, 90), pine("3", 27, 5.2, 90)]
  found = [pine("", 28, 9, 0), pine("", 28, 5, 90)]
  expect remeasure(earlier, found) == [(:same_as(0), []), (:same_as(1), [:ambiguous])]
}

test "one tree's best match doesn't take another's only one" {
  earlier = [pine("", 20, 5, 0), pine("", 20, 5.6, 0)]
  found = [pine("", 22, 5.1, 0), pine("", 22, 4.5, 0)]
  expect remeasure(earlier, found) == [(:same_as(1), [:ambiguous]), (:same_as(0), [:ambiguous])]
}

test "swapped tags are matched by place, and are in doubt" {
  earlier = [pine("1", 20, 5, 0), pine("2", 20, 5, 90)]
  found = [pine("2", 22, 5, 0), pine("1", 22, 5, 90)]
  expect remeasure(earlier, found)
    == [(:same_as(0), [:tag_of_another_tree]), (:same_as(1), [:tag_of_another_tree])]
}

test "a tag in the wrong place is in doubt" {
  expect remeasure([pine("1", 20, 5, 0)], [pine("1", 22, 5, 180)]) == [(:same_as(0), [:moved])]
}

test "a tree of another species or size is still paired with the one whose place it has" {
  found = each(as_fir(pine("", 22, 5, 0)), pine("", 11, 5, 0), pine("", 220, 5, 0))
  expect remeasure([pine("1", 20, 5, 0)], [found]) == [(:same_as(0), [])]
}

test "a tree that's measured twice is matched once, and both lines are in doubt" {
  expect remeasure([pine("1", 20, 5, 0)], [pine("1", 22, 5.3, 0), pine("1", 22, 5, 0)]) == [
    (:new_tree, [:tag_of_another_tree, :duplicate_tag, :near_earlier_tree]),
    (:same_as(0), [:duplicate_tag, :ambiguous]),
  ]
}

test "a sapling beside a tree that was found is new, and a large new tree was missed before" {
  found = [
    pine("1", 44, 5, 0),
    pine("2", 11, 5.2, 0),
    pine("3", 26.5, 9, 90),
    pine("4", 26.6, 9, 180),
  ]
  expect remeasure([pine("1", 40, 5, 0)], found) == [
    (:same_as(0), []),
    (:new_tree, []),
    (:new_tree, []),
    (:missed_before, [:too_large_to_be_new]),
  ]
}

test "a harvested tree's place and tag may be used again, but not both at once" {
  felled = Tree { ..from_2020(pine("1", 40, 5, 0)), confirmation: confirmed(:harvested) }
  replanted = [
    Line { measurement: pine("2", 11, 5, 0) },
    Line { measurement: pine("1", 11, 9, 90) },
  ]
  expect proposals([Tree { ..felled, is_closed: each(false, true) }], replanted)
    == [(:new_tree, []), (:new_tree, [])]

  standing = [Line { measurement: pine("1", 11, 5, 0) }]
  expect proposals([felled], standing) == [(:same_as(0), [])]
  expect proposals([Tree { ..felled, is_closed: true }], standing)
    == [(:new_tree, [:tag_of_another_tree])]
}

test "a forester's verdict is kept, and so is their tree" {
  decided = Line { measurement: pine("", 22, 9, 90), verdict: :same_as(0), decided_by: "fay" }
  expect proposals(
    [from_2020(pine("1", 20, 5, 0))],
    [Line { measurement: pine("", 22, 5, 0) }, decided],
  ) == [(:new_tree, [:near_earlier_tree]), (:same_as(0), [])]
}

test "a plot may be empty, before or after" {
  expect remeasure([pine("1", 20, 5, 0)], []) == []
  expect remeasure([], [pine("1", 11, 5, 0)]) == [(:new_tree, [])]
}

// There are few tags, sizes and places, so that trees often compete.
fn crowded(seed: (u8, u8, u8)) -> Measurement {
  tag = ["", "1", "2", "3"][seed.0 % 4]
  pine(tag, Centimeters(10 + Int(seed.1 % 4) * 9), Meters.units(500 + Int(seed.2 % 8) * 30), 0)
}

test "no tree is proposed twice, and none is lost without a doubt while its tag or place is in use" (
  before: List<(u8, u8, u8)>,
  after: List<(u8, u8, u8)>,
) {
  (earlier, found) = (before.map(crowded), after.map(crowded))
  proposed = remeasure(earlier, found)
  for index, tree in earlier {
    count = proposed.count(((verdict, _)) => verdict == :same_as(index))
    expect count <= 1
    for row, (verdict, doubts) in proposed {
      if verdict is :same_as(_) or not doubts.is_empty() { continue }
      expect tree.tag is none or tree.tag != found[row].tag
      expect count == 1 or (tree.distance_m - found[row].distance_m).abs() > 0.6
    }
  }
}
