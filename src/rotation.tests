import random { Rng }
import ./lines { Line }
import ./samples { from_2020, measured_again, pine, plantation, without_tag, year }
import ./tolerances { Tolerances }

fn against(earlier: [Tree]) -> Comparison {
  Comparison { trees: earlier, previous: year(2020), date: year(2024), tolerances: Tolerances {} }
}

fn detected(earlier: [Measurement], found: [Measurement]) -> Rotation {
  detect(against(earlier.map(from_2020)), found)
}

fn is_about(angle: Rotation, expected: Rotation) -> Bool {
  signed((angle - expected).units).abs() <= 10
}

const three = [pine("1", 20, 4, 10), pine("2", 20, 7, 120), pine("3", 20, 10, 355)]

test "three trees give the exact angle, with or without their tags" {
  angle: Rotation = each(2.1, -2.1, 12.3, -90, 179.9, 180)
  found = three.map(tree => tree.corrected(-angle))
  expect detected(three, found) == angle
  expect detected(three, found.map(without_tag)) == angle
}

test "an angle within the tolerance isn't a rotation" {
  angle: Rotation = each(0, 2, -2)
  expect detected(three, three.map(tree => tree.corrected(-angle))) == 0
}

test "too few trees show nothing" {
  expect detected(three, three[..2].map(tree => tree.corrected(40))) == 0
  expect detected(three, []) == 0 and detected([], three) == 0
}

test "a few wrong bearings don't turn the plot" {
  var rng = random.new(1)
  earlier = plantation(edit rng, 4, 1)
  found = List.filled_by(16, i => earlier[i].corrected(if i < 5 { 180 } else { 0 }))
  expect detected(earlier, found) == 0
}

// Returns a planted grid whose trees are all one size, so that it looks the same from four sides.
fn even_grid(edit rng: Rng, side: Size) -> List<Measurement> {
  plantation(edit rng, side, 0).map(tree => Measurement { ..tree, diameter_cm: 20 })
}

test "tags show a quarter turn of a perfect grid, and without them the smallest angle wins" {
  var rng = random.new(1)
  grid = even_grid(edit rng, 6)
  expect detected(grid, grid.map(tree => tree.corrected(-90))) == 90
  expect detected(grid, grid.map(tree => without_tag(tree).corrected(-15))) == 15

  untagged = grid.map(tree => without_tag(measured_again(edit rng, tree, 0)))
  expect detected(grid, untagged) == 0
}

test "three tags show a half turn of a grid whose other tags are lost" {
  var rng = random.new(1)
  grid = even_grid(edit rng, 8)
  found = List.filled_by(64, i => if i < 3 { grid[i] } else { without_tag(grid[i]) })
  expect detected(grid, found.map(tree => tree.corrected(180))) == 180
}

// The largest of these grids have more trees than voters.
type Side = Int where 2 <= it <= 16
type TagCount = Int where 3 <= it <= 8

test "any three tags or more show any rotation of a grid, however many trees have lost theirs" (
  seed: u64,
  side: Side,
  tag_count: TagCount,
  turned_by: Rotation,
) {
  var rng = random.new(seed)
  grid = even_grid(edit rng, side)
  off_center = grid.filter(tree => tree.distance_m > 1)
  tagged = rng.sample(off_center, min(tag_count, off_center.size))
  found = grid.map(tree => {
    measurement = measured_again(edit rng, tree, turned_by)
    if tagged.has(tree) { measurement } else { without_tag(measurement) }
  })

  angle = detected(grid, found)
  expect is_about(angle, turned_by) or (angle == 0 and turned_by.abs() <= 3)
}

test "tags that were shuffled don't turn a large grid, though a few agree by chance" (seed: u64) {
  var rng = random.new(seed)
  grid = even_grid(edit rng, 12)
  var tags = grid.map(tree => tree.tag)
  rng.shuffle(edit tags)
  expect detected(grid, List.filled_by(grid.size, i => Measurement { ..grid[i], tag: tags[i] }))
    == 0
}

test "a plot with more trees than voters" {
  var rng = random.new(2)
  earlier = plantation(edit rng, 22, 1)
  found = earlier.map(tree => without_tag(measured_again(edit rng, tree, -33)))
  expect is_about(detected(earlier, found), -33)
}

test "a thinned plot with any rotation and any share of lost tags is matched tree for tree" (
  seed: u64,
  turned_by: Rotation,
) {
  var rng = random.new(seed)
  earlier = plantation(edit rng, 7, 0.8)
  lost_share = rng.float()
  var truth = rng.sample(List.filled_by(earlier.size, index => index), 35)
  rng.shuffle(edit truth)
  found = truth.map(index => {
    measurement = measured_again(edit rng, earlier[index], turned_by)
    if rng.chance(lost_share) { without_tag(measurement) } else { measurement }
  })

  angle = detected(earlier, found)
  expect is_about(angle, turned_by) or (angle == 0 and turned_by.abs() <= 3)

  register = earlier.map(from_2020)
  lines = matching.propose(against(register), found.map(measurement => Line { measurement }), angle)
  for row, line in lines { expect line.tree() == truth[row] }
}
