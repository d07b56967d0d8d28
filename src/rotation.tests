import random { Rng }
import ./geometry { signed }
import ./lines { Line }
import ./tolerances { Meters, Tolerances }
import ./trees { Bearing, Tree }
import ./samples {
  against, as_fir, confirmed, from_2020, measured_again, pine, plantation, without_tag,
}

fn detected(earlier: [Measurement], found: [Measurement]) -> Rotation {
  detect(against(earlier.map(from_2020)), found).rotation_deg
}

fn alternatives(earlier: [Measurement], found: [Measurement]) -> List<Rotation> {
  detect(against(earlier.map(from_2020)), found).alternatives
}

fn is_about(angle: Rotation, expected: Rotation) -> Bool {
  signed((angle - expected).units).abs() <= 10
}

const three = [pine("1", 20, 4, 10), pine("2", 20, 7, 120), pine("3", 20, 10, 355)]

test "three trees give the exact angle, with or without their tags" {
  angle: Rotation = each(2.1, -2.1, 12.3, -90, 179.9, 180)
  found = three.map(tree => tree.corrected(-angle))
  expect detected(three, found) == angle
  expect detected(three, found.map(without_tag)) == angle
}

// A stem within 1 m of the center, and how many centimeters to one side a crew then finds it.
type Near = Meters where 0 <= it <= 1
type Slip = Int where -20 <= it <= 20
data Stem { distance_m: Near, bearing_deg: Bearing, slip_cm: Slip }
type Stems = List<Stem> where it.size <= 12

fn Stem.planted(self) -> Measurement { pine("", 20, @distance_m, @bearing_deg) }

fn Stem.found(self) -> Measurement {
  @planted().corrected(Degrees.units(@slip_cm * 573 / max(@distance_m.units, 7)))
}

test "any three trees show a turn, however near the center one of them is" (
  stem: Stem,
  turned_by: Rotation,
) {
  found = ([stem.found()] + three[1..]).map(tree => without_tag(tree).corrected(-turned_by))
  expect is_about(detected([stem.planted()] + three[1..], found), turned_by) or turned_by.abs() <= 2
}

test "stems near the center don't turn a plot, though their bearings are far off" (stems: Stems) {
  earlier = stems.map(stem => stem.planted()) + three
  expect detected(earlier, stems.map(stem => stem.found()) + three.map(without_tag)) == 0
}

test "an angle within the tolerance isn't a rotation" {
  angle: Rotation = each(0, 2, -2)
  expect detected(three, three.map(tree => tree.corrected(-angle))) == 0
}

test "too few trees show nothing" {
  expect detected(three, three[..2].map(tree => tree.corrected(40))) == 0
  expect detected(three, []) == 0 and detected([], three) == 0
}

test "a few wrong bearings don't turn the plot" {
  var rng = random.new(1)
  earlier = plantation(edit rng, 4, 1)
  found = List.filled_by(16, i => earlier[i].corrected(if i < 5 { 180 } else { 0 }))
  expect detected(earlier, found) == 0
}

// Returns a planted grid whose trees are all one size, so that it looks the same from four sides.
fn even_grid(edit rng: Rng, side: Size) -> List<Measurement> {
  plantation(edit rng, side, 0).map(tree => Measurement { ..tree, diameter_cm: 20 })
}

test "tags show a quarter turn of a perfect grid, and without them the smallest angle wins" {
  var rng = random.new(1)
  grid = even_grid(edit rng, 6)
  expect detected(grid, grid.map(tree => tree.corrected(-90))) == 90
  expect detected(grid, grid.map(tree => without_tag(tree).corrected(-15))) == 15

  untagged = grid.map(tree => without_tag(measured_again(edit rng, tree, 0)))
  expect detected(grid, untagged) == 0
}

test "three tags show a half turn of a grid whose other tags are lost" {
  var rng = random.new(1)
  grid = even_grid(edit rng, 8)
  found = List.filled_by(64, i => if i < 3 { grid[i] } else { without_tag(grid[i]) })
  expect detected(grid, found.map(tree => tree.corrected(180))) == 180
}

type Side = Int where 2 <= it <= 16
type TagCount = Int where 3 <= it <= 8

test "any three tags or more show any rotation of a grid, however many trees have lost theirs" (
  seed: u64,
  side: Side,
  tag_count: TagCount,
  turned_by: Rotation,
) {
  var rng = random.new(seed)
  grid = even_grid(edit rng, side)
  tagged = rng.sample(grid, min(tag_count, grid.size))
  found = grid.map(tree => {
    measurement = measured_again(edit rng, tree, turned_by)
    if tagged.has(tree) { measurement } else { without_tag(measurement) }
  })

  angle = detected(grid, found)
  expect is_about(angle, turned_by) or (angle == 0 and turned_by.abs() <= 3)
  expect alternatives(grid, found) == []
}

test "three tags show a quarter turn of a grid that's too large for every line to vote" {
  var rng = random.new(each(1, 2))
  grid = even_grid(edit rng, 26)
  tagged = rng.sample(grid, 3)
  found = grid.map(tree => if tagged.has(tree) { tree } else { without_tag(tree) })
  expect detect(against(grid.map(from_2020)), found.map(tree => tree.corrected(-90)))
    == Compass { rotation_deg: 90 }
}

test "an untagged grid fits at four angles, and each is offered once" (
  seed: u64,
  side: Side,
  turned_by: Rotation,
) {
  var rng = random.new(seed)
  grid = even_grid(edit rng, side)
  found = grid.map(tree => without_tag(measured_again(edit rng, tree, turned_by)))
  compass = detect(against(grid.map(from_2020)), found)
  offered = compass.alternatives + [compass.rotation_deg]
  for quarter in 0..4 {
    fitting = Degrees.units(signed(turned_by.units + quarter * 900))
    expect offered.count(angle => angle_between(angle, fitting) <= 3) == 1
  }
}

// Whether a forester would be shown this angle, or nearly. No turn needs no review.
fn Compass.offers(self, angle: Rotation) -> Bool {
  (@alternatives + [@rotation_deg]).any(it => angle_between(it, angle) <= 3)
}

type Change = as_expected | shrank | grew_too_fast | other_species
type Changes = List<Change> where 1 <= it.size <= 4

fn changed(measurement: Measurement, change: Change) -> Measurement {
  match change {
    :as_expected => measurement
    :shrank => Measurement { ..measurement, diameter_cm: 10 }
    :grew_too_fast => Measurement { ..measurement, diameter_cm: 90 }
    :other_species => as_fir(measurement)
  }
}

test "no species or size keeps the true angle, or another that fits, from the forester" (
  seed: u64,
  side: Side,
  is_grid: Bool,
  turned_by: Rotation,
  changes: Changes,
) {
  var rng = random.new(seed)
  earlier = if is_grid { even_grid(edit rng, side) } else { plantation(edit rng, side + 1, 1.2) }
  register = earlier.map(from_2020)
  found = earlier.map(tree => without_tag(measured_again(edit rng, tree, turned_by)))
  odd = List.filled_by(found.size, row => changed(found[row], changes[row % changes.size]))
  compass = detect(against(register), odd)
  expect compass.offers(turned_by)
  for angle in detect(against(register), found).alternatives { expect compass.offers(angle) }
}

const square = [
  pine("1", 20, 4, 45),
  pine("2", 20, 4, 135),
  pine("3", 20, 4, 225),
  pine("4", 20, 4, 315),
]

test "the alternatives come smallest turn first" {
  found = square.map(tree => without_tag(tree).corrected(-15))
  expect detected(square, found) == 15 and alternatives(square, found) == [-75, 105, -165]
}

test "one or two tags choose the proposal, but don't settle it" {
  tag_count = each(1, 2)
  found = List.filled_by(4, i => if i < tag_count { square[i] } else { without_tag(square[i]) })
  expect alternatives(square, found) == [90, -90, 180]

  reversed = found.map(tree => tree.corrected(180))
  expect detected(square, reversed) == 180 and alternatives(square, reversed) == [0, 90, -90]
}

test "tags that agree with two angles don't choose between them" {
  twins = List.filled_by(4, i => Measurement { ..square[i], tag: "{i % 2}" })
  expect alternatives(twins, twins) == [180]
}

test "under three trees offer no choice" {
  opposite = [square[0], square[2]].map(without_tag)
  expect alternatives(square, opposite) == []
  expect alternatives(opposite, opposite + opposite) == []
}

test "a grid offers its choice even if too little of it is left to propose a rotation" {
  var rng = random.new(1)
  grid = even_grid(edit rng, 4)
  saplings = List.filled_by(12, i => pine("", 11, 4, Degrees(i * 30)))
  found = grid[..4].map(tree => without_tag(tree).corrected(-15)) + saplings
  expect detected(grid, found) == 0 and alternatives(grid, found) == [15, -75, 105, -165]
}

test "a grid offers its sides however small it is" {
  small = square.map(tree => Measurement { ..without_tag(tree), distance_m: 0.5 })
  expect alternatives(small, small) == [90, -90, 180]
}

test "a coppice at the very center hides neither a turn nor a grid's sides, even with its tags" {
  has_tags = each(false, true)
  coppice = List.filled_by(16, i => pine(if has_tags { "c{i}" } else { "" }, 20, 0.1, Degrees(i)))
  expect detected(coppice + three, coppice + three.map(it => without_tag(it).corrected(-30))) == 30
  expect alternatives(coppice + square, coppice + square.map(without_tag)) == [90, -90, 180]
}

test "species tell which side of a grid to propose, and the others are still offered" {
  mixed = [as_fir(square[0]), as_fir(square[1]), square[2], square[3]]
  found = mixed.map(tree => without_tag(tree).corrected(-90))
  expect detected(mixed, found) == 90 and alternatives(mixed, found) == [0, -90, 180]
}

test "saplings where trees were cut don't hide the sides of a grid that species and size show" {
  cut = List.filled_by(each(2, 6, 10), i => pine("", 20, Meters(7 + 2 * i), Degrees(i * 30)))
  replanted = cut[..2].map(tree => Measurement { ..tree, diameter_cm: 11 })
  far_off = cut[2..].map(tree => Measurement { ..tree, distance_m: tree.distance_m + 30 })
  found = square.map(without_tag) + replanted + far_off
  expect alternatives(square[..] + cut, found) == [90, -90, 180]
}

test "a plot whose trees all shrank isn't turned by the few pairs that are left" (seed: u64) {
  var rng = random.new(seed)
  earlier = plantation(edit rng, 6, 1.2)
  found =
    earlier.map(tree => Measurement { ..without_tag(tree), diameter_cm: tree.diameter_cm - 2 })
  expect detect(against(earlier.map(from_2020)), found) == Compass { rotation_deg: 0 }
}

test "a thicket that's as far out as one tree doesn't turn the plot" {
  thicket = List.filled_by(10, i => pine("", 11, 7, Degrees.units(2_000 + i)))
  expect detect(against(three.map(from_2020)), three.map(without_tag) + thicket)
    == Compass { rotation_deg: 0 }
}

test "two peaks that leave the lines in the same places are one fit" {
  stems = three.map(without_tag)
  clumps = stems + stems.map(tree => tree.corrected(4))
  expect alternatives(clumps, stems) == []
}

test "tags that were shuffled don't turn a large grid, though a few agree by chance" (seed: u64) {
  var rng = random.new(seed)
  grid = even_grid(edit rng, 12)
  var tags = grid.map(tree => tree.tag)
  rng.shuffle(edit tags)
  expect detected(grid, List.filled_by(grid.size, i => Measurement { ..grid[i], tag: tags[i] }))
    == 0
}

test "a plot with more trees than voters" {
  var rng = random.new(2)
  earlier = plantation(edit rng, 26, 1)
  found = earlier.map(tree => without_tag(measured_again(edit rng, tree, -33)))
  expect is_about(detected(earlier, found), -33)
}

// Returns untagged pines of 11 cm, spread evenly over a plot of 15 m.
fn saplings(edit rng: Rng, count: Size) -> List<Measurement> {
  List.filled_by(count, _ => {
    pine("", 11, Meters.units(rng.below(1_500 * 1_500).isqrt()), Degrees.units(rng.below(3_600)))
  })
}

type SaplingCount = Int where 0 <= it <= 500

test "eight tagged seed trees show a turn among any number of new ones" (
  seed: u64,
  sapling_count: SaplingCount,
  turned_by: Rotation,
) {
  var rng = random.new(seed)
  earlier = rng.sample(plantation(edit rng, 8, 1.2), 8)
  found = earlier.map(tree => measured_again(edit rng, tree, turned_by))
    + saplings(edit rng, sapling_count)
  compass = detect(against(earlier.map(from_2020)), found.sorted_by(it => it.bearing_deg))
  expect angle_between(compass.rotation_deg, turned_by) <= 3
}

// Some lines differ only in their tag, species or size, so that an order has ties to break.
fn expect_one_answer_in_any_order(seed: u64, side: Size, sapling_count: Size, turned_by: Rotation) {
  var rng = random.new(seed)
  earlier = plantation(edit rng, side, rng.float())
  var found = saplings(edit rng, sapling_count)
  for tree in rng.sample(earlier, rng.between(0, earlier.size)) {
    line = measured_again(edit rng, tree, turned_by)
    found.extend(rng.sample([line, without_tag(line), as_fir(line), changed(line, :shrank)], 2))
  }

  register = earlier.map(from_2020)
  compass = detect(against(register), found)
  rng.shuffle(edit found)
  expect detect(against(register), found) == compass
}

test "the order of the lines never changes the rotation" (
  seed: u64,
  side: Side,
  sapling_count: SaplingCount,
  turned_by: Rotation,
) {
  expect_one_answer_in_any_order(seed, side, sapling_count, turned_by)
}

test "the order of the lines changes no rotation in a plot that's too large for every line to vote" {
  expect_one_answer_in_any_order(each(1, 2), 30, 500, 33)
}

test "a thinned plot with any rotation and any share of lost tags is matched tree for tree" (
  seed: u64,
  turned_by: Rotation,
) {
  var rng = random.new(seed)
  earlier = plantation(edit rng, 7, 0.8)
  lost_share = rng.float()
  var truth = rng.sample(List.filled_by(earlier.size, index => index), 35)
  rng.shuffle(edit truth)
  found = truth.map(index => {
    measurement = measured_again(edit rng, earlier[index], turned_by)
    if rng.chance(lost_share) { without_tag(measurement) } else { measurement }
  })

  angle = detected(earlier, found)
  expect is_about(angle, turned_by) or (angle == 0 and turned_by.abs() <= 3)
  expect alternatives(earlier, found) == []

  register = earlier.map(from_2020)
  lines = matching.propose(against(register), found.map(measurement => Line { measurement }), angle)
  for row, line in lines { expect line.tree() == truth[row] }
}

type Count = Int where 0 <= it <= 12

// What became of a plot of 15 m, whose trees stand anywhere, and some of them in clumps.
data Thinning {
  survivors: Count,
  unconfirmed: Count,
  confirmed: Count,
  saplings: Count,
  tags: Count,
  has_clumps: Bool,
  changes: Changes,
  turned_by: Rotation,
}

fn Thinning.draw(self, edit rng: Rng) -> (List<Tree>, List<Measurement>) {
  var earlier = saplings(edit rng, @survivors + @unconfirmed + @confirmed)
  for i in 0..earlier.size {
    if @has_clumps and rng.chance(0.4) { earlier[i] = earlier[rng.below(i + 1)].corrected(1) }
    earlier[i] = Measurement { ..earlier[i], tag: "{i}", diameter_cm: 15 }
  }

  found = List.filled_by(@survivors, i => {
    line = changed(measured_again(edit rng, earlier[i], @turned_by), @changes[i % @changes.size])
    if i < @tags { line } else { without_tag(line) }
  })

  var register = earlier.map(from_2020)
  for edit tree in register[@survivors + @unconfirmed..] { tree.confirmation = confirmed(:dead) }
  (register, found + saplings(edit rng, @saplings))
}

// Returns the trees that an angle finds, in the words of README.md.
fn found_at(comparison: Comparison, lines: [Measurement], angle: Rotation) -> List<Tree> {
  comparison.trees.filter(tree => {
    (center, reach) =
      (geometry.position(tree.last), geometry.reach(tree.last, comparison.tolerances))
    tree.confirmation is none and lines.any(line => {
      geometry.position(line.corrected(angle)).squared_distance(center) <= reach * reach
    })
  })
}

fn expect_the_rule(comparison: Comparison, lines: [Measurement]) {
  tagged = lines.filter(line => line.tag is not none)
  unturned_tags = tagged.count(line => {
    found_at(comparison, [line], 0).any(tree => tree.last.tag == line.tag)
  })

  if unturned_tags >= 3 and unturned_tags * 2 > tagged.size { return }

  unturned = found_at(comparison, lines, 0)
  all_fits = List
    .filled_by(360, i => Rotation(Degrees(i - 179)))
    .map(angle => (angle, found_at(comparison, lines, angle)))
  fits = all_fits.filter(((angle, _)) => angle.abs() > comparison.tolerances.bearing_deg)
  most = fits.map(((_, trees)) => trees.size).max() else panic("there are such angles")
  if most < 3 or most < 2 * unturned.size { return }

  compass = detect(comparison, lines)
  expect compass.needs_review()

  // An angle on offer stands for a best fit if it finds most of the same trees, and three at least.
  best = fits.filter(((_, trees)) => trees.size == most)
  standing_for_best = (compass.alternatives + [compass.rotation_deg]).filter(offered => {
    same = found_at(comparison, lines, offered)
    offered != 0
      and same.size >= 3
      and best.any(((_, trees)) => trees.count(tree => same.has(tree)) * 2 > most)
  })

  expect not standing_for_best.is_empty()

  // It's clear if each angle that finds over half as many is close by, and finds the same trees.
  (best_angle, best_trees) = best[0]
  is_clear = all_fits.all(((angle, trees)) => {
    trees.size * 2 <= most
      or (angle_between(angle, best_angle) <= 10 and trees.all(tree => best_trees.has(tree)))
  })

  if is_clear { expect standing_for_best.has(compass.rotation_deg) }
}

const other_tolerances = [
  Tolerances { position_m: 0.01, bearing_deg: 1 },
  Tolerances { position_m: 0.2, bearing_deg: 2.5 },
  Tolerances { position_m: 1.5 },
  Tolerances { bearing_deg: 10 },
]

test "a turn that finds three trees, and twice as many as no turn, is raised with the best fit" (
  seed: u64,
  thinning: Thinning,
  choice: Count,
) {
  var rng = random.new(seed)
  (register, found) = thinning.draw(edit rng)
  tolerances = other_tolerances.get(choice) else Tolerances {}
  expect_the_rule(against(register, tolerances), found)
}

test "12 untagged survivors of 30 show their turn among 16 new trees" (
  seed: u64,
  turned_by: Rotation,
) {
  var rng = random.new(seed)
  earlier = rng.sample(plantation(edit rng, 6, 1.5), 30)
  found = earlier[..12].map(tree => without_tag(measured_again(edit rng, tree, turned_by)))
  (register, lines) = (earlier.map(from_2020), found + saplings(edit rng, 16))
  if found_at(against(register), lines, 0).size <= 6 {
    expect angle_between(detect(against(register), lines).rotation_deg, turned_by) <= 3
  }
}

// Three tagged trees are turned by one angle, and `count` untagged ones by another.
fn split_plot(tags_by: Rotation, count: Size, others_by: Rotation, change: Change) -> Compass {
  others = List.filled_by(count, i => pine("", 20, Meters(12 + 2 * i), Degrees(i * 137 % 360)))
  found = three.map(tree => tree.corrected(-tags_by))
    + others.map(tree => changed(tree, change).corrected(-others_by))
  detect(against((three + others).map(from_2020)), found)
}

test "tags that choose no turn are the one exception, whatever the other lines' species and sizes" {
  change = each(Change.all)
  expect split_plot(0, 8, 30, change) == Compass { rotation_deg: 0 }
  expect split_plot(70, 8, 30, change) == Compass { rotation_deg: 30, alternatives: [70] }

  // No turn doesn't fit about as well here, so the tags have no choice to make.
  expect split_plot(0, 20, 30, change).rotation_deg == 30
}

test "three tags still choose no turn where new trees land on cut ones by chance" (seed: u64) {
  var rng = random.new(seed)
  earlier = rng.sample(plantation(edit rng, 6, 1).filter(tree => tree.distance_m > 2), 30)
  found = earlier[..3].map(tree => measured_again(edit rng, tree, 0)) + saplings(edit rng, 40)
  compass = detect(against(earlier.map(from_2020)), found)
  expect compass.rotation_deg == 0

  // They can't rule out a turn that's small enough to leave them in their places too.
  expect compass.alternatives.all(angle => angle.abs() <= 16)
}

test "a turn is shown by just twice as many trees as no turn finds, and not by fewer" {
  (unturned, turned) = each((2, 4), (2, 3))
  earlier = List.filled_by(12, i => pine("", 20, Meters(4 + 2 * i), Degrees(i * 137 % 360)))
  found = earlier[..unturned] + earlier[unturned..unturned + turned].map(it => it.corrected(-30))
  far_off = List.filled_by(6, i => pine("", 11, 50, Degrees(i * 60)))
  expect detected(earlier, found + far_off) == if turned == 4 { 30 } else { 0 }
}

test "three survivors show a turn in a plot that's too large for every line to vote" {
  cut = List.filled_by(700, i => pine("", 20, Meters(20 + i % 7), Degrees(i % 360)))
  new = List.filled_by(700, i => pine("", 11, Meters(40 + i % 7), Degrees(i % 360)))
  found = three.map(tree => without_tag(tree).corrected(-12.3))
  expect detect(against((three + cut).map(from_2020)), found + new)
    == Compass { rotation_deg: 12.3 }
}

test "tags at the very center don't choose no turn" {
  coppice = List.filled_by(3, i => pine("c{i}", 20, 0.1, Degrees(i)))
  found = coppice + three.map(tree => as_fir(without_tag(tree)).corrected(-30))
  expect detected(coppice + three, found) == 30
}

test "tags that only a slight turn puts in their places don't choose no turn" {
  earlier = List.filled_by(3, i => pine("{i}", 20, 10, Degrees(i * 100)))
  found = earlier.map(tree => Measurement { ..tree, distance_m: 10.82 }.corrected(-2))
  expect detected(earlier, found) == 3
}

test "the flank of the best fit isn't a rival to it" {
  var rng = random.new(3)
  thinning = Thinning {
    survivors: 3,
    unconfirmed: 9,
    confirmed: 10,
    saplings: 10,
    tags: 0,
    has_clumps: true,
    changes: [:other_species],
    turned_by: 30.4,
  }

  (register, found) = thinning.draw(edit rng)
  expect_the_rule(against(register), found)
}
