// Takes a plot through generated histories, and checks its reports against the rules in NOTES.md.
import random
import server/saved_state
import ./access { Role }
import ./samples { confirmed, measured_again, pine, plantation, seen, without_tag, year }
import ./books { Balance, Books, Ledger }
import ./layout { Radius }
import ./lines { Line }
import ./report { Newcomer }
import ./state { State }
import ./survey { Compass }
import ./tolerances { Centimeters, Degrees }
import ./trees { Diameter, Fate, Measurement, Rotation }
import ./uploads { Reading, Upload }
import ./geometry

// There are few tags, species, sizes and places, so that trees often compete.
type Few = Int where 0 <= it <= 3
type Spot = Int where 0 <= it <= 4
data Sketch { tag: Few, is_fir: Bool, size: Few, place: Spot }

// A crew's upload, or their correction if a survey is open.
data Visit { sketches: List<Sketch>, is_turned: Bool = false, is_late: Bool = false }

type Step =
  | upload(Visit)
  | send_again(is_late: Bool)  // A correction that changes at most the date.
  | discard
  | set_tolerances(Few)
  | set_radius(Few)
  | turn(Few)
  | give_tree(Few, Few)
  | call_new(Few)
  | call_missed(Few)
  | ignore(Few)
  | confirm(Few, Fate?)
  | commit
  | accept_doubts_and_commit
  | accept_all_and_commit

const angles: List<Rotation> = [0, 1.5, 30, -90]

// Diameters are 3 cm apart, so some pairs are exactly at these limits.
const tolerance_choices = [
  Tolerances {},
  Tolerances { shrinkage_cm: 3 },
  Tolerances { shrinkage_cm: 0, max_growth_cm_per_year: 1.5 },
  Tolerances { position_m: 0.01, bearing_deg: 1 },
]

// Every tree is 5 m from the center.
const radius_choices: List<Radius?> = [none, 4.99, 5, 100]

// Some trees are at each of these exactly, or cross it either way. None reaches the last.
const least_diameters: List<Diameter?> = [none, 15, 15.1, 21, 21.1]

// The first two places are within reach of each other, and the third is just beyond that of both.
fn Sketch.measurement(self, is_turned: Bool) -> Measurement {
  Measurement {
    tag: if @tag == 0 { none } else { "{@tag}" },
    species: if @is_fir { "fir" } else { "pine" },
    diameter_cm: Centimeters(12 + @size * 3),
    distance_m: 5,
    bearing_deg: Degrees([0, 4, 13, 90, 200][@place] + if is_turned { 30 } else { 0 }),
  }
}

// A plot, beside a plain record of what people have told it.
type History {
  plot: Plot = Plot(Tolerances {}),
  register: List<Tree> = [],
  tolerances: Tolerances = Tolerances {},
  radius_m: Radius? = none,
  sent: Sent? = none,
  latest: Report? = none,
}

// The open survey, and all that a forester has said about it since it got its date.
data Sent {
  date: Date,
  tolerances: Tolerances,
  radius_m: Radius?,
  measurements: List<Measurement>,
  verdicts: List<(Measurement, Verdict)>,
  angle: Rotation?,
}

fn History.send(edit self, measurements: [Measurement], is_late: Bool) {
  date = year(1900 + 2 * @plot.report_count + if is_late { 1 } else { 0 })
  readings = measurements.map(it => Reading {
    tag: it.tag,
    species: it.species,
    diameter_cm: it.diameter_cm,
    distance_m: it.distance_m,
    bearing_deg: it.bearing_deg,
  })

  upload = Upload { date, readings, by: "cal", at: year(9000).start_of_day() }
  if @sent is none {
    @plot.start_survey(uploads.new_survey(@plot, upload))
  } else {
    @plot.replace_survey(seen(@plot.revision), uploads.corrected_survey(@plot, upload))
  }

  earlier = if @sent?.date == date { @sent } else { none }
  @sent = Sent {
    date,
    tolerances: @tolerances,
    radius_m: @radius_m,
    measurements,
    verdicts: earlier?.verdicts else [],
    angle: earlier?.angle,
  }
}

fn History.turn(edit self, angle: Rotation) {
  @plot.replace_survey(
    seen(@plot.revision),
    uploads.turned_survey(@plot, Compass { rotation_deg: angle, decided_by: "fay" }),
  )
  if edit @sent is some(sent) { sent.angle = angle }
}

fn History.decide(edit self, row: Size, verdict: Verdict) {
  edit sent = @sent else return
  measurement = sent.measurements.get(row) else return
  @plot.decide(seen(@plot.revision), [(row, verdict)], "fay")
  sent.verdicts.push((measurement, verdict))
}

// Accepts the rotation and each line, or just those that the review asks about.
fn History.accept(edit self, only_doubts: Bool) {
  survey = @plot.open_survey()
  if not only_doubts or survey.compass.needs_review() { @turn(survey.compass.rotation_deg) }
  for row, line in copy @plot.open_survey().lines {
    if not only_doubts or @plot.open_survey().needs_review(line, @plot.trees) {
      @decide(row, line.verdict)
    }
  }
}

// Fails if the step is refused.
fn History.take_step(edit self, step: Step) {
  match step {
    :upload(visit) => {
      @send(visit.sketches.map(sketch => sketch.measurement(visit.is_turned)), visit.is_late)
    }
    :send_again(is_late) => if @sent is some(sent) { @send(sent.measurements, is_late) }
    :discard => if @sent.take() is not none { @plot.discard_survey(seen(@plot.revision)) }
    :set_tolerances(choice) => {
      @tolerances = tolerance_choices[choice]
      @plot.set_tolerances(@tolerances)
    }
    :set_radius(choice) => {
      @radius_m = radius_choices[choice]
      @plot.set_layout(Layout { radius_m: @radius_m })
    }
    :turn(choice) => @turn(angles[choice])
    :give_tree(row, tree) => @decide(row, :same_as(tree))
    :call_new(row) => @decide(row, :new_tree)
    :call_missed(row) => @decide(row, :missed_before)
    :ignore(row) => @decide(row, :ignored)
    :confirm(tree, fate) => if tree < @register.size {
      @plot.set_fate(tree, fate.map(confirmed))
      expect not @register[tree].is_closed
      @register[tree].confirmation = fate.map(confirmed)
    }
    :commit => @commit()
    :accept_doubts_and_commit | :accept_all_and_commit => if @sent is not none {
      @accept(only_doubts: step is :accept_doubts_and_commit)
      expect @commit() succeeds
    }
  }
}

fn History.commit(edit self) {
  report = @plot.commit(seen(@plot.revision), "fay", Moment.epoch())
  sent = @sent.take() else panic("there was nothing to commit")
  expect report.date == sent.date and report.tolerances == sent.tolerances
  expect report.compass.rotation_deg == 0 or report.compass.rotation_deg == sent.angle

  expect_each_counted_once(report, @register, sent)
  expect_true_lines(report, sent)
  expect_true_trees(report, @register)
  expect_none_overlooked(report)
  expect_none_added_again(report, @register)
  expect_true_summary(report)
  for it in added_by(report) {
    if sent.radius_m is some(radius) and it.measured.distance_m > radius {
      expect it.decided_by == "fay"
    }
  }

  after = entered(report, @register)
  for at_least_cm in least_diameters {
    books = Books(report, at_least_cm)
    expect_true_books(books, report, @register, after, at_least_cm)
    if @latest is some(previous) { expect_carried_forward(Books(previous, at_least_cm), books) }
  }

  @latest = report
  @register = after
}

// Works out a balance from the register before and after a report, one tree at a time.
fn balance_by_hand(
  report: Report,
  before: [Tree],
  after: [Tree],
  is_counted: fn(Tree) -> Bool,
  weigh: fn(Int) -> Int,
) -> Balance<Int> {
  var sum = Balance {
    start: 0,
    baseline: 0,
    new_growth: 0,
    missed_before: 0,
    growth: 0,
    reclassified: 0,
    deaths: 0,
    harvested: 0,
    end: 0,
    missing: 0,
  }

  for index, tree in after {
    is_in = is_counted(tree)
    now = if is_in { weigh(tree.last.diameter_cm.units) } else { 0 }
    if not tree.is_closed { sum.end += now }
    if tree.is_missing and not tree.is_closed { sum.missing += now }
    if index >= before.size {
      if report.number == 1 {
        sum.baseline += now
      } else if report.missed_before.any(it => it.tree == index + 1) {
        sum.missed_before += now
      } else {
        sum.new_growth += now
      }
    } else if not before[index].is_closed {
      was_in = is_counted(before[index])
      was = weigh(before[index].last.diameter_cm.units)
      if was_in { sum.start += was }
      if is_in { sum.growth += now - was }
      if is_in != was_in {
        sum.reclassified += if is_in { was } else { -was }
      }

      if tree.confirmation?.fate == Fate.dead { sum.deaths += now }
      if tree.confirmation?.fate == Fate.harvested { sum.harvested += now }
    }
  }

  sum
}

fn is_among(tree: Tree, species: Str?, at_least_cm: Diameter?) -> Bool {
  if at_least_cm is some(least) and tree.last.diameter_cm < least { return false }
  species is none or species == tree.last.species
}

fn expect_true_books(
  books: Books,
  report: Report,
  before: [Tree],
  after: [Tree],
  at_least_cm: Diameter?,
) {
  standing =
    (before + after).filter(tree => not tree.is_closed and is_among(tree, none, at_least_cm))
  expect Set.of(books.species.keys()) == Set.of(standing.map(tree => tree.last.species))

  var ledgers: List<(Text?, Ledger)> = [(none, books.total)]
  for name, ledger in books.species { ledgers.push((name, ledger)) }
  for (species, ledger) in ledgers {
    expect ledger.trees == balance_by_hand(
      report,
      before,
      after,
      tree => is_among(tree, species, at_least_cm),
      _ => 1,
    )
    expect ledger.squares == balance_by_hand(
      report,
      before,
      after,
      tree => is_among(tree, species, at_least_cm),
      mm => mm * mm,
    )
  }
}

// Whatever happened between two reports, the second starts where the first ended.
fn expect_carried_forward(previous: Books, next: Books) {
  expect next.total.trees.start == previous.total.trees.end
  expect next.total.squares.start == previous.total.squares.end
  for name in previous.species.keys() + next.species.keys() {
    (was, now) = (previous.species.get(name), next.species.get(name))
    expect (now?.trees.start else 0) == (was?.trees.end else 0)
    expect (now?.squares.start else 0) == (was?.squares.end else 0)
  }
}

fn numbers(count: Int) -> List<Int> { List.filled_by(count, index => index + 1) }

fn added_by(report: Report) -> List<Newcomer> {
  (report.baseline + report.new_growth + report.missed_before).sorted_by(it => it.tree)
}

fn expect_each_counted_once(report: Report, register: [Tree], sent: Sent) {
  added = added_by(report)
  counted = numbers(register.size).filter(number => register[number - 1].is_closed)
    + (report.deaths + report.harvested + report.missing).map(it => it.tree)
    + report.survivors.map(it => it.tree)
    + added.map(it => it.tree)
  expect counted.sorted() == numbers(register.size + added.size)

  used = report.survivors.map(it => it.line)
    + added.map(it => it.line)
    + report.ignored.map(it => it.line)
  expect used.sorted() == numbers(sent.measurements.size)
}

// Each line is what the crew sent, turned back by the report's angle, and has a forester's name
// only if they gave that measurement that verdict.
fn expect_true_lines(report: Report, sent: Sent) {
  var listed = List<(Int, Measurement, Verdict?, Text?)>()
  for it in report.survivors {
    listed.push((it.line, it.measured, Verdict.same_as(it.tree - 1), it.decided_by))
  }

  for it in report.baseline { listed.push((it.line, it.measured, none, it.decided_by)) }
  for it in report.ignored {
    listed.push((it.line, it.measured, Verdict.ignored, it.decided_by))
  }

  for it in report.new_growth {
    listed.push((it.line, it.measured, Verdict.new_tree, it.decided_by))
  }

  for it in report.missed_before {
    listed.push((it.line, it.measured, Verdict.missed_before, it.decided_by))
  }

  for (line, measured, verdict, decided_by) in listed {
    given = sent.measurements[line - 1]
    turn = given.bearing_deg - measured.bearing_deg - report.compass.rotation_deg
    expect turn.units % 3_600 == 0
    expect Measurement { ..measured, bearing_deg: given.bearing_deg } == given
    if verdict is some(:ignored | :missed_before) { expect decided_by == "fay" }
    if decided_by is not none and verdict is some(it) { expect sent.verdicts.has((given, it)) }
  }
}

// No fate is made up, and no survivor that's hard to believe gets past the forester.
fn expect_true_trees(report: Report, register: [Tree]) {
  for it in report.deaths { expect register[it.tree - 1].confirmation?.fate == Fate.dead }
  for it in report.harvested {
    expect register[it.tree - 1].confirmation?.fate == Fate.harvested
  }

  for it in report.missing { expect register[it.tree - 1].confirmation is none }

  for it in report.survivors {
    tree = register[it.tree - 1]
    growth = it.measured.diameter_cm - tree.last.diameter_cm
    expect it.earlier == tree.last and it.growth_cm == growth and it.was_missing == tree.is_missing
    expect (is_believable(tree, it.measured, report.date, report.tolerances)
        and tree.confirmation is none)
      or it.decided_by == "fay"
  }
}

// Whether this tree could have this species and size on this date.
fn is_believable(tree: Tree, measured: Measurement, date: Date, limits: Tolerances) -> Bool {
  growth_cm = F64(measured.diameter_cm - tree.last.diameter_cm)
  years = F64(time.days_between(tree.measured_on, date)) / 365.25
  error_cm = F64(limits.shrinkage_cm)
  measured.species == tree.last.species
    and -error_cm <= growth_cm <= F64(limits.max_growth_cm_per_year) * years + error_cm
}

// No tree joins the register unreviewed if it may be there already, whatever was said of it since.
fn expect_none_added_again(report: Report, register: [Tree]) {
  for new in added_by(report).filter(it => it.decided_by is none).map(it => it.measured) {
    for tree in register {
      expect new.bearing_deg != tree.last.bearing_deg
        or not is_believable(tree, new, report.date, report.tolerances)
    }
  }
}

// A tree isn't called missing while a line that nobody reviewed has its tag, or is new in its
// place. That line may well be the tree, with a change of species or size that the forester never
// saw.
fn expect_none_overlooked(report: Report) {
  unreviewed = report.new_growth.filter(it => it.decided_by is none).map(it => it.measured)
  for tree in report.missing.map(it => it.last) {
    for new in unreviewed {
      expect new.bearing_deg != tree.bearing_deg
      expect new.tag is none or new.tag != tree.tag
    }

    for it in report.survivors {
      is_retagged = it.measured.tag is not none and it.measured.tag != it.earlier.tag
      if is_retagged and it.measured.tag == tree.tag { expect it.decided_by == "fay" }
    }
  }
}

fn expect_true_summary(report: Report) {
  summary = report.summary()
  expect (summary.survivors, summary.deaths, summary.harvested, summary.missing)
    == (report.survivors.size, report.deaths.size, report.harvested.size, report.missing.size)
  expect (summary.baseline, summary.new_growth, summary.missed_before, summary.ignored)
    == (
      report.baseline.size,
      report.new_growth.size,
      report.missed_before.size,
      report.ignored.size,
    )
  expect (summary.mean_growth_cm_per_year is none) == report.survivors.is_empty()
}

// Returns the register as someone would keep it by hand, from the report alone.
fn entered(report: Report, take register: List<Tree>) -> List<Tree> {
  added = added_by(report)
  tags = report.survivors.map(it => it.measured.tag) + added.map(it => it.measured.tag)
  for it in report.survivors {
    is_tag_clear = it.measured.tag is not none and tags.count(tag => tag == it.measured.tag) == 1
    tag = if is_tag_clear { it.measured.tag } else { it.earlier.tag }
    register[it.tree - 1] = Tree {
      last: Measurement { ..it.measured, tag },
      measured_on: report.date,
    }
  }

  for it in report.deaths + report.harvested + report.missing {
    register[it.tree - 1].is_missing = true
  }

  for it in report.deaths + report.harvested { register[it.tree - 1].is_closed = true }
  register + added.map(it => Tree { last: it.measured, measured_on: report.date })
}

// Whatever led to it, no tree is proposed as new that can't have been too thin to measure last
// time.
fn expect_possible_new_growth(plot: Plot) {
  survey = plot.survey else return
  years = F64(time.days_between(plot.surveyed_on else return, survey.date)) / 365.25
  limits = survey.tolerances
  largest_cm =
    F64(limits.min_diameter_cm + limits.shrinkage_cm) + F64(limits.max_growth_cm_per_year) * years
  for line in survey.lines {
    if line.verdict is :new_tree and line.decided_by is none {
      expect F64(line.measurement.diameter_cm) <= largest_cm
    }
  }
}

// Returns how far a line is from a tree, where 1 is the edge of that tree's place.
fn places_away(line: Line, tree: Tree, survey: Survey) -> F64 {
  (now, was) = (F64(line.measurement.distance_m), F64(tree.last.distance_m))
  turn = line.measurement.bearing_deg - survey.compass.rotation_deg - tree.last.bearing_deg
  meters = (now * now + was * was - 2 * now * was * F64(turn).to_radians().cos()).sqrt()
  limits = survey.tolerances
  meters / (F64(limits.position_m) + was * F64(limits.bearing_deg).to_radians())
}

// Whatever led to it, a line that may be a tree that nothing accounts for waits for a forester, who
// is offered that tree.
fn expect_no_guess_about_trees(plot: Plot) {
  survey = plot.survey else return
  for index, tree in plot.trees {
    if tree.confirmation is not none or survey.lines.any(it => it.tree() == index) { continue }
    for line in survey.lines.filter(it => it.decided_by is none) {
      (measured, away) = (line.measurement, places_away(line, tree, survey))
      if line.tree() is some(own) {
        has_own_tag = measured.tag is not none and measured.tag == plot.trees[own].last.tag
        if has_own_tag or away > 1 { continue }
        expect line.doubts.count(doubt => doubt is :ambiguous) == 1
      } else {
        if away > 2 or not is_believable(tree, measured, survey.date, survey.tolerances) {
          continue
        }

        expect line.doubts.count(doubt => doubt is :near_earlier_tree) == 1
      }

      expect line.candidates.has(index) or line.candidates.size == 5
    }
  }
}

// Whatever led to it, a line that would add a tree waits for a forester if an earlier one that
// counts may be the same entry. No other line is called a repeat.
fn expect_no_tree_entered_twice(plot: Plot) {
  survey = plot.survey else return
  for row, line in survey.lines {
    if line.decided_by is not none { continue }
    is_repeat = line.tree() is none and survey.lines[..row].any(earlier => {
      tags = Set.of([earlier.measurement.tag, line.measurement.tag].filter_map(tag => tag))
      earlier.verdict is not :ignored
        and without_tag(earlier.measurement) == without_tag(line.measurement)
        and tags.size < 2
    })

    expect line.doubts.count(doubt => doubt is :duplicate_line) == if is_repeat { 1 } else { 0 }
  }
}

// Whatever led to it, just the lines that would add a tree beyond the radius are called outside,
// and that's the radius that the plot had when they were last sent.
fn expect_true_border(plot: Plot, sent: Sent?) {
  survey = plot.survey else return
  for line in survey.lines {
    is_outside = line.verdict is :new_tree | :missed_before
      and sent?.radius_m is some(radius)
      and radius < line.measurement.distance_m
    expect survey.doubts(line, plot.trees).count(doubt => doubt is :outside_plot)
      == if is_outside { 1 } else { 0 }
  }
}

// The rules on the saved data mustn't refuse a fair change.
fn may_crew_save(was: Plot, now: Plot) -> Bool {
  var before = State {}, tx = saved_state.fake_tx("cal", Moment.epoch(), Role.crew.rank)
  before.plots.put("P1", was)
  var after = copy before
  after.plots.put("P1", now)
  saved_state.run_rules(before, after, edit tx)
  tx.broken_rule is none
}

// A round is some steps that end in a report, so that most histories have several.
data Round { visit: Visit, steps: List<Step> }
type Rounds = List<Round> where it.size <= 5

fn run_history(first: [Sketch], steps: [Step]) {
  var history = History {}
  opening: List<Step> = [:upload(Visit { sketches: first }), :accept_all_and_commit]
  for step in opening + steps {
    before = history.plot
    history.take_step(step) catch error.Error { status: 404 | 409, .. } {
      expect history.plot == before
    }

    expect history.plot.trees == history.register
    expect_possible_new_growth(history.plot)
    expect_no_guess_about_trees(history.plot)
    expect_no_tree_entered_twice(history.plot)
    expect_true_border(history.plot, history.sent)
    expect history.plot.survey?.date == history.sent?.date
    expect history.plot == before or history.plot.revision > before.revision
    if step is :upload(_) | :send_again(_) | :discard | :confirm(_, _) {
      expect may_crew_save(before, history.plot)
    }
  }
}

test "every report accounts for each tree and each line once, and no fate is made up or counted twice" (
  first: List<Sketch>,
  steps: List<Step>,
) {
  run_history(first, steps)
}

test "each report of several is a true account, though the forester looks only at what's in doubt" (
  first: List<Sketch>,
  rounds: Rounds,
) {
  var steps = List<Step>()
  for round in rounds {
    steps.push(:upload(round.visit))
    steps += round.steps
    steps.push(:accept_doubts_and_commit)
  }

  run_history(first, steps)
}

// A few stems, which `in_one_spot` puts within reach of each other or just beyond.
type Clump = List<Sketch> where 2 <= it.size <= 4

fn in_one_spot(clump: Clump) -> List<Sketch> {
  clump.map(sketch => Sketch { ..sketch, place: sketch.place % 3 })
}

test "once a verdict's doubts are settled, matching again raises no more" (
  first: Clump,
  second: Clump,
) {
  var history = History {}
  history.take_step(:upload(Visit { sketches: in_one_spot(first) }))
  history.take_step(:accept_all_and_commit)
  history.take_step(:upload(Visit { sketches: in_one_spot(second) }))
  history.turn(0)

  verdicts: List<Verdict> = [:ignored, :new_tree] + List.filled_by(first.size, i => :same_as(i))
  for row in 0..second.size {
    for verdict in verdicts {
      var tried = copy history
      tried.decide(row, verdict)
      expect_possible_new_growth(tried.plot)
      expect_no_guess_about_trees(tried.plot)
      expect_no_tree_entered_twice(tried.plot)
      tried.accept(only_doubts: true)
      tried.take_step(:send_again(false))
      expect tried.plot.open_survey().is_reviewed(tried.plot.trees)
    }
  }
}

test "no line of a clump is a guess, however a tree comes to be unaccounted for" (
  first: Clump,
  second: Clump,
  gone: Few,
  steps: List<Step>,
) {
  opening: List<Step> = [
    :confirm(gone, Fate.dead),
    :upload(Visit { sketches: in_one_spot(second) }),
    :confirm(gone, none),
  ]

  run_history(in_one_spot(first), opening + steps)
}

data Entry { sketch: Sketch, is_ignored: Bool, is_deleted: Bool }

fn counted(survey: Survey) -> List<Measurement> {
  survey.lines.filter(line => line.verdict is not :ignored).map(line => line.measurement)
}

test "a crew that deletes some lines loses no tree that's still on another" (
  first: List<Sketch>,
  entries: List<Entry>,
) {
  var history = History {}
  history.take_step(:upload(Visit { sketches: first }))
  history.take_step(:accept_all_and_commit)
  history.take_step(:upload(Visit { sketches: entries.map(it => it.sketch) }))
  history.turn(0)
  for row, entry in entries {
    if entry.is_ignored { history.decide(row, :ignored) }
  }

  before = counted(history.plot.open_survey())
  left = entries.filter(it => not it.is_deleted).map(it => it.sketch.measurement(false))
  for _ in 0..each(1, 2) { history.send(left, is_late: false) }
  survey = history.plot.open_survey()
  after = counted(survey)

  // Wherever a tree was counted and a line is left, one still is.
  for line in left {
    if before.any(it => it.bearing_deg == line.bearing_deg) {
      expect after.any(it => it.bearing_deg == line.bearing_deg)
    }
  }

  // What the forester ignored comes back only for review, and only if a line that counted is gone.
  for line in survey.lines {
    if line.verdict is :ignored or before.has(line.measurement) { continue }
    expect survey.needs_review(line, history.plot.trees)
    expect entries.any(it => it.is_deleted and not it.is_ignored)
  }
}

type Side = Int where 2 <= it <= 7

// A grid is planted, and later some of it is found with a turned compass.
data Remeasurement {
  side: Side,
  tag_count: Few,
  quarter_turns: Few,
  is_turned_further: Bool,
  is_thinned: Bool,
}

test "a forester who's asked only what's in doubt gets no tree of a turned grid mismatched" (
  seed: u64,
  plan: Remeasurement,
) {
  var rng = random.new(seed), history = History {}
  grid = plantation(edit rng, plan.side, 0).map(tree => Measurement { ..tree, diameter_cm: 20 })
  history.send(grid, is_late: false)
  history.take_step(:accept_all_and_commit)

  angle: Rotation =
    Degrees(plan.quarter_turns * 90 - 180 + if plan.is_turned_further { 20 } else { 0 })
  count = if plan.is_thinned { rng.between(3, grid.size) } else { grid.size }
  truth = rng.sample(List.filled_by(grid.size, index => index), count)
  found = List.filled_by(count, row => {
    measurement = measured_again(edit rng, grid[truth[row]], angle)
    if row < plan.tag_count { measurement } else { without_tag(measurement) }
  })

  history.send(found, is_late: false)
  if history.plot.open_survey().compass.needs_review() { history.turn(angle) }
  survey = history.plot.open_survey()
  for row, line in survey.lines {
    expect line.tree() == truth[row] or survey.needs_review(line, history.plot.trees)
  }
}

// Eight trees stand in a ring, so that several angles fit, and fates decide which.
type Post = Int where 0 <= it <= 7
type Posts = List<Post> where 3 <= it.size <= 8

fn offered(compass: Compass) -> List<Rotation> { compass.alternatives + [compass.rotation_deg] }

test "taking back a fate keeps the proposal, and offers each angle that was or a new upload's would" (
  seed: u64,
  found: Posts,
  gone: Posts,
  turned_by: Rotation,
) {
  var rng = random.new(seed), history = History {}
  ring = List.filled_by(8, post => pine("", 20, 4, Degrees(post * 45)))
  history.send(ring, is_late: false)
  history.take_step(:accept_all_and_commit)
  for post in gone { history.take_step(:confirm(post % 4, Fate.harvested)) }

  lines = Set.of(found).map(post => measured_again(edit rng, ring[post], turned_by))
  history.send(lines, is_late: false)
  for post in Set.of(gone.map(post => post % 4)) {
    before = history.plot.open_survey().compass
    history.plot.set_fate(post, none)
    after = history.plot.open_survey().compass
    expect after.rotation_deg == before.rotation_deg
    expect before.alternatives.all(angle => after.alternatives.has(angle))
    expect after.alternatives == after.alternatives.sorted_by(angle => (angle.abs(), angle < 0))

    var again = copy history
    again.send(lines, is_late: false)
    fresh = again.plot.open_survey().compass
    for angle in offered(fresh).filter(angle => angle != 0) {
      expect offered(after).any(it => geometry.angle_between(it, angle) <= 2)
    }

    for angle in after.alternatives {
      expect offered(after).count(it => geometry.angle_between(it, angle) <= 2) == 1
    }
  }
}

type Year = Int where 1 <= it <= 3_000

test "an upload or a correction is a bad request just if it's from before 1800 or the future" (
  number: Year,
  is_surveyed: Bool,
  is_correction: Bool,
) {
  var history = History {}
  if is_surveyed {
    history.send([], is_late: false)
    history.take_step(:commit)
  }

  if is_correction { history.send([], is_late: false) }
  upload = Upload { date: year(number), readings: [], by: "cal", at: year(2027).start_of_day() }
  var is_bad_request = false
  _ = (if is_correction {
    uploads.corrected_survey(history.plot, upload)
  } else {
    uploads.new_survey(history.plot, upload)
  }) catch e {
    is_bad_request = e.status == 400
  }

  expect is_bad_request == not (1_800 <= number <= 2_027)
}
