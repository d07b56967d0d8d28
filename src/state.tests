// These tests break each rule in `State.rules` on purpose. The routes never do, so nothing else
// would notice if a rule were weakened or removed.
import ./lines { Line }
import ./report { Newcomer }
import ./samples { confirmed, pine, seen, year }
import ./survey { Compass }
import ./tolerances { Tolerances }
import ./trees { Diameter, Fate }

const true_compass = Compass { rotation_deg: 0 }

fn survey_in(plot: Plot, number: Int, lines: [Line], compass: Compass = true_compass) -> Survey {
  Survey(plot.comparison(year(number), Tolerances {}), "cal", none, compass, lines)
}

fn commit(edit plot: Plot) -> Report { plot.commit(seen(plot.revision), "fay", Moment.epoch()) }

// Returns a plot that has had two reports. The second has counted tree 2's fate, and left tree 3
// missing. In its open survey, tree 1 is found and there's a new one.
fn sample_state(fate: Fate = :dead, diameter_cm: Diameter = 20) -> State {
  var state = State {}, plot = Plot(Tolerances {})
  first = [pine("1", diameter_cm, 5, 0), pine("2", 20, 5, 90), pine("3", 20, 5, 180)]
  plot.start_survey(survey_in(plot, 2016, first.map(measurement => Line { measurement })))
  state.reports.insert(("P1", 1), commit(edit plot))

  found = Line { measurement: first[0], verdict: :same_as(0) }
  plot.set_fate(1, confirmed(fate))
  plot.start_survey(survey_in(plot, 2020, [found]))
  state.reports.insert(("P1", 2), commit(edit plot))

  plot.start_survey(survey_in(plot, 2024, [
    Line { ..found, measurement: pine("1", 24, 5, 0) },
    Line { measurement: pine("4", 11, 5, 270) },
  ]))

  state.plots.insert("P1", plot)
  state
}

fn edit_plot(edit state: State, make_edit: fn(edit Plot) fails error.Error) {
  var plot = state.plot("P1")
  make_edit(edit plot)
  state.plots.put("P1", plot)
}

fn add_report(edit state: State) {
  var plot = state.plot("P1")
  report = commit(edit plot)
  state.plots.put("P1", plot)
  state.reports.put(("P1", report.number), report)
}

fn broken_rule(role: Role, make_edit: fn(edit State) fails error.Error) -> Text? {
  broken_rule_from(sample_state(), role, make_edit)
}

// Returns the first rule that refuses this role's edit.
fn broken_rule_from(
  before: State,
  role: Role,
  make_edit: fn(edit State) fails error.Error,
) -> Text? {
  var after = copy before, tx = saved_state.fake_tx("someone", Moment.epoch(), role.rank)
  make_edit(edit after)
  saved_state.run_rules(before, after, edit tx)
  tx.broken_rule.map(it => "{it.text()}")
}

// Saves another plot in the sample's place, at a later revision.
fn replace_plot(edit state: State, take other: Plot) {
  while other.revision <= state.plot("P1").revision { other.set_tolerances(Tolerances {}) }
  state.plots.put("P1", other)
}

test "a plot is never removed" {
  expect broken_rule(:admin, state => state.plots.remove("P1")) == "a plot is never removed"
}

test "a plot keeps its trees and its counted fates" {
  other = each(Plot(Tolerances {}), sample_state(fate: :harvested).plot("P1"))
  expect broken_rule(:admin, state => replace_plot(edit state, other))
    == "a plot keeps its trees and its counted fates"
}

test "only a report enters a survey in the register" {
  other = sample_state(diameter_cm: 21).plot("P1")
  rule = "only a report enters a survey in the register"
  expect broken_rule(:admin, state => replace_plot(edit state, other)) == rule
  expect broken_rule(:admin, state => state.plots.put("P2", other)) == rule
  expect broken_rule(
    :crew,
    state => edit_plot(edit state, plot => plot.set_fate(2, confirmed(:dead))),
  ) is none
}

test "a plot's revision rises with each change" {
  var before = sample_state()
  var rival = before.plot("P1")
  rival.set_fate(2, confirmed(:dead))
  edit_plot(edit before, plot => plot.set_fate(2, confirmed(:harvested)))

  // This was read before the last change, and would undo it.
  expect broken_rule_from(before, :admin, state => state.plots.put("P1", rival))
    == "a plot's revision rises with each change"
}

test "a committed report never changes" {
  rule = "a committed report never changes"
  expect broken_rule(:admin, state => state.reports.remove(("P1", 1))) == rule
  expect broken_rule(:admin, state => {
    _ = state.reports.update(("P1", 1), report => report.committed_by = "eve")
  }) == rule
}

test "a committed plot is saved with its report" {
  expect broken_rule(:admin, state => edit_plot(edit state, plot => _ = commit(edit plot)))
    == "a committed plot is saved with its report"
}

// Commits the sample's survey, and then has `tamper` edit the report before it's saved.
fn is_refused(tamper: fn(edit Report)) -> Bool {
  rule = broken_rule(:admin, state => {
    add_report(edit state)
    _ = state.reports.update(("P1", 3), report => tamper(edit report))
  })

  rule == "a new report agrees with its plot"
}

test "a new report agrees with its plot" {
  expect not is_refused(_ => {})
  expect is_refused(report => report.number = 4)
  expect is_refused(report => report.date = year(2025))
  expect is_refused(report => report.survivors[0].measured.diameter_cm = 25)
  expect is_refused(report => report.survivors[0].tree = 3)
  expect is_refused(report => report.new_growth[0].tree = 5)
  expect is_refused(report => report.baseline.push(Newcomer { ..report.new_growth[0], tree: 1 }))
  expect is_refused(report => report.missed_before.push(Newcomer {
    ..report.new_growth[0],
    tree: 1,
  }))

  expect is_refused(report => report.missing[0].tree = 1)
  expect is_refused(report => swap(edit report.missing, edit report.deaths))
  expect is_refused(report => swap(edit report.missing, edit report.harvested))
}

test "a report isn't saved without its plot, or under another" {
  code = each("P1", "P2")
  expect broken_rule(:admin, state => {
    var plot = state.plot("P1")
    state.reports.insert((code, 3), commit(edit plot))
  }) == "a new report agrees with its plot"
}

test "only a forester commits a report" {
  role = each(Role.all)
  rule: Text? = if role is :crew { "only a forester commits a report" } else { none }
  expect broken_rule(role, add_report) == rule
}

test "only a forester decides a match or a rotation" {
  role = each(Role.all)
  rule: Text? = if role is :crew { "only a forester decides a match or a rotation" } else { none }
  expect broken_rule(role, state => edit_plot(edit state, plot => {
    plot.decide(seen(plot.revision), [(0, :ignored)], "fay")
  })) == rule

  turned =
    survey_in(sample_state().plot("P1"), 2024, [], Compass { rotation_deg: 0, decided_by: "fay" })
  expect broken_rule(role, state => edit_plot(edit state, plot => {
    plot.replace_survey(seen(plot.revision), turned)
  })) == rule
}

test "a crew's correction keeps a decision only once, unchanged and on its date" {
  decided = Line { measurement: pine("4", 11, 5, 270), decided_by: "fay" }
  turned = Compass { rotation_deg: 15, decided_by: "fay" }
  var before = sample_state()
  edit_plot(edit before, plot => {
    plot.replace_survey(seen(plot.revision), survey_in(plot, 2024, [decided], turned))
  })

  earlier = before.plot("P1")
  (corrected, is_allowed) = each(
    (survey_in(earlier, 2024, [Line { measurement: pine("5", 11, 9, 0) }, decided], turned), true),
    (survey_in(earlier, 2023, []), true),
    (survey_in(earlier, 2024, [decided, decided]), false),
    (survey_in(earlier, 2024, [Line { ..decided, measurement: pine("4", 90, 5, 270) }]), false),
    (survey_in(earlier, 2024, [Line { ..decided, verdict: :same_as(0) }]), false),
    (survey_in(earlier, 2024, [], Compass { ..turned, rotation_deg: 16 }), false),
    (survey_in(earlier, 2023, [decided]), false),
    (survey_in(earlier, 2023, [], turned), false),
  )

  rule = broken_rule_from(before, :crew, state => edit_plot(edit state, plot => {
    plot.replace_survey(seen(plot.revision), corrected)
  }))

  expect rule == if is_allowed { none } else { "only a forester decides a match or a rotation" }
}
