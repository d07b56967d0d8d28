// These tests break each rule in `State.rules` on purpose. The routes never do, so nothing else
// would notice if a rule were weakened or removed.
import ./lines { Line }
import ./samples { pine, seen, year }
import ./survey { Compass }
import ./tolerances { Tolerances }

fn open_survey(edit state: State, compass: Compass) {
  var plot = state.plots.get("P1") else Plot(Tolerances {})
  plot.replace_survey(
    seen(plot.revision),
    Survey(year(2020), "cal", Tolerances {}, compass, [Line { measurement: pine("1", 20, 5, 0) }]),
  )
  state.plots.put("P1", plot)
}

fn add_report(edit state: State, number: Int, by: Str) {
  var plot = state.plot("P1")
  state.reports.put(("P1", number), plot.commit(seen(plot.revision), by, Moment.epoch()))
}

// Returns whether the rules let this role make the edit, to a plot with a report and an open
// survey.
fn is_allowed(role: Role, make_edit: fn(edit State) fails error.Error) -> Bool {
  var before = State {}
  open_survey(edit before, Compass { rotation_deg: 0 })
  add_report(edit before, 1, "fay")
  var after = copy before, tx = saved_state.fake_tx("someone", Moment.epoch(), role.rank)
  make_edit(edit after)
  saved_state.run_rules(before, after, edit tx)
  tx.broken_rule is none
}

test "a plot is never removed" {
  expect not is_allowed(:admin, state => state.plots.remove("P1"))
}

test "a committed report never changes" {
  expect not is_allowed(:admin, state => state.reports.remove(("P1", 1)))
  expect not is_allowed(:admin, state => add_report(edit state, 1, "eve"))
}

test "only a forester commits a report" {
  role = each(Role.all)
  expect is_allowed(role, state => add_report(edit state, 2, "fay")) == (role is not :crew)
}

test "only a forester decides a match or a rotation" {
  role = each(Role.all)
  decides_line = is_allowed(role, state => {
    _ = state.plots.update("P1", plot => plot.decide(seen(plot.revision), [(0, :ignored)], "fay"))
  })

  decides_rotation = is_allowed(role, state => open_survey(edit state, Compass {
    rotation_deg: 0,
    decided_by: "fay",
  }))

  expect decides_line == (role is not :crew) and decides_rotation == (role is not :crew)
}
