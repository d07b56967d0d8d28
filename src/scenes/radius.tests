// Lines that stand beyond the plot's radius.
import server/scenarios { kill, start }
import ../main { with_server }
import ./api {
  commit, correct, decide, sapling, set_radius, set_rotation, set_up_plot, set_up_surveyed_plot,
  upload,
}

test "a new tree beyond the radius waits for a forester, and once it's kept is like any other"
    with scenarios {
  with_server(() => {
    (fay, cal) = set_up_plot()
    set_radius(fay, 10)
    review = upload(cal, "2016-06-01", ["1 pine 20 10 0", "2 pine 20 10.01 90", "3 pine 30 12 180"])
    expect review.json_at("to_review") == "[2,3]"
    for row in [1, 2] {
      expect review.json_at("lines.{row}.doubts") == `["outside_plot"]`
    }

    expect commit(fay).text_at("error") == "needs_review"

    _ = decide(fay, `{"line":2,"verdict":"accept"},{"line":3,"verdict":"ignored"}`)
    expect commit(fay).int_at("summary.baseline") == 2
    expect upload(cal, "2020-06-01", ["1 pine 24 10 0", "2 pine 24 10.01 90"]).json_at("can_commit")
      == "true"
  })
}

test "a new radius applies from the next upload or correction, and not from a rotation or a verdict"
    with scenarios {
  with_server(() => {
    (fay, cal) = set_up_surveyed_plot()
    rows = ["1 pine 22 4 10", sapling]
    _ = upload(cal, "2024-06-01", rows)
    set_radius(fay, 7)
    expect set_rotation(fay, 1).json_at("to_review") == "[]"
    expect decide(fay, `{"line":1,"verdict":"accept"}`).json_at("to_review") == "[]"
    expect correct(cal, "2024-06-01", rows).json_at("to_review") == "[2]"

    set_radius(fay, none)
    kill()
    start([])
    expect set_rotation(fay, 20).json_at("lines.1.doubts") == `["outside_plot"]`
    expect correct(cal, "2024-06-01", rows).json_at("lines.1.doubts") == "[]"
  })
}

test "a line that loses its tree beyond the radius is outside the plot, unless it's ignored"
    with scenarios {
  with_server(() => {
    (fay, cal) = set_up_surveyed_plot()
    set_radius(fay, 9)
    expect upload(cal, "2024-06-01", ["3 pine 33 10 200", sapling]).json_at("to_review") == "[]"
    expect decide(fay, `{"line":2,"verdict":"same_tree","tree":3}`).json_at("lines.0.doubts")
      == `["displaced","too_large_to_be_new","outside_plot"]`
    expect decide(fay, `{"line":1,"verdict":"ignored"}`).json_at("lines.0.doubts") == "[]"
  })
}

test "a verdict outlasts a correction that brings in a smaller radius" with scenarios {
  with_server(() => {
    (fay, cal) = set_up_plot()
    _ = upload(cal, "2020-06-01", [sapling])
    _ = decide(fay, `{"line":1,"verdict":"accept"}`)
    set_radius(fay, 7)
    review = correct(cal, "2020-06-01", [sapling])
    expect review.json_at("lines.0.doubts") == `["outside_plot"]`
      and review.json_at("to_review") == "[]"
  })
}
