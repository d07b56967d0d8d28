// Confirming what became of a tree.
import json
import server/scenarios
import ../main { with_server }
import ./api {
  commit, commit_at, confirm, decide, first_survey, hire, set_up_surveyed_plot, take_back_fate,
  tree_statuses, upload,
}

test "a tree stays missing until its fate is confirmed, and then one report counts it"
    with scenarios {
  with_server(() => {
    (fay, cal) = set_up_surveyed_plot()
    _ = upload(cal, "2022-06-01", ["1 pine 22 4 10"])
    expect confirm(cal, 1, "dead").text_at("error") == "tree_was_found"
    expect confirm(cal, 2, "harvested").text_at("confirmation.by") == "cal"
    second = commit(fay)
    expect second.int_at("harvested.0.tree") == 2 and second.int_at("summary.missing") == 2

    _ = upload(cal, "2023-06-01", ["1 pine 23 4 10"])
    third = commit(fay)
    expect third.int_at("summary.harvested") == 0 and third.int_at("summary.missing") == 2
    expect tree_statuses(cal) == ["alive", "harvested", "missing", "missing"]

    expect confirm(cal, 3, "dead").status() == 200
    expect tree_statuses(cal) == ["alive", "harvested", "dead", "missing"]
    expect cal.get("/plots/P1/reports/3").body == third.body

    _ = upload(cal, "2024-06-01", ["1 pine 24 4 10"])
    fourth = commit(fay)
    expect fourth.int_at("deaths.size") == 1 and fourth.int_at("deaths.0.tree") == 3
    expect fourth.int_at("missing.size") == 1 and fourth.int_at("missing.0.tree") == 4
    expect confirm(fay, 3, "harvested").text_at("error") == "already_reported"
    expect take_back_fate(fay, 3).text_at("error") == "already_reported"
    expect confirm(fay, each(0, 5), "dead").status() == 404
  })
}

test "only a forester or whoever confirmed a fate can change it" with scenarios {
  with_server(() => {
    ((fay, cal), dee) = (set_up_surveyed_plot(), hire("dee", "crew"))
    _ = confirm(cal, 1, "dead")
    expect confirm(dee, 1, "harvested").status() == 403
    expect take_back_fate(dee, 1).status() == 403
    expect confirm(cal, 1, "harvested").text_at("status") == "harvested"
    expect take_back_fate(fay, 1).text_at("status") == "alive"
  })
}

test "a tree that was said to be gone and is then found goes to the forester" with scenarios {
  with_server(() => {
    (fay, cal) = set_up_surveyed_plot()
    _ = confirm(cal, 1, "harvested")
    expect upload(cal, "2024-06-01", ["1 pine 22 4 10"]).json_at("lines.0.doubts")
      == `["fate_confirmed"]`
    _ = decide(fay, `{"line":1,"verdict":"accept"}`)
    expect commit(fay).int_at("summary.harvested") == 0
    expect tree_statuses(cal)[0] == "alive"
  })
}

test "a report can't count a fate that the forester hasn't seen" with scenarios {
  with_server(() => {
    (fay, cal) = set_up_surveyed_plot()
    seen = upload(cal, "2024-06-01", []).int_at("revision")
    _ = confirm(cal, 1, "dead")
    expect commit_at(fay, seen).text_at("error") == "stale"
  })
}

test "a fate's note may have 1,000 bytes, and goes into the report" with scenarios {
  with_server(() => {
    (fay, cal) = set_up_surveyed_plot()
    for (size, status) in [(1_001, 400), (1_000, 200)] {
      fate = json.object().put("fate", "harvested").put("note", "n".repeat(size))
      expect cal.put("/plots/P1/trees/4/fate", fate.finish()).status() == status
    }

    _ = upload(cal, "2024-06-01", first_survey[..3])
    report = commit(fay)
    expect report.int_at("harvested.0.tree") == 4
    expect report.text_at("harvested.0.confirmation.note") == "n".repeat(1_000)
  })
}
