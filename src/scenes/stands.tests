// A stand's figures, which are the mean of its plots'.
import tasks
import server/scenarios { kill, start }
import ../main { with_server }
import ./api { commit_at, hire, revision }
import ./north { c_and_d, figures, set_up_north, set_up_plot_c, species_in }

test "a stand's figures are the mean of its remeasured plots, as of a date" with scenarios {
  with_server(() => {
    north = set_up_north().1.get("/stands/north/growth?as_of=2020-06-01")
    expect north.json_at("plots") == `[{"code":"A","report":2},{"code":"B","report":2}]`
    expect north.json_at("left_out") == c_and_d
    expect figures(north, "total.basal_area")
      == "start 5.75, new_growth 0.18, growth 0.96, harvested 2, end 4.89, missing 0.125"
    expect figures(north, "total.yearly")
      == "growth 0.345, new_growth 0.045, harvested 0.5, growth_error 0.075"
    expect species_in(north) == ["birch", "pine"]
    expect north.json_at("species.0.basal_area.end") == "0.125"
  })
}

test "a stand uses each plot's latest report, and may have one plot to use or none" with scenarios {
  with_server(() => {
    (_, cal) = set_up_north()
    latest = cal.get("/stands/north/growth")
    expect latest.json_at("plots") == `[{"code":"A","report":3},{"code":"B","report":2}]`
    expect latest.json_at("total.basal_area.end") == "6.735"
    expect figures(latest, "total.yearly") == "growth 0.4, deaths 0.045, growth_error 0.02"

    // B has no spruce.
    expect figures(latest, "species.2.yearly") == "growth 0.09, growth_error 0.09"

    one = cal.get("/stands/north/growth?as_of=2020-05-31")
    expect one.json_at("plots") == `[{"code":"B","report":2}]` and not one.contains("growth_error")
    expect one.json_at("total") == cal.get("/plots/B/reports/2/growth").json_at("total")

    for date in ["2017-01-01", "2000-01-01"] {
      expect cal.get("/stands/north/growth?as_of={date}").body
        == `{"species":[],"plots":[],"left_out":[{"code":"A","reason":"not_remeasured"},`
          + `{"code":"B","reason":"not_remeasured"},`
          + c_and_d[1..]
          + "}"
    }

    for date in ["soon", "", "2020-02-30"] {
      expect cal.get("/stands/north/growth?as_of={date}").status() == 400
    }

    for name in ["south", "North", "nort"] {
      expect cal.get("/stands/{name}/growth").status() == 404
    }
  })
}

test "a patch changes old figures and a plot's stand, and a restart changes neither"
    with scenarios {
  with_server(() => {
    (fay, cal) = set_up_north()
    expect fay.patch("/plots/A", `{"radius_m":20,"stand":null}`).status() == 200
    expect fay.patch("/plots/E", `{"stand":"south"}`).status() == 200
    if each(false, true) {
      kill()
      start([])
    }

    third = cal.get("/plots/A/reports/3/growth")
    expect third.json_at("total.basal_area.start") == "1.235"
    expect third.json_at("total.basal_area.growth") == "0.450"

    north = cal.get("/stands/north/growth")
    expect north.json_at("plots") == `[{"code":"B","report":2}]`
      and north.json_at("left_out") == c_and_d
    expect cal.get("/stands/north-2/growth").status() == 404
    expect cal.get("/stands/south/growth").text_at("left_out.0.code") == "E"
  })
}

test "a stand that's read during a commit has all of the new report or none of it" with scenarios {
  with_server(() => {
    fay = hire("fay", "forester")
    set_up_plot_c(fay)
    before = fay.get("/stands/north/growth")
    seen = revision(fay, "C")
    replies = simulate(only: [], () => tasks.map_index(2, i => {
      if i == 0 { commit_at(fay, seen, "C") } else { fay.get("/stands/north/growth") }
    }))

    after = fay.get("/stands/north/growth")
    expect replies[0].status() == 201 and after.json_at("total.basal_area.end") == "2.880"
    expect replies[1].body == before.body or replies[1].body == after.body
  })
}
