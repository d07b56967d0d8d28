// Scenes run the real server on a simulated network, disk and clock. Those here try every route,
// and the others are in scenes/, with a file for each topic.
import json
import tasks
import server/access_test { Customer }
import server/request_search
import server/scenarios { anonymous, kill, start }
import ./scenes/api {
  add_plot, commit_at, confirm, correct_at, decide_at, discard_at, first_survey, hire, log_in,
  revision, set_rotation_at, take_back_fate, upload,
}
import ./scenes/north { add_report, c_and_d, figures, set_up_north, set_up_plot_c, species_in }

pub fn with_server(scene: fn()) {
  scenarios.run(main, settings: ["ADMIN_NAME=root", "ADMIN_PASSWORD=root password"], scene)
}

test "a stand's figures are the mean of its remeasured plots, as of a date" with scenarios {
  with_server(() => {
    north = set_up_north().1.get("/stands/north/growth?as_of=2020-06-01")
    expect north.json_at("plots") == `[{"code":"A","report":2},{"code":"B","report":2}]`
    expect north.json_at("left_out") == c_and_d
    expect figures(north, "total.basal_area")
      == "start 5.75, new_growth 0.18, growth 0.96, harvested 2, end 4.89, missing 0.125"
    expect figures(north, "total.yearly")
      == "growth 0.345, new_growth 0.045, harvested 0.5, growth_error 0.075"
    expect species_in(north) == ["birch", "pine"]
    expect north.json_at("species.0.basal_area.end") == "0.125"
  })
}

test "a stand uses each plot's latest report, and may have one plot to use or none" with scenarios {
  with_server(() => {
    (_, cal) = set_up_north()
    latest = cal.get("/stands/north/growth")
    expect latest.json_at("plots") == `[{"code":"A","report":3},{"code":"B","report":2}]`
    expect latest.json_at("total.basal_area.end") == "6.735"
    expect figures(latest, "total.yearly") == "growth 0.4, deaths 0.045, growth_error 0.02"

    // B has no spruce.
    expect figures(latest, "species.2.yearly") == "growth 0.09, growth_error 0.09"

    one = cal.get("/stands/north/growth?as_of=2020-05-31")
    expect one.json_at("plots") == `[{"code":"B","report":2}]` and not one.contains("growth_error")
    expect one.json_at("total") == cal.get("/plots/B/reports/2/growth").json_at("total")

    for date in ["2017-01-01", "2000-01-01"] {
      expect cal.get("/stands/north/growth?as_of={date}").body
        == `{"species":[],"plots":[],"left_out":[{"code":"A","reason":"not_remeasured"},`
          + `{"code":"B","reason":"not_remeasured"},`
          + c_and_d[1..]
          + "}"
    }

    for date in ["soon", "", "2020-02-30"] {
      expect cal.get("/stands/north/growth?as_of={date}").status() == 400
    }

    for name in ["south", "North", "nort"] {
      expect cal.get("/stands/{name}/growth").status() == 404
    }
  })
}

test "a patch changes old figures and a plot's stand, and a restart changes neither"
    with scenarios {
  with_server(() => {
    (fay, cal) = set_up_north()
    expect fay.patch("/plots/A", `{"radius_m":20,"stand":null}`).status() == 200
    expect fay.patch("/plots/E", `{"stand":"south"}`).status() == 200
    if each(false, true) {
      kill()
      start([])
    }

    third = cal.get("/plots/A/reports/3/growth")
    expect third.json_at("total.basal_area.start") == "1.235"
    expect third.json_at("total.basal_area.growth") == "0.450"

    north = cal.get("/stands/north/growth")
    expect north.json_at("plots") == `[{"code":"B","report":2}]`
      and north.json_at("left_out") == c_and_d
    expect cal.get("/stands/north-2/growth").status() == 404
    expect cal.get("/stands/south/growth").text_at("left_out.0.code") == "E"
  })
}

test "a stand that's read during a commit has all of the new report or none of it" with scenarios {
  with_server(() => {
    fay = hire("fay", "forester")
    set_up_plot_c(fay)
    before = fay.get("/stands/north/growth")
    seen = revision(fay, "C")
    replies = simulate(only: [], () => tasks.map_index(2, i => {
      if i == 0 { commit_at(fay, seen, "C") } else { fay.get("/stands/north/growth") }
    }))

    after = fay.get("/stands/north/growth")
    expect replies[0].status() == 201 and after.json_at("total.basal_area.end") == "2.880"
    expect replies[1].body == before.body or replies[1].body == after.body
  })
}

test "a tree of exactly the least diameter counts, and with none that thick the total is 0"
    with scenarios {
  with_server(() => {
    (_, cal) = set_up_north()
    first = cal.get("/plots/A/reports/1/growth?at_least_cm=30")
    expect first.json_at("at_least_cm") == "30.0" and species_in(first) == ["pine"]
    expect figures(first, "total.basal_area") == "baseline 6.25, end 6.25"
    expect figures(first, "total.trees") == "baseline 63.7, end 63.7"
    expect figures(cal.get("/plots/A/reports/1/growth?at_least_cm=30.1"), "total.basal_area")
      == "baseline 4, end 4"

    bare = cal.get("/plots/A/reports/1/growth?at_least_cm=40.1")
    expect figures(bare, "total.trees") == "" and figures(bare, "total.basal_area") == ""
    expect bare.json_at("species") == "[]"
    for path in ["/plots/A/reports/2", "/stands/north"] {
      expect figures(cal.get("{path}/growth?at_least_cm=40.1"), "total.yearly") == ""
    }
  })
}

test "a least diameter leaves out the thinner trees, whatever became of them" with scenarios {
  with_server(() => {
    (_, cal) = set_up_north()
    from_30 = cal.get("/plots/A/reports/2/growth?at_least_cm=30")
    expect figures(from_30, "total.basal_area") == "start 6.25, growth 0.64, harvested 4, end 2.89"
    expect figures(from_30, "total.trees") == "start 63.7, harvested 31.8, end 31.8"
    expect figures(from_30, "total.yearly") == "growth 0.16, harvested 1"

    from_12 = cal.get("/plots/A/reports/2/growth?at_least_cm=12")
    expect figures(from_12, "total.basal_area")
      == "start 7.25, new_growth 0.36, growth 1.08, harvested 4, end 4.69"
    expect species_in(from_12) == ["pine"]

    all = cal.get("/plots/A/reports/2/growth")
    expect not all.contains("at_least_cm")
    expect cal.get("/plots/A/reports/2/growth?at_least_cm=10").body
      == `{"at_least_cm":10.0,` + all.body[1..]

    third = cal.get("/plots/A/reports/3/growth?at_least_cm=20")
    expect figures(third, "total.basal_area")
      == "start 4.33, missed_before 2.25, growth 1.24, end 7.82"
    expect figures(third, "total.yearly") == "growth 0.31"
    expect species_in(third) == ["pine", "spruce"]
    expect figures(third, "species.0.basal_area")
      == "start 4.33, missed_before 2.25, growth 0.52, reclassified -2.89, end 4.21"
    expect figures(third, "species.1.basal_area") == "growth 0.72, reclassified 2.89, end 3.61"
  })
}

test "a survivor that grows to the least diameter, or shrinks below it, is reclassified"
    with scenarios {
  with_server(() => {
    fay = hire("fay", "forester")
    add_plot(fay, "A", 10, "north")
    for (year, birch, pine) in [(2016, "30", "28"), (2020, "29.8", "32"), (2024, "30", "34")] {
      add_report(fay, "A", year, ["1 birch {birch} 4 10", "2 pine {pine} 7 120"])
    }

    second = fay.get("/plots/A/reports/2/growth?at_least_cm=30")
    expect figures(second, "total.basal_area")
      == "start 2.25, growth 0.6, reclassified -0.29, end 2.56"
    expect figures(second, "total.yearly") == "growth 0.15"
    expect species_in(second) == ["birch", "pine"]
    expect figures(second, "species.0.basal_area") == "start 2.25, reclassified -2.25"
    expect figures(second, "species.0.trees") == "start 31.8, reclassified -31.8"
    expect figures(second, "species.1.basal_area") == "growth 0.6, reclassified 1.96, end 2.56"
    expect figures(second, "species.1.trees") == "reclassified 31.8, end 31.8"

    third = fay.get("/plots/A/reports/3/growth?at_least_cm=30")
    expect figures(third, "total.basal_area")
      == "start 2.56, growth 0.36, reclassified 2.22, end 5.14"
    expect figures(third, "total.trees") == "start 31.8, reclassified 31.8, end 63.7"
  })
}

test "a stand uses the same plots with a least diameter, and one with no such tree counts as 0"
    with scenarios {
  with_server(() => {
    (_, cal) = set_up_north()
    latest = cal.get("/stands/north/growth?at_least_cm=30")
    expect latest.json_at("at_least_cm") == "30.0" and latest.json_at("left_out") == c_and_d
    expect latest.json_at("plots") == `[{"code":"A","report":3},{"code":"B","report":2}]`
    expect figures(latest, "total.basal_area")
      == "start 1.445, missed_before 1.125, growth 0.36, end 2.93"
    expect figures(latest, "total.yearly") == "growth 0.09, growth_error 0.09"
    expect not cal.get("/stands/north/growth").contains("at_least_cm")

    earlier = cal.get("/stands/north/growth?as_of=2020-06-01&at_least_cm=20")
    expect figures(earlier, "total.basal_area")
      == "start 5.625, growth 0.96, harvested 2, end 4.585"
    expect figures(earlier, "total.yearly") == "growth 0.345, harvested 0.5, growth_error 0.075"

    unused = cal.get("/stands/north/growth?as_of=2017-01-01&at_least_cm=20")
    expect unused.json_at("at_least_cm") == "20.0" and unused.json_at("plots") == "[]"
    expect not unused.contains("total")
  })
}

test "a least diameter is one that a crew could upload, and asking changes nothing" with scenarios {
  with_server(() => {
    (_, cal) = set_up_north()
    saved = ["/plots/A", "/plots/A/trees", "/plots/A/reports/2", "/stands/north/growth"]
    before = saved.map(path => cal.get(path).body)
    for path in ["/plots/A/reports/2", "/stands/north"] {
      for diameter in ["0", "-5", "20.05", "2000.1", "big", ""] {
        expect cal.get("{path}/growth?at_least_cm={diameter}").status() == 400
      }

      for diameter in ["0.1", "2000"] {
        expect cal.get("{path}/growth?at_least_cm={diameter}").status() == 200
      }

      expect anonymous().get("{path}/growth?at_least_cm=big").status() == 401
    }

    for path in ["/plots/A/reports/4", "/stands/south"] {
      expect cal.get("{path}/growth?at_least_cm=20").status() == 404
      expect cal.get("{path}/growth?at_least_cm=big").status() == 400
    }

    expect saved.map(path => cal.get(path).body) == before
  })
}

// Sends each route a request that works, for the next two tests to copy and vary. They call this
// for each of their customers, who here are teams in one company.
fn set_up_team(name: Str) -> Customer {
  (root, fay, cal) = (log_in("root"), hire("{name}-fay", "forester"), hire("{name}-cal", "crew"))
  plot = "/plots/{name}"
  _ = root.put("/members/{name}-cal", `{"role":"crew","disabled":false}`)
  new_password =
    json.object().put("old_password", "{name}-dee password").put("password", "tall pines 9")
  for reply in [
    hire("{name}-dee", "crew").put("/me/password", new_password.finish()),
    fay.post("/plots", json.object().put("code", name).finish()),
    upload(cal, "2020-06-01", first_survey, name),
    commit_at(fay, 2, name),
    confirm(cal, 1, "dead", name),
    take_back_fate(cal, 1, name),
    upload(cal, "2024-06-01", [], name),
    discard_at(cal, 6, name),
    upload(cal, "2024-06-01", [], name),
    correct_at(cal, 8, "2024-06-01", first_survey, name),
    set_rotation_at(fay, 9, 1, name),
    decide_at(fay, 10, `{"line":1,"verdict":"same_tree","tree":2}`, name),
    fay.patch("{plot}/tolerances", `{"shrinkage_cm":1}`),
    fay.patch(plot, json.object().put("radius_m", 8).put("stand", name).finish()),
    cal.get("{plot}/reports/1/growth"),
    cal.get("{plot}/reports/1/growth?at_least_cm=25"),
    cal.get("/stands/{name}/growth?as_of=2024-06-01"),
    cal.get("/stands/{name}/growth?at_least_cm=25"),
  ] {
    expect reply.status() < 300
  }

  Customer {
    people: [root, fay, cal],
    refused: [
      (fay, "/members/*"),
      (cal, "/members/*"),
      (cal, "POST /plots"),
      (cal, "PATCH /plots/:code"),
      (cal, "POST /plots/:code/reports"),
      (cal, "/plots/:code/tolerances"),
      (cal, "/plots/:code/survey/decisions"),
      (cal, "/plots/:code/survey/rotation"),
    ],
  }
}

// Everyone in the company shares its plots, so this tests just the roles, and that a guest gets
// nothing.
test "each route refuses the roles that may not use it" with scenarios {
  set_time_limit(5m)
  access_test.run(with_server, set_up_team, [:shared("/*")])
}

test "no sequence of requests breaks a rule, panics or gets a 500" (seed: request_search.Seed)
    with scenarios {
  set_time_limit(5m)
  request_search.run(with_server, seed, set_up_team)
}
