// Scenes run the real server on a simulated network, disk and clock. Those here try every route,
// and the others are in scenes/, with a file for each topic.
import json
import tasks
import server/access_test { Customer }
import server/request_search
import server/scenarios { Reply, TestClient, anonymous, kill, start }
import ./scenes/api {
  add_plot, commit, commit_at, confirm, correct_at, decide, decide_at, discard_at, first_survey,
  hire, log_in, revision, set_radius, set_rotation_at, set_up_surveyed_plot, take_back_fate, upload,
}

pub fn with_server(scene: fn()) {
  scenarios.run(main, settings: ["ADMIN_NAME=root", "ADMIN_PASSWORD=root password"], scene)
}

// Returns all the figures at this path that aren't 0, as in "start 7.5, end 7.5".
fn figures(reply: Reply, path: Str) -> Text {
  all = json.decode<Map<Text, F64>>(reply.json_at(path))
  all.filter_map((name, figure) => if figure == 0 { none } else { "{name} {figure}" }).join(", ")
}

fn species_in(reply: Reply) -> List<Text> {
  List.filled_by(reply.int_at("species.size"), index => reply.text_at("species.{index}.species"))
}

// Uploads and commits a survey that needs no review.
fn add_report(fay: TestClient, plot: Str, year: Int, rows: [Str]) {
  expect upload(fay, "{year}-06-01", rows, plot).status() == 201
  expect commit(fay, plot).status() == 201
}

// Gives plot A its first two reports, and opens a survey for its third.
fn set_up_plot_a(fay: TestClient) {
  add_plot(fay, "A", 10, "north")
  add_report(fay, "A", 2016, [
    "1 pine 20 4 10", "2 pine 30 7 120", "3 pine 40 10 200", "4 birch 10 6 290",
  ])

  second = ["1 pine 24 4 10", "2 pine 34 7 120", "5 pine 12 8 60"]
  expect upload(fay, "2020-06-01", second, "A").status() == 201
  expect confirm(fay, 3, "harvested", "A").status() == 200
  expect commit(fay, "A").status() == 201

  third = ["1 pine 28 4 10", "2 spruce 38 7 120", "4 birch 18 6 290", "6 pine 30 9 330"]
  expect confirm(fay, 5, "dead", "A").status() == 200
  expect upload(fay, "2024-06-01", third, "A").status() == 201
}

fn commit_third_report_of_a(fay: TestClient) {
  verdicts = `{"line":2,"verdict":"accept"},{"line":4,"verdict":"missed_before"}`
  expect decide(fay, verdicts, "A").status() == 200
  expect commit(fay, "A").status() == 201
}

// Gives plot B two reports, and no radius.
fn set_up_plot_b(fay: TestClient) {
  add_plot(fay, "B", stand: "north")
  add_report(fay, "B", 2016, ["1 pine 20 2 0"])
  add_report(fay, "B", 2018, ["1 pine 22 2 0"])
}

test "a first report's figures are all baseline" with scenarios {
  with_server(() => {
    set_up_plot_a(hire("fay", "forester"))
    first = hire("cal", "crew").get("/plots/A/reports/1/growth")
    expect first.json_at("total")
      == `{"trees":{"start":0.0,"baseline":127.3,"new_growth":0.0,"missed_before":0.0,"growth":0.0,`
        + `"reclassified":0.0,"deaths":0.0,"harvested":0.0,"end":127.3,"missing":0.0},`
        + `"basal_area":{"start":0.000,"baseline":7.500,"new_growth":0.000,"missed_before":0.000,`
        + `"growth":0.000,"reclassified":0.000,"deaths":0.000,"harvested":0.000,"end":7.500,`
        + `"missing":0.000}}`
    expect species_in(first) == ["birch", "pine"]
    expect figures(first, "species.0.basal_area") == "baseline 0.25, end 0.25"
    expect figures(first, "species.1.basal_area") == "baseline 7.25, end 7.25"
  })
}

test "figures count a harvest and a missing tree, and nothing that isn't committed" with scenarios {
  with_server(() => {
    fay = hire("fay", "forester")
    set_up_plot_a(fay)
    second = fay.get("/plots/A/reports/2/growth")
    expect figures(second, "total.basal_area")
      == "start 7.5, new_growth 0.36, growth 1.08, harvested 4, end 4.94, missing 0.25"
    expect figures(second, "total.trees")
      == "start 127.3, new_growth 31.8, harvested 31.8, end 127.3, missing 31.8"
    expect fay.get("/plots/A/reports/3/growth").status() == 404

    commit_third_report_of_a(fay)
    expect fay.get("/plots/A/reports/2/growth").body == second.body
  })
}

test "a tree whose species changed moves at its earlier size, and grows as the new one"
    with scenarios {
  with_server(() => {
    fay = hire("fay", "forester")
    set_up_plot_a(fay)
    commit_third_report_of_a(fay)
    third = fay.get("/plots/A/reports/3/growth")
    expect figures(third, "total.basal_area")
      == "start 4.94, missed_before 2.25, growth 1.8, deaths 0.36, end 8.63"
    expect species_in(third) == ["birch", "pine", "spruce"]
    expect figures(third, "species.0.basal_area") == "start 0.25, growth 0.56, end 0.81"
    expect figures(third, "species.1.basal_area")
      == "start 4.69, missed_before 2.25, growth 0.52, reclassified -2.89, deaths 0.36, end 4.21"
    expect figures(third, "species.2.basal_area") == "growth 0.72, reclassified 2.89, end 3.61"
    expect figures(third, "species.2.trees") == "reclassified 31.8, end 31.8"
  })
}

test "an old report has figures once its plot has a radius, and itself reads as it did"
    with scenarios {
  with_server(() => {
    fay = hire("fay", "forester")
    set_up_plot_b(fay)
    report = fay.get("/plots/B/reports/2")
    refused = fay.get("/plots/B/reports/2/growth")
    expect refused.status() == 409 and refused.text_at("error") == "no_radius"
    expect fay.get("/plots/B/reports/2/growth?at_least_cm=20").text_at("error") == "no_radius"
    expect fay.get("/plots/B/reports/2/growth?at_least_cm=0").status() == 400
    for path in ["B/reports/0", "B/reports/3", "Z/reports/1"] {
      expect fay.get("/plots/{path}/growth").status() == 404
    }

    expect fay.patch("/plots/B", `{"radius_m":5}`).text_at("stand") == "north"
    second = fay.get("/plots/B/reports/2/growth")
    expect figures(second, "total.basal_area") == "start 4, growth 0.84, end 4.84"
    expect figures(second, "total.yearly") == "growth 0.42"
    expect fay.get("/plots/B/reports/2").body == report.body
  })
}

// Gives plot C one report, with a tree that's beyond its radius, and leaves its next survey open.
fn set_up_plot_c(fay: TestClient) {
  add_plot(fay, "C", 10, "north")
  first = ["1 pine 20 10 0", "2 pine 20 10.01 90", "3 pine 30 12 180"]
  verdicts = `{"line":2,"verdict":"accept"},{"line":3,"verdict":"ignored"}`
  expect upload(fay, "2016-06-01", first, "C").status() == 201
  expect decide(fay, verdicts, "C").status() == 200
  expect commit(fay, "C").status() == 201
  expect upload(fay, "2020-06-01", ["1 pine 24 10 0", "2 pine 24 10.01 90"], "C").status() == 201
}

test "a border tree counts if it's kept, and not if it's ignored" with scenarios {
  with_server(() => {
    fay = hire("fay", "forester")
    set_up_plot_c(fay)
    expect figures(fay.get("/plots/C/reports/1/growth"), "total.basal_area") == "baseline 2, end 2"
  })
}

test "yearly growth counts each survivor's own years, and the rest count the report's"
    with scenarios {
  with_server(() => {
    fay = hire("fay", "forester")
    set_up_plot_a(fay)
    expect not fay.get("/plots/A/reports/1/growth").contains("yearly")
    expect fay.get("/plots/A/reports/2/growth").json_at("total.yearly")
      == `{"growth":0.270,"new_growth":0.090,"deaths":0.000,"harvested":1.000}`

    // The birch was missing, and has grown for eight years.
    commit_third_report_of_a(fay)
    third = fay.get("/plots/A/reports/3/growth")
    expect figures(third, "total.yearly") == "growth 0.38, deaths 0.09"
    expect List.filled_by(3, index => figures(third, "species.{index}.yearly"))
      == ["growth 0.07", "growth 0.13, deaths 0.09", "growth 0.18"]
  })
}

test "shrinkage counts against growth, and a day is 1 in 365.25 of a year" with scenarios {
  with_server(() => {
    (fay, cal) = set_up_surveyed_plot(["1 pine 2000 0 0", "2 pine 2000 1 0"])
    set_radius(fay, 1)
    _ = confirm(cal, 2, "dead")
    _ = upload(cal, "2020-06-02", ["1 pine 1999.6 0 0"])
    _ = commit(fay)
    second = cal.get("/plots/P1/reports/2/growth")
    expect second.json_at("total.basal_area.growth") == "-399.960"
    expect figures(second, "total.yearly") == "growth -146085.39, deaths 365250000"
  })
}

test "a report with no trees has a total of 0, and no species" with scenarios {
  with_server(() => {
    (fay, _) = set_up_surveyed_plot([])
    set_radius(fay, 10)
    bare = fay.get("/plots/P1/reports/1/growth")
    expect figures(bare, "total.trees") == "" and bare.json_at("species") == "[]"
  })
}

// Returns a forester and a crew, whose stand north has the plots A to D. They aren't added in
// order.
fn set_up_north() -> (TestClient, TestClient) {
  (fay, cal) = (hire("fay", "forester"), hire("cal", "crew"))
  add_plot(fay, "D", stand: "north")
  set_up_plot_b(fay)
  expect fay.patch("/plots/B", `{"radius_m":5}`).status() == 200
  set_up_plot_a(fay)
  commit_third_report_of_a(fay)
  set_up_plot_c(fay)
  add_plot(fay, "E", 10, "north-2")
  (fay, cal)
}

const c_and_d = `[{"code":"C","reason":"not_remeasured"},{"code":"D","reason":"no_radius"}]`

test "a stand's figures are the mean of its remeasured plots, as of a date" with scenarios {
  with_server(() => {
    north = set_up_north().1.get("/stands/north/growth?as_of=2020-06-01")
    expect north.json_at("plots") == `[{"code":"A","report":2},{"code":"B","report":2}]`
    expect north.json_at("left_out") == c_and_d
    expect figures(north, "total.basal_area")
      == "start 5.75, new_growth 0.18, growth 0.96, harvested 2, end 4.89, missing 0.125"
    expect figures(north, "total.yearly")
      == "growth 0.345, new_growth 0.045, harvested 0.5, growth_error 0.075"
    expect species_in(north) == ["birch", "pine"]
    expect north.json_at("species.0.basal_area.end") == "0.125"
  })
}

test "a stand uses each plot's latest report, and may have one plot to use or none" with scenarios {
  with_server(() => {
    (_, cal) = set_up_north()
    latest = cal.get("/stands/north/growth")
    expect latest.json_at("plots") == `[{"code":"A","report":3},{"code":"B","report":2}]`
    expect latest.json_at("total.basal_area.end") == "6.735"
    expect figures(latest, "total.yearly") == "growth 0.4, deaths 0.045, growth_error 0.02"

    // B has no spruce.
    expect figures(latest, "species.2.yearly") == "growth 0.09, growth_error 0.09"

    one = cal.get("/stands/north/growth?as_of=2020-05-31")
    expect one.json_at("plots") == `[{"code":"B","report":2}]` and not one.contains("growth_error")
    expect one.json_at("total") == cal.get("/plots/B/reports/2/growth").json_at("total")

    for date in ["2017-01-01", "2000-01-01"] {
      expect cal.get("/stands/north/growth?as_of={date}").body
        == `{"species":[],"plots":[],"left_out":[{"code":"A","reason":"not_remeasured"},`
          + `{"code":"B","reason":"not_remeasured"},`
          + c_and_d[1..]
          + "}"
    }

    for date in ["soon", "", "2020-02-30"] {
      expect cal.get("/stands/north/growth?as_of={date}").status() == 400
    }

    for name in ["south", "North", "nort"] {
      expect cal.get("/stands/{name}/growth").status() == 404
    }
  })
}

test "a patch changes old figures and a plot's stand, and a restart changes neither"
    with scenarios {
  with_server(() => {
    (fay, cal) = set_up_north()
    expect fay.patch("/plots/A", `{"radius_m":20,"stand":null}`).status() == 200
    expect fay.patch("/plots/E", `{"stand":"south"}`).status() == 200
    if each(false, true) {
      kill()
      start([])
    }

    third = cal.get("/plots/A/reports/3/growth")
    expect third.json_at("total.basal_area.start") == "1.235"
    expect third.json_at("total.basal_area.growth") == "0.450"

    north = cal.get("/stands/north/growth")
    expect north.json_at("plots") == `[{"code":"B","report":2}]`
      and north.json_at("left_out") == c_and_d
    expect cal.get("/stands/north-2/growth").status() == 404
    expect cal.get("/stands/south/growth").text_at("left_out.0.code") == "E"
  })
}

test "a stand that's read during a commit has all of the new report or none of it" with scenarios {
  with_server(() => {
    fay = hire("fay", "forester")
    set_up_plot_c(fay)
    before = fay.get("/stands/north/growth")
    seen = revision(fay, "C")
    replies = simulate(only: [], () => tasks.map_index(2, i => {
      if i == 0 { commit_at(fay, seen, "C") } else { fay.get("/stands/north/growth") }
    }))

    after = fay.get("/stands/north/growth")
    expect replies[0].status() == 201 and after.json_at("total.basal_area.end") == "2.880"
    expect replies[1].body == before.body or replies[1].body == after.body
  })
}

test "a tree of exactly the least diameter counts, and with none that thick the total is 0"
    with scenarios {
  with_server(() => {
    (_, cal) = set_up_north()
    first = cal.get("/plots/A/reports/1/growth?at_least_cm=30")
    expect first.json_at("at_least_cm") == "30.0" and species_in(first) == ["pine"]
    expect figures(first, "total.basal_area") == "baseline 6.25, end 6.25"
    expect figures(first, "total.trees") == "baseline 63.7, end 63.7"
    expect figures(cal.get("/plots/A/reports/1/growth?at_least_cm=30.1"), "total.basal_area")
      == "baseline 4, end 4"

    bare = cal.get("/plots/A/reports/1/growth?at_least_cm=40.1")
    expect figures(bare, "total.trees") == "" and figures(bare, "total.basal_area") == ""
    expect bare.json_at("species") == "[]"
    for path in ["/plots/A/reports/2", "/stands/north"] {
      expect figures(cal.get("{path}/growth?at_least_cm=40.1"), "total.yearly") == ""
    }
  })
}

test "a least diameter leaves out the thinner trees, whatever became of them" with scenarios {
  with_server(() => {
    (_, cal) = set_up_north()
    from_30 = cal.get("/plots/A/reports/2/growth?at_least_cm=30")
    expect figures(from_30, "total.basal_area") == "start 6.25, growth 0.64, harvested 4, end 2.89"
    expect figures(from_30, "total.trees") == "start 63.7, harvested 31.8, end 31.8"
    expect figures(from_30, "total.yearly") == "growth 0.16, harvested 1"

    from_12 = cal.get("/plots/A/reports/2/growth?at_least_cm=12")
    expect figures(from_12, "total.basal_area")
      == "start 7.25, new_growth 0.36, growth 1.08, harvested 4, end 4.69"
    expect species_in(from_12) == ["pine"]

    all = cal.get("/plots/A/reports/2/growth")
    expect not all.contains("at_least_cm")
    expect cal.get("/plots/A/reports/2/growth?at_least_cm=10").body
      == `{"at_least_cm":10.0,` + all.body[1..]

    third = cal.get("/plots/A/reports/3/growth?at_least_cm=20")
    expect figures(third, "total.basal_area")
      == "start 4.33, missed_before 2.25, growth 1.24, end 7.82"
    expect figures(third, "total.yearly") == "growth 0.31"
    expect species_in(third) == ["pine", "spruce"]
    expect figures(third, "species.0.basal_area")
      == "start 4.33, missed_before 2.25, growth 0.52, reclassified -2.89, end 4.21"
    expect figures(third, "species.1.basal_area") == "growth 0.72, reclassified 2.89, end 3.61"
  })
}

test "a survivor that grows to the least diameter, or shrinks below it, is reclassified"
    with scenarios {
  with_server(() => {
    fay = hire("fay", "forester")
    add_plot(fay, "A", 10, "north")
    for (year, birch, pine) in [(2016, "30", "28"), (2020, "29.8", "32"), (2024, "30", "34")] {
      add_report(fay, "A", year, ["1 birch {birch} 4 10", "2 pine {pine} 7 120"])
    }

    second = fay.get("/plots/A/reports/2/growth?at_least_cm=30")
    expect figures(second, "total.basal_area")
      == "start 2.25, growth 0.6, reclassified -0.29, end 2.56"
    expect figures(second, "total.yearly") == "growth 0.15"
    expect species_in(second) == ["birch", "pine"]
    expect figures(second, "species.0.basal_area") == "start 2.25, reclassified -2.25"
    expect figures(second, "species.0.trees") == "start 31.8, reclassified -31.8"
    expect figures(second, "species.1.basal_area") == "growth 0.6, reclassified 1.96, end 2.56"
    expect figures(second, "species.1.trees") == "reclassified 31.8, end 31.8"

    third = fay.get("/plots/A/reports/3/growth?at_least_cm=30")
    expect figures(third, "total.basal_area")
      == "start 2.56, growth 0.36, reclassified 2.22, end 5.14"
    expect figures(third, "total.trees") == "start 31.8, reclassified 31.8, end 63.7"
  })
}

test "a stand uses the same plots with a least diameter, and one with no such tree counts as 0"
    with scenarios {
  with_server(() => {
    (_, cal) = set_up_north()
    latest = cal.get("/stands/north/growth?at_least_cm=30")
    expect latest.json_at("at_least_cm") == "30.0" and latest.json_at("left_out") == c_and_d
    expect latest.json_at("plots") == `[{"code":"A","report":3},{"code":"B","report":2}]`
    expect figures(latest, "total.basal_area")
      == "start 1.445, missed_before 1.125, growth 0.36, end 2.93"
    expect figures(latest, "total.yearly") == "growth 0.09, growth_error 0.09"
    expect not cal.get("/stands/north/growth").contains("at_least_cm")

    earlier = cal.get("/stands/north/growth?as_of=2020-06-01&at_least_cm=20")
    expect figures(earlier, "total.basal_area")
      == "start 5.625, growth 0.96, harvested 2, end 4.585"
    expect figures(earlier, "total.yearly") == "growth 0.345, harvested 0.5, growth_error 0.075"

    unused = cal.get("/stands/north/growth?as_of=2017-01-01&at_least_cm=20")
    expect unused.json_at("at_least_cm") == "20.0" and unused.json_at("plots") == "[]"
    expect not unused.contains("total")
  })
}

test "a least diameter is one that a crew could upload, and asking changes nothing" with scenarios {
  with_server(() => {
    (_, cal) = set_up_north()
    saved = ["/plots/A", "/plots/A/trees", "/plots/A/reports/2", "/stands/north/growth"]
    before = saved.map(path => cal.get(path).body)
    for path in ["/plots/A/reports/2", "/stands/north"] {
      for diameter in ["0", "-5", "20.05", "2000.1", "big", ""] {
        expect cal.get("{path}/growth?at_least_cm={diameter}").status() == 400
      }

      for diameter in ["0.1", "2000"] {
        expect cal.get("{path}/growth?at_least_cm={diameter}").status() == 200
      }

      expect anonymous().get("{path}/growth?at_least_cm=big").status() == 401
    }

    for path in ["/plots/A/reports/4", "/stands/south"] {
      expect cal.get("{path}/growth?at_least_cm=20").status() == 404
      expect cal.get("{path}/growth?at_least_cm=big").status() == 400
    }

    expect saved.map(path => cal.get(path).body) == before
  })
}

// Sends each route a request that works, for the next two tests to copy and vary. They call this
// for each of their customers, who here are teams in one company.
fn set_up_team(name: Str) -> Customer {
  (root, fay, cal) = (log_in("root"), hire("{name}-fay", "forester"), hire("{name}-cal", "crew"))
  plot = "/plots/{name}"
  _ = root.put("/members/{name}-cal", `{"role":"crew","disabled":false}`)
  new_password =
    json.object().put("old_password", "{name}-dee password").put("password", "tall pines 9")
  for reply in [
    hire("{name}-dee", "crew").put("/me/password", new_password.finish()),
    fay.post("/plots", json.object().put("code", name).finish()),
    upload(cal, "2020-06-01", first_survey, name),
    commit_at(fay, 2, name),
    confirm(cal, 1, "dead", name),
    take_back_fate(cal, 1, name),
    upload(cal, "2024-06-01", [], name),
    discard_at(cal, 6, name),
    upload(cal, "2024-06-01", [], name),
    correct_at(cal, 8, "2024-06-01", first_survey, name),
    set_rotation_at(fay, 9, 1, name),
    decide_at(fay, 10, `{"line":1,"verdict":"same_tree","tree":2}`, name),
    fay.patch("{plot}/tolerances", `{"shrinkage_cm":1}`),
    fay.patch(plot, json.object().put("radius_m", 8).put("stand", name).finish()),
    cal.get("{plot}/reports/1/growth"),
    cal.get("{plot}/reports/1/growth?at_least_cm=25"),
    cal.get("/stands/{name}/growth?as_of=2024-06-01"),
    cal.get("/stands/{name}/growth?at_least_cm=25"),
  ] {
    expect reply.status() < 300
  }

  Customer {
    people: [root, fay, cal],
    refused: [
      (fay, "/members/*"),
      (cal, "/members/*"),
      (cal, "POST /plots"),
      (cal, "PATCH /plots/:code"),
      (cal, "POST /plots/:code/reports"),
      (cal, "/plots/:code/tolerances"),
      (cal, "/plots/:code/survey/decisions"),
      (cal, "/plots/:code/survey/rotation"),
    ],
  }
}

// Everyone in the company shares its plots, so this tests just the roles, and that a guest gets
// nothing.
test "each route refuses the roles that may not use it" with scenarios {
  set_time_limit(5m)
  access_test.run(with_server, set_up_team, [:shared("/*")])
}

test "no sequence of requests breaks a rule, panics or gets a 500" (seed: request_search.Seed)
    with scenarios {
  set_time_limit(5m)
  request_search.run(with_server, seed, set_up_team)
}
