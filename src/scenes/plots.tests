// Adding a plot, and setting its tolerances, its radius and its stand.
import tasks
import server/scenarios { anonymous, kill, start }
import ../main { with_server }
import ./api {
  commit, correct, first_survey, hire, log_in, revision, set_up_plot, set_up_surveyed_plot, upload,
}

test "a plot's code is taken once, even after a crash" with scenarios {
  with_server(() => {
    root = log_in("root")
    expect anonymous().post("/plots", `{"code":"P1"}`).status() == 401
    expect root.post("/plots", `{"code":"a/b"}`).status() == 400
    expect root.post("/plots", `{"code":"P1"}`).json_at("tolerances.shrinkage_cm") == "0.5"

    kill()
    start([])
    expect root.post("/plots", `{"code":"P1"}`).status() == 409
  })
}

test "a forester sets a plot's tolerances, and a crew only reads them" with scenarios {
  with_server(() => {
    (fay, cal) = (hire("fay", "forester"), hire("cal", "crew"))
    expect cal.post("/plots", `{"code":"P1"}`).status() == 403
    expect fay.post("/plots", `{"code":"P1","tolerances":{"position_m":0.8}}`).status() == 201
    expect fay.post("/plots", `{"code":"P2"}`).status() == 201
    expect cal.patch("/plots/P1/tolerances", `{"shrinkage_cm":9}`).status() == 403
    expect fay.patch("/plots/P1/tolerances", `{"shrinkage_cm":-1}`).status() == 400
    expect fay.patch("/plots/P1/tolerances", `{"shrinkage_cm":0.2}`).status() == 200

    plot = cal.get("/plots/P1")
    expect plot.json_at("tolerances.shrinkage_cm") == "0.2"
    expect plot.json_at("tolerances.position_m") == "0.80"
    expect cal.get("/plots/P3").status() == 404

    next = cal.get("/plots?limit=1").text_at("next")
    expect cal.get("/plots?from={next}").text_at("plots.0.code") == "P2"
  })
}

test "new tolerances apply from the next upload or correction" with scenarios {
  with_server(() => {
    (fay, cal) = set_up_surveyed_plot()
    _ = upload(cal, "2024-06-01", ["1 pine 19 4 10"])
    _ = fay.patch("/plots/P1/tolerances", `{"shrinkage_cm":1}`)
    expect fay.get("/plots/P1/survey").json_at("to_review") == "[1]"
    expect correct(fay, "2024-06-01", ["1 pine 19 4 10"]).json_at("to_review") == "[]"
  })
}

test "a plot's radius and stand show wherever it does, and outlast a report and a restart"
    with scenarios {
  with_server(() => {
    (fay, cal) = (hire("fay", "forester"), hire("cal", "crew"))
    layout = `"radius_m":12.62,"stand":"north"`
    expect fay.post("/plots", "\{\"code\":\"P1\",{layout}}").contains(layout)
    expect fay.patch("/plots/P1/tolerances", `{"shrinkage_cm":1}`).contains(layout)
    _ = upload(cal, "2020-06-01", first_survey)
    expect commit(fay).status() == 201

    kill()
    start([])
    expect cal.get("/plots/P1").contains(layout) and cal.get("/plots").contains(layout)
  })
}

test "a forester's patch sets or clears just what it names, and raises the revision"
    with scenarios {
  with_server(() => {
    (fay, cal) = set_up_plot()
    expect cal.patch("/plots/P1", `{"radius_m":5}`).status() == 403
    expect fay.patch("/plots/P2", `{"radius_m":5}`).status() == 404
    for (patch, shown) in [
      (`{"radius_m":1}`, `"revision":2,"radius_m":1.00,"tolerances"`),
      (`{"stand":"N-1"}`, `"revision":3,"radius_m":1.00,"stand":"N-1","tolerances"`),
      (`{"radius_m":null}`, `"revision":4,"stand":"N-1","tolerances"`),
      (`{"radius_m":100,"stand":null}`, `"revision":5,"radius_m":100.00,"tolerances"`),
    ] {
      expect fay.patch("/plots/P1", patch).contains(shown) and cal.get("/plots/P1").contains(shown)
    }
  })
}

test "an impossible radius or stand is refused, and changes nothing" with scenarios {
  with_server(() => {
    (fay, _) = set_up_plot()
    for field in [
      `"radius_m":0.99`,
      `"radius_m":100.01`,
      `"radius_m":5.001`,
      `"stand":""`,
      `"stand":"a/b"`,
      "\"stand\":\"{"n".repeat(65)}\"",
      `"radius":5`,
    ] {
      expect fay.post("/plots", "\{\"code\":\"P2\",{field}}").status() == 400
      expect fay.patch("/plots/P1", "\{{field}}").status() == 400
    }

    expect revision(fay) == 1 and fay.get("/plots/P2").status() == 404
  })
}

test "of two patches at once, neither undoes the other" with scenarios {
  with_server(() => {
    (fay, cal) = set_up_plot()
    patches = [`{"radius_m":5}`, `{"stand":"north"}`]
    statuses =
      simulate(only: [], () => tasks.map_index(2, i => fay.patch("/plots/P1", patches[i]).status()))
    expect statuses == [200, 200]
    expect cal.get("/plots/P1").contains(`"revision":3,"radius_m":5.00,"stand":"north"`)
  })
}
