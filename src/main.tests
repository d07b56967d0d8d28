// These tests run the real server on a simulated network, disk and clock.
import json
import tasks
import server/scenarios { Reply, TestClient, anonymous, as_user, kill, start }

fn with_server(scene: fn()) {
  scenarios.run(main, settings: ["ADMIN_NAME=root", "ADMIN_PASSWORD=root password"], scene)
}

fn log_in(name: Str) -> TestClient {
  as_user(name)
    .with_login(anonymous().post("/login", "name={name}&password={name}+password", :form))
}

// Has the admin add someone, and returns them signed in.
fn hire(name: Str, role: Str) -> TestClient {
  person = json.object().put("name", name).put("password", "{name} password").put("role", role)
  expect log_in("root").post("/members", person.finish()).status() == 201
  log_in(name)
}

test "a plot's code is taken once, even after a crash" with scenarios {
  with_server(() => {
    root = log_in("root")
    expect anonymous().post("/plots", `{"code":"P1"}`).status() == 401
    expect root.post("/plots", `{"code":"a/b"}`).status() == 400
    expect root.post("/plots", `{"code":"P1"}`).json_at("tolerances.shrinkage_cm") == "0.5"

    kill()
    start([])
    expect root.post("/plots", `{"code":"P1"}`).status() == 409
  })
}

test "a forester sets a plot's tolerances, and a crew only reads them" with scenarios {
  with_server(() => {
    (fay, cal) = (hire("fay", "forester"), hire("cal", "crew"))
    expect cal.post("/plots", `{"code":"P1"}`).status() == 403
    expect fay.post("/plots", `{"code":"P1","tolerances":{"position_m":0.8}}`).status() == 201
    expect fay.post("/plots", `{"code":"P2"}`).status() == 201
    expect cal.patch("/plots/P1/tolerances", `{"shrinkage_cm":9}`).status() == 403
    expect fay.patch("/plots/P1/tolerances", `{"shrinkage_cm":-1}`).status() == 400
    expect fay.patch("/plots/P1/tolerances", `{"shrinkage_cm":0.2}`).status() == 200

    plot = cal.get("/plots/P1")
    expect plot.json_at("tolerances.shrinkage_cm") == "0.2"
    expect plot.json_at("tolerances.position_m") == "0.80"
    expect cal.get("/plots/P3").status() == 404

    next = cal.get("/plots?limit=1").text_at("next")
    expect cal.get("/plots?from={next}").text_at("plots.0.code") == "P2"
  })
}

test "only an admin adds, promotes or disables someone" with scenarios {
  with_server(() => {
    (root, fay, cal) = (log_in("root"), hire("fay", "forester"), hire("cal", "crew"))
    promotion = `{"role":"forester","disabled":false}`
    expect fay.post("/members", `{"name":"x","password":"x password","role":"crew"}`).status()
      == 403
    expect fay.put("/members/cal", promotion).status() == 403
    expect root.put("/members/cal", `{"role":"admin","disabled":false}`).status() == 400
    expect root.put("/members/root", `{"role":"crew","disabled":true}`).status() == 403

    expect root.put("/members/cal", promotion).status() == 200
    expect cal.post("/plots", `{"code":"P1"}`).status() == 201
    expect root.put("/members/cal", `{"role":"crew","disabled":true}`).status() == 200
    expect cal.get("/plots").status() == 401
    expect root.get("/members").contains(`{"name":"cal","role":"crew","disabled":true}`)
  })
}

test "a new password ends the old session" with scenarios {
  with_server(() => {
    cal = hire("cal", "crew")
    changed = cal.put("/me/password", `{"old_password":"cal password","password":"tall pines 9"}`)
    expect cal.get("/plots").status() == 401
    expect as_user("cal").with_login(changed).get("/plots").status() == 200
  })
}

// Returns a forester and a crew, who have the plot P1.
fn set_up_plot() -> (TestClient, TestClient) {
  (fay, cal) = (hire("fay", "forester"), hire("cal", "crew"))
  expect fay.post("/plots", `{"code":"P1"}`).status() == 201
  (fay, cal)
}

// Takes a tag, a species, a diameter, a distance and a bearing, as in "17 pine 20 5 90". A lost tag
// is "-".
fn tree_json(row: Str) -> Text {
  [tag, species, diameter, distance, bearing] =
    row.words().list() else panic("a row has five words")
  tag_json = if tag == "-" { "null" } else { json.quote(tag) }
  "\{\"tag\":{tag_json},\"species\":\"{species}\",\"diameter_cm\":{diameter},"
    + "\"distance_m\":{distance},\"bearing_deg\":{bearing}}"
}

fn upload(client: TestClient, date: Str, rows: [Str]) -> Reply {
  client.post(
    "/plots/P1/survey",
    "\{\"date\":\"{date}\",\"trees\":[{rows.map(tree_json).join(",")}]}",
  )
}

test "a first survey's trees are all new, and only a repeated tag is in doubt" with scenarios {
  with_server(() => {
    (fay, cal) = set_up_plot()
    expect fay.get("/plots/P1/survey").status() == 404
    expect upload(cal, "2020-06-01", ["a1 Pine 20 5 0", "- pine 90 5 90", "A1 fir 30 8 200"])
        .status()
      == 201

    review = fay.get("/plots/P1/survey")
    expect review.text_at("uploaded_by") == "cal"
    expect review.json_at("to_review") == "[1,3]" and review.json_at("can_commit") == "false"
    expect review.json_at("lines.0.doubts") == `["duplicate_tag"]`
    expect review.text_at("lines.0.measured.species") == "pine"
    expect review.text_at("lines.1.verdict") == "new_tree"
  })
}

test "an impossible measurement or date is refused" with scenarios {
  with_server(() => {
    (_, cal) = set_up_plot()
    for row in [
      "1 pine 0 5 0",
      "1 pine 20 -1 0",
      "1 pine 20 5 361",
      "1 \u{a0} 20 5 0",
      "1 pine 1e30 5 0",
    ] {
      expect upload(cal, "2020-06-01", ["2 pine 20 5 90", row])
        .text_at("field")
        .starts_with("trees[1].")
    }

    expect upload(cal, "2020-06-01", List.filled(2_001, "1 pine 20 5 0")).status() == 400
    expect upload(cal, "2027-03-02", []).text_at("error") == "bad_date"
    expect upload(cal, "2027-03-01", []).status() == 201
  })
}

test "of two crews who upload at once, one opens the survey" with scenarios {
  with_server(() => {
    (fay, cal) = set_up_plot()
    replies = simulate(only: [], () => tasks.map_index(2, i => upload(cal, "2020-06-01", [
      "{i} pine 20 5 0",
    ])))
    winner = replies.find_where(reply => reply.status() == 201) else panic("neither was saved")
    expect replies[1 - winner].status() == 409
    expect fay.get("/plots/P1/survey").text_at("lines.0.measured.tag") == "{winner}"
  })
}

test "a repeated upload gets its first response" with scenarios {
  with_server(() => {
    cal = set_up_plot().1.with_header("idempotency-key", "k")
    first = upload(cal, "2020-06-01", ["1 pine 20 5 0"])
    again = upload(cal, "2020-06-01", ["1 pine 20 5 0"])
    expect again.status() == 201 and again.body == first.body
  })
}
