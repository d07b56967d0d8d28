// Scenes run the real server on a simulated network, disk and clock. Those here try every route,
// and the others are in scenes/, with a file for each topic.
import json
import server/access_test { Customer }
import server/request_search
import server/scenarios
import ./scenes/api {
  commit_at, confirm, correct_at, decide_at, discard_at, first_survey, hire, log_in,
  set_rotation_at, take_back_fate, upload,
}

pub fn with_server(scene: fn()) {
  scenarios.run(main, settings: ["ADMIN_NAME=root", "ADMIN_PASSWORD=root password"], scene)
}

// Sends each route a request that works, for the next two tests to copy and vary. They call this
// for each of their customers, who here are teams in one company.
fn set_up_team(name: Str) -> Customer {
  (root, fay, cal) = (log_in("root"), hire("{name}-fay", "forester"), hire("{name}-cal", "crew"))
  plot = "/plots/{name}"
  _ = root.put("/members/{name}-cal", `{"role":"crew","disabled":false}`)
  new_password =
    json.object().put("old_password", "{name}-dee password").put("password", "tall pines 9")
  for reply in [
    hire("{name}-dee", "crew").put("/me/password", new_password.finish()),
    fay.post("/plots", json.object().put("code", name).finish()),
    upload(cal, "2020-06-01", first_survey, name),
    commit_at(fay, 2, name),
    confirm(cal, 1, "dead", name),
    take_back_fate(cal, 1, name),
    upload(cal, "2024-06-01", [], name),
    discard_at(cal, 6, name),
    upload(cal, "2024-06-01", [], name),
    correct_at(cal, 8, "2024-06-01", first_survey, name),
    set_rotation_at(fay, 9, 1, name),
    decide_at(fay, 10, `{"line":1,"verdict":"same_tree","tree":2}`, name),
    fay.patch("{plot}/tolerances", `{"shrinkage_cm":1}`),
    fay.patch(plot, json.object().put("radius_m", 8).put("stand", name).finish()),
    cal.get("{plot}/reports/1/growth"),
    cal.get("{plot}/reports/1/growth?at_least_cm=25"),
    cal.get("/stands/{name}/growth?as_of=2024-06-01"),
    cal.get("/stands/{name}/growth?at_least_cm=25"),
  ] {
    expect reply.status() < 300
  }

  Customer {
    people: [root, fay, cal],
    refused: [
      (fay, "/members/*"),
      (cal, "/members/*"),
      (cal, "POST /plots"),
      (cal, "PATCH /plots/:code"),
      (cal, "POST /plots/:code/reports"),
      (cal, "/plots/:code/tolerances"),
      (cal, "/plots/:code/survey/decisions"),
      (cal, "/plots/:code/survey/rotation"),
    ],
  }
}

// Everyone in the company shares its plots, so this tests just the roles, and that a guest gets
// nothing.
test "each route refuses the roles that may not use it" with scenarios {
  set_time_limit(5m)
  access_test.run(with_server, set_up_team, [:shared("/*")])
}

test "no sequence of requests breaks a rule, panics or gets a 500" (seed: request_search.Seed)
    with scenarios {
  set_time_limit(5m)
  request_search.run(with_server, seed, set_up_team)
}
