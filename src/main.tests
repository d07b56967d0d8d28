// These tests run the real server on a simulated network, disk and clock.
import json
import server/scenarios { TestClient, anonymous, as_user, kill, start }

fn with_server(scene: fn()) {
  scenarios.run(main, settings: ["ADMIN_NAME=root", "ADMIN_PASSWORD=root password"], scene)
}

fn log_in(name: Str) -> TestClient {
  as_user(name)
    .with_login(anonymous().post("/login", "name={name}&password={name}+password", :form))
}

// Has the admin add someone, and returns them signed in.
fn hire(name: Str, role: Str) -> TestClient {
  person = json.object().put("name", name).put("password", "{name} password").put("role", role)
  expect log_in("root").post("/members", person.finish()).status() == 201
  log_in(name)
}

test "a plot's code is taken once, even after a crash" with scenarios {
  with_server(() => {
    root = log_in("root")
    expect anonymous().post("/plots", `{"code":"P1"}`).status() == 401
    expect root.post("/plots", `{"code":"a/b"}`).status() == 400
    expect root.post("/plots", `{"code":"P1"}`).json_at("tolerances.shrinkage_cm") == "0.5"

    kill()
    start([])
    expect root.post("/plots", `{"code":"P1"}`).status() == 409
  })
}

test "a forester sets a plot's tolerances, and a crew only reads them" with scenarios {
  with_server(() => {
    (fay, cal) = (hire("fay", "forester"), hire("cal", "crew"))
    expect cal.post("/plots", `{"code":"P1"}`).status() == 403
    expect fay.post("/plots", `{"code":"P1","tolerances":{"position_m":0.8}}`).status() == 201
    expect fay.post("/plots", `{"code":"P2"}`).status() == 201
    expect cal.patch("/plots/P1/tolerances", `{"shrinkage_cm":9}`).status() == 403
    expect fay.patch("/plots/P1/tolerances", `{"shrinkage_cm":-1}`).status() == 400
    expect fay.patch("/plots/P1/tolerances", `{"shrinkage_cm":0.2}`).status() == 200

    plot = cal.get("/plots/P1")
    expect plot.json_at("tolerances.shrinkage_cm") == "0.2"
    expect plot.json_at("tolerances.position_m") == "0.80"
    expect cal.get("/plots/P3").status() == 404

    next = cal.get("/plots?limit=1").text_at("next")
    expect cal.get("/plots?from={next}").text_at("plots.0.code") == "P2"
  })
}

test "only an admin adds, promotes or disables someone" with scenarios {
  with_server(() => {
    (root, fay, cal) = (log_in("root"), hire("fay", "forester"), hire("cal", "crew"))
    promotion = `{"role":"forester","disabled":false}`
    expect fay.post("/members", `{"name":"x","password":"x password","role":"crew"}`).status()
      == 403
    expect fay.put("/members/cal", promotion).status() == 403
    expect root.put("/members/cal", `{"role":"admin","disabled":false}`).status() == 400
    expect root.put("/members/root", `{"role":"crew","disabled":true}`).status() == 403

    expect root.put("/members/cal", promotion).status() == 200
    expect cal.post("/plots", `{"code":"P1"}`).status() == 201
    expect root.put("/members/cal", `{"role":"crew","disabled":true}`).status() == 200
    expect cal.get("/plots").status() == 401
    expect root.get("/members").contains(`{"name":"cal","role":"crew","disabled":true}`)
  })
}

test "a new password ends the old session" with scenarios {
  with_server(() => {
    cal = hire("cal", "crew")
    changed = cal.put("/me/password", `{"old_password":"cal password","password":"tall pines 9"}`)
    expect cal.get("/plots").status() == 401
    expect as_user("cal").with_login(changed).get("/plots").status() == 200
  })
}
