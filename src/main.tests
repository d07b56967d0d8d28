// These tests run the real server on a simulated network, disk and clock.
import server/scenarios { TestClient, anonymous, as_user, kill, start }

fn with_server(scene: fn()) {
  scenarios.run(main, settings: ["ADMIN_NAME=root", "ADMIN_PASSWORD=root password"], scene)
}

fn log_in(name: Str) -> TestClient {
  as_user(name)
    .with_login(anonymous().post("/login", "name={name}&password={name}+password", :form))
}

test "a plot's code is taken once, even after a crash" with scenarios {
  with_server(() => {
    root = log_in("root")
    expect anonymous().post("/plots", `{"code":"P1"}`).status() == 401
    expect root.post("/plots", `{"code":"a/b"}`).status() == 400
    expect root.post("/plots", `{"code":"P1"}`).json_at("tolerances.shrinkage_cm") == "0.5"

    kill()
    start([])
    expect root.post("/plots", `{"code":"P1"}`).status() == 409
  })
}
