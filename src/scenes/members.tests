// Signing in, and who may add or change a member.
import server/scenarios { as_user }
import ../main { with_server }
import ./api { hire, log_in }

test "only an admin adds, promotes or disables someone" with scenarios {
  with_server(() => {
    (root, fay, cal) = (log_in("root"), hire("fay", "forester"), hire("cal", "crew"))
    promotion = `{"role":"forester","disabled":false}`
    expect fay.post("/members", `{"name":"x","password":"x password","role":"crew"}`).status()
      == 403
    expect fay.put("/members/cal", promotion).status() == 403
    expect root.put("/members/cal", `{"role":"admin","disabled":false}`).status() == 400
    expect root.put("/members/root", `{"role":"crew","disabled":true}`).status() == 403

    expect root.put("/members/cal", promotion).status() == 200
    expect cal.post("/plots", `{"code":"P1"}`).status() == 201
    expect root.put("/members/cal", `{"role":"crew","disabled":true}`).status() == 200
    expect cal.get("/plots").status() == 401
    expect root.get("/members").contains(`{"name":"cal","role":"crew","disabled":true}`)
  })
}

test "a new password ends the old session" with scenarios {
  with_server(() => {
    cal = hire("cal", "crew")
    changed = cal.put("/me/password", `{"old_password":"cal password","password":"tall pines 9"}`)
    expect cal.get("/plots").status() == 401
    expect as_user("cal").with_login(changed).get("/plots").status() == 200
  })
}
