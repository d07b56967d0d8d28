// What survives a crash or a failing disk.
import server/scenarios
import ../main { with_server }
import ./api {
  commit_at, confirm, decide_at, first_survey, set_up_plot, set_up_surveyed_plot, tree_statuses,
  upload,
}

// This runs many times, each with a different fault: a crash, a power loss, a full disk or a failed
// sync, at each write and sync in turn.
test "whatever fails, a report and its register are saved together, and a retry doesn't commit twice"
    with scenarios {
  with_server(() => {
    (fay, cal) = set_up_surveyed_plot()
    seen = upload(cal, "2024-06-01", ["1 pine 22 4 10", "5 pine 11 2 60"]).int_at("revision")
    committer = fay.with_header("idempotency-key", "k")
    reply = simulate(() => commit_at(committer, seen))

    is_saved = cal.get("/plots/P1/reports/2").status() == 200
    if reply.end is :status(201) { expect is_saved }
    expect tree_statuses(cal).size == if is_saved { 5 } else { 4 }
    expect cal.get("/plots/P1/survey").status() == if is_saved { 404 } else { 200 }

    expect commit_at(committer, seen).int_at("number") == 2
    expect cal.get("/plots/P1/reports").int_at("reports.size") == 2
  })
}

test "whatever fails, an acknowledged upload is kept" with scenarios {
  with_server(() => {
    (fay, cal) = set_up_plot()
    crew = cal.with_header("idempotency-key", "k")
    reply = simulate(() => upload(crew, "2020-06-01", first_survey))
    if reply.end is :status(201) { expect fay.get("/plots/P1/survey").body == reply.body }
    expect upload(crew, "2020-06-01", first_survey).int_at("revision") == 2
  })
}

test "whatever fails, an acknowledged decision or fate is kept" with scenarios {
  with_server(() => {
    (fay, cal) = set_up_surveyed_plot()
    seen = upload(cal, "2024-06-01", ["1 fir 22 4 10"]).int_at("revision")
    (decided, confirmed) = simulate(() => {
      (decide_at(fay, seen, `{"line":1,"verdict":"accept"}`), confirm(cal, 2, "dead"))
    })

    if decided.end is :status(200) {
      expect fay.get("/plots/P1/survey").text_at("lines.0.decided_by") == "fay"
    }

    if confirmed.end is :status(200) { expect tree_statuses(cal)[1] == "dead" }
  })
}
