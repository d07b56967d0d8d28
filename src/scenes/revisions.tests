// Requests that come with an old revision, or at the same time as another.
import json
import tasks
import server/scenarios
import ../main { with_server }
import ./api {
  commit, commit_at, confirm, correct, correct_at, decide_at, discard_at, first_survey, log_in,
  revision, set_rotation_at, set_up_plot, set_up_surveyed_plot, take_back_fate, upload,
}

test "a verdict on a measurement that has since been corrected is refused" with scenarios {
  with_server(() => {
    (fay, cal) = set_up_surveyed_plot()
    seen = upload(cal, "2024-06-01", ["1 pine 19 4 10"]).int_at("revision")
    _ = correct(cal, "2024-06-01", ["1 fir 11 4 10"])
    expect decide_at(fay, seen, `{"line":1,"verdict":"accept"}`).text_at("error") == "stale"
  })
}

test "each route that takes a revision refuses any but the latest, and changes nothing"
    with scenarios {
  with_server(() => {
    (fay, cal) = set_up_surveyed_plot()
    before = upload(cal, "2024-06-01", ["1 pine 22 4 10"])
    seen = before.int_at("revision") + each(-1, 1)
    for reply in [
      correct_at(fay, seen, "2024-06-01", []),
      discard_at(fay, seen),
      set_rotation_at(fay, seen, 15),
      decide_at(fay, seen, `{"line":1,"verdict":"ignored"}`),
      decide_at(fay, seen, `{"line":2,"verdict":"ignored"}`),
      commit_at(fay, seen),
    ] {
      expect reply.status() == 409 and reply.text_at("error") == "stale"
    }

    expect fay.post("/plots/P1/reports", each("\{}", `{"revision":"4"}`)).status() == 400
    expect fay.delete("/plots/P1/survey").status() == 400
    expect fay.get("/plots/P1/survey").body == before.body
  })
}

test "a discard of a survey that has since been committed is stale" with scenarios {
  with_server(() => {
    (fay, cal) = set_up_surveyed_plot()
    expect discard_at(cal, revision(fay) - 1).text_at("error") == "stale"
    expect discard_at(cal, revision(fay)).status() == 404
  })
}

test "when two foresters commit at once, there's one report" with scenarios {
  with_server(() => {
    (fay, cal) = set_up_plot()
    seen = upload(cal, "2020-06-01", first_survey).int_at("revision")
    statuses = simulate(only: [], () => tasks.map_index(2, _ => commit_at(fay, seen).status()))
    expect statuses.sorted() == [201, 409]
    expect fay.get("/plots/P1/reports").int_at("reports.size") == 1
  })
}

test "of two foresters who give away one tree at once, one is told that the plot changed"
    with scenarios {
  with_server(() => {
    (fay, cal) = set_up_surveyed_plot()
    seen = upload(cal, "2024-06-01", ["- pine 22 9 20", "- pine 23 9 60"]).int_at("revision")
    statuses = simulate(only: [], () => tasks.map_index(2, i => {
      decide_at(
        fay,
        seen,
        json.object().put("line", i + 1).put("verdict", "same_tree").put("tree", 1).finish(),
      ).status()
    }))

    expect statuses.sorted() == [200, 409]
    expect commit(fay).int_at("summary.survivors") == 1
  })
}

// While tree 1 is said to be dead, a fir in its place needs no review.
test "an upload isn't saved if a fate was taken back while it was being matched" with scenarios {
  with_server(() => {
    (fay, cal) = set_up_surveyed_plot()
    _ = confirm(cal, 1, "dead")
    replies = simulate(only: [], () => tasks.map_index(2, i => {
      if i == 0 { upload(cal, "2024-06-01", ["- fir 22 4 10"]) } else { take_back_fate(fay, 1) }
    }))

    expect replies[1].status() == 200
    if replies[0].status() == 201 {
      expect fay.get("/plots/P1/survey").json_at("to_review") == "[1]"
    } else {
      expect replies[0].text_at("error") == "stale" and fay.get("/plots/P1/survey").status() == 404
    }
  })
}

test "of a commit and a correction at once, one is told that the plot changed" with scenarios {
  with_server(() => {
    (fay, cal) = set_up_surveyed_plot()
    seen = upload(cal, "2024-06-01", ["1 pine 22 4 10"]).int_at("revision")
    replies = simulate(only: [], () => tasks.map_index(2, i => {
      if i == 0 { commit_at(fay, seen) } else { correct_at(cal, seen, "2024-06-01", []) }
    }))

    if replies[0].status() == 201 {
      expect replies[0].int_at("summary.survivors") == 1
      expect fay.get("/plots/P1/survey").status() == 404 and replies[1].text_at("error") == "stale"
    } else {
      expect replies[0].text_at("error") == "stale" and replies[1].status() == 200
      expect fay.get("/plots/P1/reports").int_at("reports.size") == 1
    }
  })
}

test "a forester who is made crew as they commit either commits first or is refused"
    with scenarios {
  with_server(() => {
    ((fay, cal), root) = (set_up_plot(), log_in("root"))
    seen = upload(cal, "2020-06-01", first_survey).int_at("revision")
    statuses = simulate(only: [], () => tasks.map_index(2, i => {
      if i == 0 {
        commit_at(fay, seen).status()
      } else {
        root.put("/members/fay", `{"role":"crew","disabled":false}`).status()
      }
    }))

    is_saved = cal.get("/plots/P1/reports/1").status() == 200
    expect statuses == [if is_saved { 201 } else { 403 }, 200]
  })
}
