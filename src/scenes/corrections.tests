// Correcting or discarding an open survey, and which decisions outlast that.
import server/scenarios
import ../main { with_server }
import ./api {
  commit, correct, decide, discard_at, first_survey, hire, revision, sapling, set_rotation,
  set_up_plot, set_up_surveyed_plot, turned_survey, upload,
}

test "a correction keeps the verdicts on just the measurements that are the same" with scenarios {
  with_server(() => {
    (fay, cal) = set_up_surveyed_plot()
    _ = upload(cal, "2024-06-01", ["1 pine 220 4 10", "2 fir 27 7 120", "3 pine 28 10 200"])
    _ = decide(fay, `{"line":2,"verdict":"accept"},{"line":3,"verdict":"accept"}`)

    rows = ["3 pine 18 10 200", "1 pine 22 4 10", "2 fir 27 7 120", "2 fir 27 7 120"]
    review = correct(cal, "2024-06-01", rows)
    expect review.json_at("to_review") == "[1,4]" and review.text_at("lines.2.decided_by") == "fay"
    expect correct(cal, "2023-06-01", rows).json_at("to_review") == "[1,3,4]"
  })
}

test "a tree that was measured twice is still found after the crew deletes one of its lines"
    with scenarios {
  with_server(() => {
    (fay, cal) = set_up_surveyed_plot()
    second = each("1 pine 22 4 10", "- pine 22.1 4.05 10")
    _ = upload(cal, "2024-06-01", ["1 pine 22 4 10", second])
    _ = decide(fay, `{"line":2,"verdict":"ignored"}`)
    expect correct(cal, "2024-06-01", [second]).text_at("lines.0.verdict") == "same_tree"
    _ = decide(fay, `{"line":1,"verdict":"accept"}`)
    expect commit(fay).int_at("survivors.0.tree") == 1
  })
}

test "an ignored line comes back in doubt when the line that it repeated goes, and a turn keeps that"
    with scenarios {
  with_server(() => {
    (fay, cal) = set_up_surveyed_plot()
    second = "- pine 22.1 4.05 10"
    _ = upload(cal, "2024-06-01", ["1 pine 22 4 10", second])
    _ = decide(fay, `{"line":2,"verdict":"ignored"}`)
    for review in [correct(cal, "2024-06-01", [second]), set_rotation(fay, 1)] {
      expect review.int_at("lines.0.earlier.tree") == 1
      expect review.json_at("lines.0.doubts") == `["was_ignored"]`
    }
  })
}

test "an ignored line stays so if it's sent again, but a new date makes it new with no doubt"
    with scenarios {
  with_server(() => {
    (fay, cal) = set_up_surveyed_plot()
    rows = ["1 pine 22 4 10", sapling]
    _ = upload(cal, "2024-06-01", rows)
    _ = decide(fay, `{"line":2,"verdict":"ignored"}`)
    expect correct(cal, "2024-06-01", rows).text_at("lines.1.verdict") == "ignored"

    review = correct(cal, "2024-06-02", rows)
    expect review.text_at("lines.1.verdict") == "new_tree"
    expect review.json_at("lines.1.doubts") == "[]" and not review.contains("decided_by")
    expect review.json_at("can_commit") == "true"
  })
}

test "a correction can't hide a repeat by putting it before a line that's decided" with scenarios {
  with_server(() => {
    (fay, cal) = set_up_plot()
    _ = upload(cal, "2020-06-01", ["8 pine 11 8 60"])
    _ = decide(fay, `{"line":1,"verdict":"accept"}`)
    rows = [sapling, "8 pine 11 8 60"]
    expect correct(cal, "2020-06-01", rows).json_at("to_review") == "[2]"

    // This time the forester has seen both.
    _ = decide(fay, `{"line":2,"verdict":"accept"}`)
    expect correct(cal, "2020-06-01", rows).json_at("can_commit") == "true"
  })
}

test "sending the same lines again leaves each verdict on its own line" with scenarios {
  with_server(() => {
    (fay, cal) = set_up_plot()
    rows = ["8 pine 11 8 60", sapling, "8 pine 11 8 60"]
    _ = upload(cal, "2020-06-01", rows)
    _ = decide(fay, `{"line":1,"verdict":"ignored"},{"line":3,"verdict":"accept"}`)
    review = correct(cal, "2020-06-01", rows)
    expect review.json_at("to_review") == "[]" and review.text_at("lines.0.verdict") == "ignored"
  })
}

test "a forester's rotation outlasts a small correction, but not corrected bearings"
    with scenarios {
  with_server(() => {
    (fay, cal) = set_up_surveyed_plot()
    _ = upload(cal, "2024-06-01", turned_survey)
    _ = set_rotation(fay, 14)
    added = correct(cal, "2024-06-01", turned_survey[..] + ["4 pine 17 6 305"])
    expect added.json_at("rotation")
      == `{"degrees":14.0,"needs_review":false,"alternatives":[],"decided_by":"fay"}`
    expect correct(cal, "2024-06-01", first_survey).json_at("rotation")
      == `{"degrees":0.0,"needs_review":false,"alternatives":[]}`
  })
}

test "only a forester or its crew corrects or discards a survey, which leaves the register alone"
    with scenarios {
  with_server(() => {
    ((fay, cal), dee) = (set_up_surveyed_plot(), hire("dee", "crew"))
    register = cal.get("/plots/P1/trees").body
    seen = upload(cal, "2024-06-01", turned_survey).int_at("revision")
    expect upload(cal, "2025-06-01", []).text_at("error") == "survey_open"
    expect correct(dee, "2024-06-01", []).status() == 403
    expect discard_at(dee, seen).status() == 403
    expect discard_at(cal, seen - 1).status() == 409
    expect discard_at([fay, cal][each(0, 1)], seen).status() == 204
    expect cal.get("/plots/P1/survey").status() == 404
    expect cal.get("/plots/P1/trees").body == register
  })
}

test "a forester who corrects a survey becomes its uploader, so its crew can't change it"
    with scenarios {
  with_server(() => {
    (fay, cal) = set_up_surveyed_plot()
    _ = upload(cal, "2024-06-01", first_survey)
    expect correct(fay, "2024-06-01", first_survey).text_at("uploaded_by") == "fay"
    for reply in [correct(cal, "2024-06-01", first_survey), discard_at(cal, revision(cal))] {
      expect reply.status() == 403 and reply.text_at("error") == "not_yours"
    }
  })
}
