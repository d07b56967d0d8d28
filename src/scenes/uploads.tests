// What an upload may hold, and what happens when it's sent twice.
import tasks
import server/scenarios
import ../main { with_server }
import ./api { correct, first_survey, revision, set_up_plot, set_up_surveyed_plot, upload }

test "a first survey's trees are all new, and only a repeated tag is in doubt" with scenarios {
  with_server(() => {
    (fay, cal) = set_up_plot()
    expect fay.get("/plots/P1/survey").status() == 404
    expect upload(cal, "2020-06-01", ["a1 Pine 20 5 0", "- pine 90 5 90", "A1 fir 30 8 200"])
        .status()
      == 201

    review = fay.get("/plots/P1/survey")
    expect review.text_at("uploaded_by") == "cal"
    expect review.json_at("to_review") == "[1,3]" and review.json_at("can_commit") == "false"
    expect review.json_at("lines.0.doubts") == `["duplicate_tag"]`
    expect review.text_at("lines.0.measured.species") == "pine"
    expect review.text_at("lines.1.verdict") == "new_tree"
  })
}

test "the space around a tag doesn't count, but a leading zero does" with scenarios {
  with_server(() => {
    (_, cal) = set_up_surveyed_plot(["17 pine 20 4 10"])
    spaced = upload(cal, "2024-06-01", ["_17_ pine 24 9 200"])
    expect spaced.int_at("lines.0.earlier.tree") == 1
    expect spaced.json_at("lines.0.doubts") == `["moved"]`

    padded = correct(cal, "2024-06-01", ["017 pine 24 9 200"])
    expect padded.text_at("lines.0.verdict") == "new_tree"
    expect padded.json_at("lines.0.doubts") == "[]"
  })
}

test "an impossible measurement or date is refused" with scenarios {
  with_server(() => {
    (_, cal) = set_up_plot()
    for row in [
      "1 pine 0 5 0",
      "1 pine 20 -1 0",
      "1 pine 20 5 361",
      "1 \u{a0} 20 5 0",
      "1 pine 1e30 5 0",
    ] {
      expect upload(cal, "2020-06-01", ["2 pine 20 5 90", row])
        .text_at("field")
        .starts_with("trees[1].")
    }

    expect upload(cal, "2020-06-01", List.filled(2_001, "1 pine 20 5 0")).status() == 400
    expect upload(cal, "2027-03-02", []).text_at("error") == "bad_date"
    expect upload(cal, "2027-03-01", []).status() == 201
  })
}

test "a survey has to be later than the last one" with scenarios {
  with_server(() => {
    (_, cal) = set_up_surveyed_plot()
    expect upload(cal, each("2020-06-01", "2019-01-01"), first_survey).text_at("error")
      == "bad_date"
  })
}

test "an upload or a correction that's dated before 1800 is refused, and changes nothing"
    with scenarios {
  with_server(() => {
    (_, cal) = set_up_plot()
    date = each("0024-06-01", "1799-12-31")
    refused = upload(cal, date, first_survey)
    expect refused.status() == 400 and refused.text_at("error") == "bad_date"
    expect revision(cal) == 1

    expect upload(cal, "1800-01-01", first_survey).status() == 201
    corrected = correct(cal, date, first_survey)
    expect corrected.status() == 400 and corrected.text_at("error") == "bad_date"
    expect revision(cal) == 2
  })
}

test "of two crews who upload at once, one opens the survey" with scenarios {
  with_server(() => {
    (fay, cal) = set_up_plot()
    replies = simulate(only: [], () => tasks.map_index(2, i => upload(cal, "2020-06-01", [
      "{i} pine 20 5 0",
    ])))
    winner = replies.find_where(reply => reply.status() == 201) else panic("neither was saved")
    expect replies[1 - winner].status() == 409
    expect fay.get("/plots/P1/survey").text_at("lines.0.measured.tag") == "{winner}"
  })
}

test "a repeated upload gets its first response" with scenarios {
  with_server(() => {
    cal = set_up_plot().1.with_header("idempotency-key", "k")
    first = upload(cal, "2020-06-01", ["1 pine 20 5 0"])
    again = upload(cal, "2020-06-01", ["1 pine 20 5 0"])
    expect again.status() == 201 and again.body == first.body
  })
}
