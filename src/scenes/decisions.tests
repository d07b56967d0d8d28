// A forester's verdicts.
import server/scenarios
import ../main { with_server }
import ./api { commit, decide, set_up_surveyed_plot, upload }

test "a forester gives each kind of verdict, and the report follows them" with scenarios {
  with_server(() => {
    (fay, cal) = set_up_surveyed_plot()
    rows = [
      "1 fir 22 4 10", "- pine 11 7 120", "9 pine 50 3 60", "- pine 33 13 200", "4 pine 17 6 290",
      "4 pine 17 6.1 290",
    ]
    expect upload(cal, "2024-06-01", rows).json_at("to_review") == "[1,2,3,4,5,6]"
    expect decide(cal, `{"line":1,"verdict":"accept"}`).status() == 403
    expect decide(fay, `{"line":1,"verdict":"accept"},{"line":2,"verdict":"new_tree"}`)
        .json_at("to_review")
      == "[3,4,5,6]"
    expect commit(fay).status() == 409

    rest = `{"line":3,"verdict":"missed_before"},{"line":4,"verdict":"same_tree","tree":3},`
      + `{"line":5,"verdict":"accept"},{"line":6,"verdict":"ignored"}`
    expect decide(fay, rest).json_at("can_commit") == "true"

    report = commit(fay)
    expect report.json_at("survivors.0.doubts") == `["species_changed"]`
    expect report.text_at("survivors.0.decided_by") == "fay"
    expect report.int_at("survivors.1.tree") == 3 and report.int_at("survivors.2.tree") == 4
    expect report.int_at("new_growth.0.line") == 2 and report.int_at("new_growth.0.tree") == 5
    expect report.int_at("missed_before.0.line") == 3 and report.int_at("missed_before.0.tree") == 6
    expect report.int_at("ignored.0.line") == 6 and report.int_at("missing.0.tree") == 2
  })
}

test "a line whose tree is given to another goes back for review" with scenarios {
  with_server(() => {
    (fay, cal) = set_up_surveyed_plot()
    _ = upload(cal, "2024-06-01", ["1 pine 22 4 10", "- pine 23 9 60"])
    _ = decide(fay, `{"line":1,"verdict":"accept"}`)
    review = decide(fay, `{"line":2,"verdict":"same_tree","tree":1}`)
    expect review.json_at("to_review") == "[1]"
      and review.json_at("lines.0.doubts") == `["displaced"]`
    expect review.text_at("lines.0.verdict") == "new_tree"
  })
}

test "a line that loses its tree isn't proposed as new growth if it's too large to be new"
    with scenarios {
  with_server(() => {
    (fay, cal) = set_up_surveyed_plot()
    _ = upload(cal, "2024-06-01", ["- pine 35 10 200", "3 pine 34 12 200"])
    review = decide(fay, `{"line":2,"verdict":"same_tree","tree":3}`)
    expect review.json_at("lines.0.doubts") == `["displaced","too_large_to_be_new"]`

    _ = decide(fay, `{"line":1,"verdict":"accept"}`)
    report = commit(fay)
    expect report.int_at("summary.new_growth") == 0 and report.int_at("missed_before.0.line") == 1
  })
}

test "decisions that can't all hold change nothing" with scenarios {
  with_server(() => {
    (fay, cal) = set_up_surveyed_plot()
    before = upload(cal, "2024-06-01", ["1 pine 22 4 10", "- pine 23 9 60"])
    (second, status) = each(
      (`{"line":1,"verdict":"accept"}`, 400),
      (`{"line":2,"verdict":"ignored"}`, 400),
      (`{"line":3,"verdict":"accept"}`, 400),
      (`{"line":1,"verdict":"same_tree"}`, 400),
      (`{"line":1,"verdict":"new_tree","tree":2}`, 400),
      (`{"line":1,"verdict":"same_tree","tree":5}`, 409),
    )

    expect decide(fay, `{"line":2,"verdict":"same_tree","tree":1},` + second).status() == status
    expect fay.get("/plots/P1/survey").body == before.body
  })
}
