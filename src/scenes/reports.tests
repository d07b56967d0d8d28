// What a report lists, and what it leaves in the register.
import server/scenarios { kill, start }
import ../main { with_server }
import ./api { commit, decide, set_up_surveyed_plot, upload }

test "a report has survivors, new growth and missing trees" with scenarios {
  with_server(() => {
    (fay, cal) = set_up_surveyed_plot()
    review = upload(cal, "2024-06-01", [
      "5 pine 11 2 60", "- pine 29 7.1 121", "1 pine 28 4 10", "8 pine 36 10 200",
    ])
    expect review.json_at("to_review") == "[]" and review.int_at("not_found.0.tree") == 4
    expect commit(cal).status() == 403
    committed = commit(fay)
    expect committed.json_at("summary")
      == `{"number":2,"date":"2024-06-01","survivors":3,"deaths":0,"harvested":0,"missing":1,`
        + `"baseline":0,"new_growth":1,"missed_before":0,"ignored":0,"mean_growth_cm_per_year":1.50}`
    expect committed.int_at("survivors.0.tree") == 2 and committed.int_at("survivors.0.line") == 2
    expect committed.json_at("survivors.0.growth_cm") == "4.0"
    expect committed.int_at("new_growth.0.tree") == 5 and committed.int_at("missing.0.tree") == 4
    expect committed.text_at("committed_by") == "fay"

    kill()
    start([])
    expect cal.get("/plots/P1/reports/2").body == committed.body
    expect cal.get("/plots/P1/reports").int_at("reports.size") == 2
    expect cal.get("/plots/P1/reports/3").status() == 404
    expect commit(fay).status() == 404
  })
}

test "shrinkage, a new species and impossible growth each hold up the report" with scenarios {
  with_server(() => {
    (fay, cal) = set_up_surveyed_plot()
    tag = each("1", "-")
    (row, doubt) =
      each(("pine 19.4", "shrank"), ("fir 22", "species_changed"), ("pine 220", "grew_too_fast"))
    review = upload(cal, "2024-06-01", ["{tag} {row} 4 10"])
    expect review.json_at("lines.0.doubts") == "[\"{doubt}\"]"
    expect review.int_at("lines.0.candidates.0.tree") == 1
    expect commit(fay).text_at("error") == "needs_review"
  })
}

test "a missing tree that's found again has grown since it was last measured" with scenarios {
  with_server(() => {
    (fay, cal) = set_up_surveyed_plot()
    _ = upload(cal, "2023-06-01", [])
    expect commit(fay).int_at("missing.size") == 4
    _ = upload(cal, "2024-06-01", ["- pine 32 4 10"])
    report = commit(fay)
    expect report.json_at("survivors.0.was_missing") == "true"
    expect report.json_at("summary.mean_growth_cm_per_year") == "3.00"
    expect report.int_at("summary.missing") == 3
  })
}

test "a mean growth that's halfway between two hundredths is rounded as it always was"
    with scenarios {
  with_server(() => {
    (fay, cal) = set_up_surveyed_plot()
    _ = upload(cal, "2024-06-01", ["1 pine 23.3 4 10"])
    expect commit(fay).json_at("summary.mean_growth_cm_per_year") == "0.83"
  })
}

test "the register takes a new tag, but keeps one that was lost or read on two trees"
    with scenarios {
  with_server(() => {
    (fay, cal) = set_up_surveyed_plot()
    _ = upload(cal, "2024-06-01", [
      "- pine 22 4 10", "7 pine 27 7 120", "4 pine 33 10 200", "4 pine 17 6 290",
    ])
    _ = decide(fay, `{"line":3,"verdict":"accept"}`)
    expect commit(fay).int_at("summary.survivors") == 4

    register = cal.get("/plots/P1/trees")
    expect List.filled_by(4, index => register.text_at("trees.{index}.last.tag"))
      == ["1", "7", "3", "4"]
  })
}
