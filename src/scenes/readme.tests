// The example in README.md, with the revisions that it sends and the figures that it shows.
import server/scenarios
import ../main { with_server }
import ./api {
  add_plot, commit_at, confirm, decide_at, first_survey, log_in, set_rotation_at, upload,
}

test "README.md's plot, measured twice, has the summary and the growth that it shows"
    with scenarios {
  with_server(() => {
    root = log_in("root")
    add_plot(root, "P1", 10)
    _ = upload(root, "2020-06-01", first_survey)
    _ = commit_at(root, 2)
    review = upload(root, "2024-06-01", [
      "1 pine 26 4 25", "- pine 31 7.1 135", "3 pine 29 10 215", "5 pine 11 8 60",
    ])
    expect review.json_at("rotation") == `{"degrees":15.0,"needs_review":true,"alternatives":[]}`
    expect review.json_at("to_review") == "[3]" and review.json_at("lines.2.doubts") == `["shrank"]`
    expect review.int_at("not_found.0.tree") == 4

    _ = set_rotation_at(root, 4, 15)
    _ = decide_at(root, 5, `{"line":3,"verdict":"accept"}`)
    _ = confirm(root, 4, "harvested")
    expect commit_at(root, 7).json_at("summary")
      == `{"number":2,"date":"2024-06-01","survivors":3,"deaths":0,"harvested":1,"missing":0,`
        + `"baseline":0,"new_growth":1,"missed_before":0,"ignored":0,"mean_growth_cm_per_year":0.92}`

    growth = root.get("/plots/P1/reports/2/growth")
    expect growth.json_at("total.basal_area")
      == `{"start":5.375,"baseline":0.000,"new_growth":0.302,"missed_before":0.000,"growth":1.382,`
        + `"reclassified":0.000,"deaths":0.000,"harvested":0.562,"end":6.498,"missing":0.000}`
    expect growth.json_at("total.yearly.growth") == "0.346"
  })
}
