// The plots of the stand north, which the scenes about growth share, and how they read figures.
import json
import server/scenarios { Reply, TestClient }
import ./api { add_plot, commit, confirm, decide, hire, upload }

// Returns all the figures at this path that aren't 0, as in "start 7.5, end 7.5".
pub fn figures(reply: Reply, path: Str) -> Text {
  all = json.decode<Map<Text, F64>>(reply.json_at(path))
  all.filter_map((name, figure) => if figure == 0 { none } else { "{name} {figure}" }).join(", ")
}

pub fn species_in(reply: Reply) -> List<Text> {
  List.filled_by(reply.int_at("species.size"), index => reply.text_at("species.{index}.species"))
}

// Uploads and commits a survey that needs no review.
pub fn add_report(fay: TestClient, plot: Str, year: Int, rows: [Str]) {
  expect upload(fay, "{year}-06-01", rows, plot).status() == 201
  expect commit(fay, plot).status() == 201
}

// Gives plot A its first two reports, and opens a survey for its third.
pub fn set_up_plot_a(fay: TestClient) {
  add_plot(fay, "A", 10, "north")
  add_report(fay, "A", 2016, [
    "1 pine 20 4 10", "2 pine 30 7 120", "3 pine 40 10 200", "4 birch 10 6 290",
  ])

  second = ["1 pine 24 4 10", "2 pine 34 7 120", "5 pine 12 8 60"]
  expect upload(fay, "2020-06-01", second, "A").status() == 201
  expect confirm(fay, 3, "harvested", "A").status() == 200
  expect commit(fay, "A").status() == 201

  third = ["1 pine 28 4 10", "2 spruce 38 7 120", "4 birch 18 6 290", "6 pine 30 9 330"]
  expect confirm(fay, 5, "dead", "A").status() == 200
  expect upload(fay, "2024-06-01", third, "A").status() == 201
}

pub fn commit_third_report_of_a(fay: TestClient) {
  verdicts = `{"line":2,"verdict":"accept"},{"line":4,"verdict":"missed_before"}`
  expect decide(fay, verdicts, "A").status() == 200
  expect commit(fay, "A").status() == 201
}

// Gives plot B two reports, and no radius.
pub fn set_up_plot_b(fay: TestClient) {
  add_plot(fay, "B", stand: "north")
  add_report(fay, "B", 2016, ["1 pine 20 2 0"])
  add_report(fay, "B", 2018, ["1 pine 22 2 0"])
}

// Gives plot C one report, with a tree that's beyond its radius, and leaves its next survey open.
pub fn set_up_plot_c(fay: TestClient) {
  add_plot(fay, "C", 10, "north")
  first = ["1 pine 20 10 0", "2 pine 20 10.01 90", "3 pine 30 12 180"]
  verdicts = `{"line":2,"verdict":"accept"},{"line":3,"verdict":"ignored"}`
  expect upload(fay, "2016-06-01", first, "C").status() == 201
  expect decide(fay, verdicts, "C").status() == 200
  expect commit(fay, "C").status() == 201
  expect upload(fay, "2020-06-01", ["1 pine 24 10 0", "2 pine 24 10.01 90"], "C").status() == 201
}

// Returns a forester and a crew, whose stand north has the plots A to D. They aren't added in
// order.
pub fn set_up_north() -> (TestClient, TestClient) {
  (fay, cal) = (hire("fay", "forester"), hire("cal", "crew"))
  add_plot(fay, "D", stand: "north")
  set_up_plot_b(fay)
  expect fay.patch("/plots/B", `{"radius_m":5}`).status() == 200
  set_up_plot_a(fay)
  commit_third_report_of_a(fay)
  set_up_plot_c(fay)
  add_plot(fay, "E", 10, "north-2")
  (fay, cal)
}

pub const c_and_d = `[{"code":"C","reason":"not_remeasured"},{"code":"D","reason":"no_radius"}]`
