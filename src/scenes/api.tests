// The requests that scenes send, and the plots that many of them start from. A request goes to the
// plot P1 unless it names another. One whose name ends in `_at` sends the revision that it's given,
// and the others send the plot's latest.
import json
import server/scenarios { Reply, TestClient, anonymous, as_user }
import ../tolerances { Meters }

pub fn log_in(name: Str) -> TestClient {
  as_user(name)
    .with_login(anonymous().post("/login", "name={name}&password={name}+password", :form))
}

// Has the admin add someone, and returns them signed in.
pub fn hire(name: Str, role: Str) -> TestClient {
  person = json.object().put("name", name).put("password", "{name} password").put("role", role)
  expect log_in("root").post("/members", person.finish()).status() == 201
  log_in(name)
}

pub fn add_plot(forester: TestClient, code: Str, radius_m: Meters? = none, stand: Text? = none) {
  plot = json.object().put("code", code).put("radius_m", radius_m).put("stand", stand)
  expect forester.post("/plots", plot.finish()).status() == 201
}

pub fn set_radius(forester: TestClient, radius_m: Meters?) {
  patch = json.object().put("radius_m", radius_m)
  expect forester.patch("/plots/P1", patch.finish()).status() == 200
}

pub fn revision(client: TestClient, plot: Str = "P1") -> Int {
  client.get("/plots/{plot}").int_at("revision")
}

// A row is a tag, a species, a diameter, a distance and a bearing, as in "17 pine 20 5 90". A lost
// tag is "-", and "_" stands for a space. The numbers are sent as they're written, good or bad.
fn tree_json(row: Str) -> Text {
  [tag, species, diameter, distance, bearing] =
    row.words().map(word => word.replace("_", " ")) else panic("a row has five words")
  json.object()
    .opt_text("tag", if tag == "-" { none } else { tag })
    .put("species", species)
    .raw("diameter_cm", diameter)
    .raw("distance_m", distance)
    .raw("bearing_deg", bearing)
    .finish()
}

fn survey_json(date: Str, rows: [Str]) -> json.Writer {
  json.object().put("date", date).raw_list("trees", rows.map(tree_json))
}

pub fn upload(client: TestClient, date: Str, rows: [Str], plot: Str = "P1") -> Reply {
  client.post("/plots/{plot}/survey", survey_json(date, rows).finish())
}

pub fn correct_at(
  client: TestClient,
  seen: Int,
  date: Str,
  rows: [Str],
  plot: Str = "P1",
) -> Reply {
  client.put("/plots/{plot}/survey", survey_json(date, rows).put("revision", seen).finish())
}

pub fn correct(client: TestClient, date: Str, rows: [Str]) -> Reply {
  correct_at(client, revision(client), date, rows)
}

pub fn discard_at(client: TestClient, seen: Int, plot: Str = "P1") -> Reply {
  client.delete("/plots/{plot}/survey?revision={seen}")
}

pub fn set_rotation_at(client: TestClient, seen: Int, degrees: Int, plot: Str = "P1") -> Reply {
  body = json.object().put("revision", seen).put("degrees", degrees)
  client.put("/plots/{plot}/survey/rotation", body.finish())
}

pub fn set_rotation(client: TestClient, degrees: Int) -> Reply {
  set_rotation_at(client, revision(client), degrees)
}

// `decisions` is the items of a JSON list.
pub fn decide_at(client: TestClient, seen: Int, decisions: Str, plot: Str = "P1") -> Reply {
  body = json.object().put("revision", seen).raw("decisions", "[{decisions}]")
  client.post("/plots/{plot}/survey/decisions", body.finish())
}

pub fn decide(client: TestClient, decisions: Str, plot: Str = "P1") -> Reply {
  decide_at(client, revision(client, plot), decisions, plot)
}

pub fn commit_at(client: TestClient, seen: Int, plot: Str = "P1") -> Reply {
  client.post("/plots/{plot}/reports", json.object().put("revision", seen).finish())
}

pub fn commit(client: TestClient, plot: Str = "P1") -> Reply {
  commit_at(client, revision(client, plot), plot)
}

pub fn confirm(client: TestClient, tree: Int, fate: Str, plot: Str = "P1") -> Reply {
  client.put("/plots/{plot}/trees/{tree}/fate", json.object().put("fate", fate).finish())
}

pub fn take_back_fate(client: TestClient, tree: Int, plot: Str = "P1") -> Reply {
  client.delete("/plots/{plot}/trees/{tree}/fate")
}

pub fn tree_statuses(client: TestClient) -> List<Text> {
  register = client.get("/plots/P1/trees")
  List.filled_by(register.int_at("trees.size"), index => register.text_at("trees.{index}.status"))
}

// Returns a forester and a crew, who have the plot P1.
pub fn set_up_plot() -> (TestClient, TestClient) {
  (fay, cal) = (hire("fay", "forester"), hire("cal", "crew"))
  add_plot(fay, "P1")
  (fay, cal)
}

pub const first_survey = [
  "1 pine 20 4 10", "2 pine 25 7 120", "3 pine 30 10 200", "4 pine 15 6 290",
]

// These are what a later crew may find on that plot.
pub const three_found = ["1 pine 26 4 10", "2 pine 31 7 120", "3 pine 36 10 200"]
pub const turned_survey = ["1 pine 22 4 25", "- pine 27 7 135", "3 pine 33 10 215", "5 pine 11 8 5"]
pub const sapling = "- pine 11 8 60"

// Returns a forester and a crew, whose plot has had its first survey.
pub fn set_up_surveyed_plot(rows: [Str] = first_survey) -> (TestClient, TestClient) {
  (fay, cal) = set_up_plot()
  expect upload(cal, "2020-06-01", rows).status() == 201
  expect commit(fay).int_at("summary.baseline") == rows.size
  (fay, cal)
}
