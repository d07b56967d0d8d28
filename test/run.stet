// Checks the built server for what a simulation can't show: real sockets and files, and the time
// that the largest plots take.
//
// This runs in an empty folder, with the program's path in PROGRAM and its address in URL.
import exec
import json { Json }
import random
import settings
import web

const most_measurements = 2_000

data Session is Json { token: Text }
data Plot is Json { revision: Int }
data Rotation { degrees: F64 }
data Review is Json { revision: Int, rotation: Rotation, to_review: List<Int> }
data Survivor { tree: Int, line: Int }
data Report is Json { survivors: List<Survivor> }

type Hundredths = Decimal(2)
type Tenths = Decimal(1)

data Tree {
  tag: Text?,
  species: Text,
  diameter_cm: Tenths,
  distance_m: Hundredths,
  bearing_deg: Tenths,
}

data Survey is Json { date: Text, trees: List<Tree> }
data Decision { line: Int, verdict: Text }
data Decisions is Json { revision: Int, decisions: List<Decision> }

// Starts the server, and waits until it says that it's ready.
fn start() -> exec.Child {
  program = settings.program("PROGRAM") else panic("PROGRAM isn't set")
  options = exec.Start {
    output: :pipe,
    error: :inherit,
    overrides: exec.any_environment(),
    settings: [
      exec.EnvVar { name: "ADMIN_NAME", value: "root" },
      exec.EnvVar { name: "ADMIN_PASSWORD", value: "a long password" },
    ],
  }

  :started(server) = exec.start(program, options) else panic("the server didn't start")
  if Exec.stream(server, :output)?.next() is none { panic("the server didn't start") }
  server
}

fn upload(api: web.Client, plot: Str, year: Int, trees: [Tree]) -> Review {
  began = Clock.monotonic()
  review = api.post_json<Review>("/plots/{plot}/survey", json.encode(Survey {
    date: "{year}-06-01",
    trees,
  }))

  Console.print("{plot}, {year}: matched in {Clock.monotonic() - began}")
  review
}

// Gives every line this verdict, accepts the rotation, and commits.
fn finish(api: web.Client, plot: Str, review: Review, verdict: Str) -> Report {
  decisions = List.filled_by(most_measurements, row => Decision { line: row + 1, verdict })
  decided = api.post_json<Plot>("/plots/{plot}/survey/decisions", json.encode(Decisions {
    revision: review.revision,
    decisions,
  }))

  rotation =
    json.object().put("revision", decided.revision).put("degrees", review.rotation.degrees).finish()
  turned = api.request("/plots/{plot}/survey/rotation", web.Request {
    method: "PUT",
    body: :json(rotation),
  })

  body = json.encode(turned.parse_json<Plot>())
  began = Clock.monotonic()
  report = api.post_json<Report>("/plots/{plot}/reports", body)
  Console.print("{plot}: committed in {Clock.monotonic() - began}")
  report
}

// The trees stand in a sunflower's spiral, about 2 m apart. All their tags are then lost, and the
// compass is turned by 17 degrees.
fn remeasure_a_large_plot(api: web.Client) {
  _ = api.post("/plots", :json(`{"code":"large"}`))
  var rng = random.new(1)
  planted = List.filled_by(most_measurements, index => Tree {
    tag: "{index}",
    species: "pine",
    diameter_cm: Tenths.units(rng.between(100, 300)),
    distance_m: Hundredths.units((index * 14_400).isqrt()),
    bearing_deg: Tenths.units(index * 1_375 % 3_599),
  })

  _ = finish(api, "large", upload(api, "large", 2016, planted), "accept")
  grown = planted.map(tree => Tree {
    ..tree,
    tag: none,
    diameter_cm: tree.diameter_cm + Tenths.units(rng.between(30, 70)),
    bearing_deg: Tenths.units((tree.bearing_deg.units + 170 + rng.between(-3, 3)) % 3_600),
  })

  began = Clock.monotonic()
  review = upload(api, "large", 2020, grown)
  if Clock.monotonic() - began > 2s { panic("the match took over two seconds") }
  if (review.rotation.degrees - 17).abs() > 0.5 { panic("the rotation wasn't found") }

  // Taking back a fate looks for angles again, and has only the second that a write gets.
  _ = api.request("/plots/large/survey?revision={review.revision}", web.Request {
    method: "DELETE",
  })

  fate: Url = "/plots/large/trees/1/fate"
  _ = api.request(fate, web.Request { method: "PUT", body: :json(`{"fate":"dead"}`) })
  _ = upload(api, "large", 2020, grown)
  _ = api.request(fate, web.Request { method: "DELETE" })

  reopened = api.get("/plots/large/survey").parse_json<Review>()
  survivors = finish(api, "large", reopened, "accept").survivors
  if survivors.count(it => it.tree == it.line) != most_measurements {
    panic("a tree is mismatched")
  }
}

// The worst case: every measurement fits every tree, with the longest names, until the plot is
// full.
fn fill_a_plot_at_one_spot(api: web.Client) {
  _ = api.post("/plots", :json(`{"code":"heap"}`))
  var rng = random.new(2)
  for year in 2016..2021 {
    heap = List.filled_by(most_measurements, index => Tree {
      tag: "{year}-{index}".pad_start(64, '0'),
      species: "p".repeat(100),
      diameter_cm: Tenths.units(200 + (year - 2016) * 20 + rng.below(15)),
      distance_m: Hundredths.units(500 + rng.below(20)),
      bearing_deg: Tenths.units(rng.below(20)),
    })

    _ = finish(api, "heap", upload(api, "heap", year, heap), "new_tree")
  }
}

// The heap's register has all the 10,000 trees that a plot can.
fn upload_to_a_full_plot(api: web.Client) {
  tree = Tree { tag: none, species: "pine", diameter_cm: 20, distance_m: 4, bearing_deg: 10 }
  if upload_reply(api, "heap", [tree]) != (409, "plot_full") { panic("a full plot took a tree") }
  if upload_reply(api, "heap", []) != (201, none) { panic("a survey with no trees was refused") }
}

// Returns the reply's status, and its error if it has one.
fn upload_reply(api: web.Client, plot: Str, trees: [Tree]) -> (Int, Text?) {
  body = json.encode(Survey { date: "2024-06-01", trees })
  :response(reply) = api.send("/plots/{plot}/survey", web.Request {
    method: "POST",
    body: :json(body),
  }) else panic("the server didn't answer")

  (reply.status, json.parse(reply.body).at("error").opt_text())
}

// The worst case for one request's decisions: half the lines lose their trees, and each of the
// other half then stands in the place of all of those.
fn free_half_a_plot(api: web.Client) {
  _ = api.post("/plots", :json(`{"code":"freed"}`))
  half = most_measurements / 2
  pines = List.filled_by(half, index => Tree {
    tag: "{index}".pad_start(64, '0'),
    species: "p".repeat(100),
    diameter_cm: 20,
    distance_m: 5,
    bearing_deg: 0,
  })

  _ = api.post("/plots/freed/reports", :json(json.encode(Plot {
    revision: upload(api, "freed", 2016, pines).revision,
  })))

  // No two firs are alike, or they'd be in doubt from the start as duplicates.
  firs = List.filled_by(half, index => Tree {
    ..pines[index],
    tag: none,
    species: "f".repeat(100),
    diameter_cm: Tenths.units(110 + index / 10),
    bearing_deg: Tenths.units(index % 10),
  })

  before = upload(api, "freed", 2020, pines + firs)
  began = Clock.monotonic()
  after = api.post_json<Review>("/plots/freed/survey/decisions", json.encode(Decisions {
    revision: before.revision,
    decisions: List.filled_by(half, row => Decision { line: row + 1, verdict: "ignored" }),
  }))

  Console.print("freed: decided in {Clock.monotonic() - began}")
  if not before.to_review.is_empty() or after.to_review.size != half {
    panic("the firs weren't put in doubt")
  }
}

fn commit_survey(api: web.Client, plot: Str, year: Int, trees: [Tree]) {
  survey = json.encode(Survey { date: "{year}-06-01", trees })
  uploaded = api.post_json<Plot>("/plots/{plot}/survey", survey)
  _ = api.post("/plots/{plot}/reports", :json(json.encode(uploaded)))
}

// Each of 1,000 plots has 60 trees of 60 species, which grow from 20 to 24 cm.
fn read_a_large_stand(api: web.Client) {
  planted = List.filled_by(60, index => Tree {
    tag: "{index}",
    species: "{index}".pad_start(100, 'p'),
    diameter_cm: 20,
    distance_m: Hundredths.units((index * 14_400).isqrt()),
    bearing_deg: Tenths.units(index * 1_375 % 3_599),
  })

  for number in 0..1_000 {
    plot = "north-{number}"
    new = json.object().put("code", plot).put("radius_m", 10).put("stand", "north")
    _ = api.post("/plots", :json(new.finish()))
    commit_survey(api, plot, 2016, planted)
    commit_survey(api, plot, 2020, planted.map(tree => Tree { ..tree, diameter_cm: 24 }))
  }

  check_stand(api, "/stands/north/growth", start_area: 60)
  check_stand(api, "/stands/north/growth?at_least_cm=20", start_area: 60)
  check_stand(api, "/stands/north/growth?at_least_cm=24", start_area: 0)
}

fn check_stand(api: web.Client, path: Url, start_area: F64) {
  began = Clock.monotonic()
  stand = json.parse(api.get(path).body)
  took = Clock.monotonic() - began
  Console.print("north: read in {took}")
  if took > 2s { panic("the stand took over two seconds") }
  if stand.at("plots").items().count() != 1_000
      or stand.at("total").at("basal_area").at("start").float() != start_area
      or stand.at("total").at("yearly").at("growth").float() != 6.6 {
    panic("the stand's figures are wrong")
  }
}

// The heap's last report has all the trees that a plot can.
fn read_a_full_plot(api: web.Client) {
  _ = api.request("/plots/heap", web.Request { method: "PATCH", body: :json(`{"radius_m":10}`) })
  growth = json.parse(api.get("/plots/heap/reports/5/growth").body)
  if growth.at("total").at("trees").at("end").float() != 318_309.9 { panic("a tree isn't counted") }

  // Only the last survey's 2,000 trees are this thick.
  thick = json.parse(api.get("/plots/heap/reports/5/growth?at_least_cm=28").body)
  if thick.at("total").at("trees").at("end").float() != 63_662 {
    panic("the thick trees are miscounted")
  }
}

fn saved_data(api: web.Client) -> List<u8> {
  api.get("/plots/large/reports/2").body
    + api.get("/plots/heap/trees").body
    + api.get("/stands/north/growth").body
}

fn main() {
  url = settings.url("URL") else panic("URL isn't set")
  var api = web.Client { site: web.site(url), timeout: 120s }, server = start()
  token = api.post_json<Session>("/login", `{"name":"root","password":"a long password"}`).token
  api.auth = web.bearer_from_secret(copy token, url)
  remeasure_a_large_plot(api)
  fill_a_plot_at_one_spot(api)
  upload_to_a_full_plot(api)
  free_half_a_plot(api)
  read_a_full_plot(api)
  read_a_large_stand(api)

  // The data is really on the disk.
  before = saved_data(api)
  _ = exec.stop(server, :kill, 0s)
  server = start()
  if saved_data(api) != before { panic("data was lost") }

  if exec.stop(server, :term, 10s) is not :exited(0) { panic("the server didn't stop cleanly") }
}
