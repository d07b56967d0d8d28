// Finding that a survey's bearings are turned, and deciding the angle.
import server/scenarios { Reply, kill, start }
import ../main { with_server }
import ./api {
  commit, confirm, correct, decide, first_survey, set_rotation, set_up_surveyed_plot,
  take_back_fate, turned_survey, upload,
}

const square = ["1 pine 20 4 45", "2 pine 21 4 135", "3 pine 22 4 225", "4 pine 23 4 315"]
const untagged_square = ["- pine 26 4 45", "- pine 27 4 135", "- pine 28 4 225", "- pine 29 4 315"]

const three = ["1 pine 14 4 10", "2 pine 15 7 120", "3 pine 16 9 200"]
const three_turned = ["- pine 19 4 40", "- pine 20 7 150", "- pine 21 9 230"]

const seven =
  three[..] + ["4 pine 15 6 290", "5 pine 12 3 160", "6 pine 13 8 340", "7 pine 14 5 240"]

const young = ["- pine 11 2 80", "- pine 11 9.5 60", "- pine 10.5 7.8 270", "- pine 10.2 2 300"]

fn expect_raised(review: Reply, degrees: Int) {
  expect review.json_at("rotation")
    == "\{\"degrees\":{degrees}.0,\"needs_review\":true,\"alternatives\":[]}"
  expect review.json_at("can_commit") == "false"
}

// Returns the numbers of the trees that the first `count` lines are taken for.
fn matched_trees(review: Reply, count: Size) -> List<Int> {
  List.filled_by(count, row => review.int_at("lines.{row}.earlier.tree"))
}

test "a rotation waits for a forester, and the report has the true bearings" with scenarios {
  with_server(() => {
    (fay, cal) = set_up_surveyed_plot()
    review = upload(cal, "2024-06-01", turned_survey)
    expect review.json_at("rotation") == `{"degrees":15.0,"needs_review":true,"alternatives":[]}`
    expect review.json_at("to_review") == "[]"
    expect commit(fay).text_at("error") == "needs_review"
    expect set_rotation(cal, 15).status() == 403
    expect set_rotation(fay, 15).text_at("rotation.decided_by") == "fay"

    report = commit(fay)
    expect report.json_at("survivors.1.measured.bearing_deg") == "120.0"
    expect report.json_at("new_growth.0.measured.bearing_deg") == "350.0"

    next = upload(cal, "2026-06-01", ["- pine 24 4 10", "- pine 29 7 120", "- pine 13 8 350"])
    expect next.json_at("rotation.degrees") == "0.0" and next.int_at("lines.2.earlier.tree") == 5
  })
}

test "another rotation matches again, and only a small one keeps the verdicts" with scenarios {
  with_server(() => {
    (fay, cal) = set_up_surveyed_plot()
    _ = upload(cal, "2024-06-01", turned_survey)
    _ = decide(fay, `{"line":3,"verdict":"accept"}`)
    expect set_rotation(fay, 14).text_at("lines.2.decided_by") == "fay"

    review = set_rotation(fay, 0)
    expect review.json_at("lines.2.doubts") == `["moved"]`
      and review.json_at("to_review") == "[1,2,3]"
  })
}

test "an untagged grid waits for a forester, who can give it a half turn" with scenarios {
  with_server(() => {
    (fay, cal) = set_up_surveyed_plot(square)
    review = upload(cal, "2024-06-01", [
      "- pine 26 4 225", "- pine 27 4 315", "- pine 28 4 45", "- pine 29 4 135",
    ])
    expect commit(fay).status() == 409
    expect review.json_at("rotation")
      == `{"degrees":0.0,"needs_review":true,"alternatives":[90.0,-90.0,180.0]}`

    expect set_rotation(fay, 180).json_at("rotation.alternatives") == "[]"
    report = commit(fay)
    expect List.filled_by(4, row => report.int_at("survivors.{row}.tree")) == [1, 2, 3, 4]
    expect report.json_at("compass") == `{"rotation_deg":180.0,"decided_by":"fay"}`
  })
}

test "an untagged grid that wasn't turned waits too, through a restart, a verdict and a correction"
    with scenarios {
  with_server(() => {
    (fay, cal) = set_up_surveyed_plot(square)
    guessed = `{"degrees":0.0,"needs_review":true,"alternatives":[90.0,-90.0,180.0]}`
    expect upload(cal, "2024-06-01", untagged_square).json_at("rotation") == guessed

    kill()
    start([])
    expect decide(fay, `{"line":1,"verdict":"accept"}`).json_at("rotation") == guessed
    expect correct(cal, "2024-06-01", untagged_square).json_at("rotation") == guessed

    for review in [set_rotation(fay, 0), correct(cal, "2024-06-01", untagged_square)] {
      expect review.json_at("rotation.alternatives") == "[]"
      expect review.json_at("can_commit") == "true"
    }
  })
}

test "three tags or an uneven plot leave no choice of angles" with scenarios {
  with_server(() => {
    (first, second) = each(
      (square, ["1 pine 26 4 45", "2 pine 27 4 135", "3 pine 28 4 225", "- pine 29 4 315"]),
      (first_survey, ["- pine 26 4 10", "- pine 31 7 120", "- pine 36 10 200", "- pine 21 6 290"]),
    )

    review = upload(set_up_surveyed_plot(first).1, "2024-06-01", second)
    expect review.json_at("rotation.alternatives") == "[]"
    expect review.json_at("can_commit") == "true"
  })
}

test "a tree that shrank or changed species doesn't hide a turn" with scenarios {
  with_server(() => {
    (last, doubts) =
      each(("- pine 15 9 230", `["shrank"]`), ("- spruce 21 9 230", `["species_changed"]`))

    review = upload(set_up_surveyed_plot(three).1, "2024-06-01", three_turned[..2] + [last])
    expect_raised(review, 30)
    expect matched_trees(review, 3) == [1, 2, 3]
    expect review.json_at("to_review") == "[3]" and review.json_at("lines.2.doubts") == doubts
  })
}

test "another name for every tree's species doesn't hide a turn" with scenarios {
  with_server(() => {
    (_, cal) = set_up_surveyed_plot(three)
    renamed = three_turned.map(row => row.replace("pine", "scots_pine"))
    review = upload(cal, "2024-06-01", renamed.map(row => row[..]))
    expect_raised(review, 30)
    expect review.json_at("to_review") == "[1,2,3]"
  })
}

test "a tree that shrank doesn't hide a grid's other sides" with scenarios {
  with_server(() => {
    (fay, cal) = set_up_surveyed_plot(square)
    review = upload(cal, "2024-06-01", [
      "- pine 26 4 225", "- pine 27 4 315", "- pine 20.2 4 45", "- pine 29 4 135",
    ])
    expect review.json_at("rotation")
      == `{"degrees":0.0,"needs_review":true,"alternatives":[90.0,-90.0,180.0]}`

    turned = set_rotation(fay, 180)
    expect matched_trees(turned, 4) == [1, 2, 3, 4]
    expect turned.json_at("lines.2.doubts") == `["shrank"]`
  })
}

test "a turn is found among 201 lines, wherever its three trees are listed" with scenarios {
  with_server(() => {
    birches = List.filled_by(198, i => "- birch 11 {12 + i / 40} {9 * (i % 40)}")
    var rows = copy birches
    for i, row in each([0, 1, 2], [198, 199, 200], [0, 2, 4]) { rows.insert(row, three_turned[i]) }
    expect_raised(upload(set_up_surveyed_plot(three).1, "2024-06-01", rows.map(row => row[..])), 30)
  })
}

test "a tree that's 1 m from the center counts toward the three" with scenarios {
  with_server(() => {
    (_, cal) = set_up_surveyed_plot(["1 pine 14 1 10", "2 pine 15 7 120", "3 pine 16 9 200"])
    review = upload(cal, "2024-06-01", ["- pine 19 1 190", "- pine 20 7 300", "- pine 21 9 20"])
    expect_raised(review, 180)
    expect matched_trees(review, 3) == [1, 2, 3]
  })
}

test "one line in the place of a clump of three shows a turn, and is in doubt" with scenarios {
  with_server(() => {
    (_, cal) = set_up_surveyed_plot(["1 pine 20 5 90", "2 pine 21 5.1 90", "3 pine 22 5.2 90"])
    review = upload(cal, "2024-06-01", ["- pine 24 5.1 120"])
    expect_raised(review, 30)
    expect review.json_at("lines.0.doubts") == `["ambiguous"]`
  })
}

test "a thinned plot's turn waits for a forester, and its survivors are counted once"
    with scenarios {
  with_server(() => {
    (fay, cal) = set_up_surveyed_plot(seven)
    review = upload(cal, "2024-06-01", three_turned[..] + young)
    expect_raised(review, 30)
    expect matched_trees(review, 3) == [1, 2, 3]
    for row in 3..7 { expect review.text_at("lines.{row}.verdict") == "new_tree" }

    for tree in 4..=7 { expect confirm(cal, tree, "harvested").status() == 200 }
    expect commit(fay).text_at("error") == "needs_review"
    _ = set_rotation(fay, 30)
    expect commit(fay).status() == 201

    _ = fay.patch("/plots/P1", `{"radius_m":10}`)
    expect fay.get("/plots/P1/reports/2/growth").json_at("total.trees.end") == "222.8"
  })
}

test "a correction, or a fate that's taken back, shows a thinned plot's turn too" with scenarios {
  with_server(() => {
    (fay, cal) = set_up_surveyed_plot(seven)
    _ = upload(cal, "2024-06-01", young)
    expect_raised(correct(cal, "2024-06-01", three_turned[..] + young), 30)

    _ = correct(cal, "2024-06-01", young)
    expect confirm(cal, 3, "dead").status() == 200
    expect correct(cal, "2024-06-01", three_turned[..] + young).json_at("can_commit") == "true"
    expect take_back_fate(cal, 3).status() == 200
    expect fay.get("/plots/P1/survey").json_at("rotation")
      == `{"degrees":0.0,"needs_review":true,"alternatives":[30.0]}`
  })
}

test "a thinned plot that wasn't turned needs no review, and two trees show no turn"
    with scenarios {
  with_server(() => {
    (first, second) = each(
      (seven, ["- pine 19 4 10", "- pine 20 7 120", "- pine 21 9 200"][..] + young),
      (copy three[..], copy three_turned[..2]),
    )

    review = upload(set_up_surveyed_plot(first).1, "2024-06-01", second)
    expect review.json_at("rotation") == `{"degrees":0.0,"needs_review":false,"alternatives":[]}`
    expect review.json_at("can_commit") == "true"
  })
}

test "when a fate is taken back, a grid that only it made uneven goes to the forester"
    with scenarios {
  with_server(() => {
    (fay, cal) = set_up_surveyed_plot(square)
    _ = confirm(cal, 4, "dead")
    expect upload(cal, "2024-06-01", untagged_square[..3]).json_at("can_commit") == "true"

    is_decided = each(false, true)
    if is_decided { _ = set_rotation(fay, 0) }
    expect take_back_fate(cal, 4).status() == 200
    expect fay.get("/plots/P1/survey").json_at("rotation.alternatives")
      == if is_decided { "[]" } else { "[90.0,-90.0,180.0]" }
    expect commit(fay).status() == if is_decided { 201 } else { 409 }
  })
}

test "when fates are taken back, the angles that then fit join the alternatives" with scenarios {
  with_server(() => {
    bearings = [30, 150, 210, 330, 60, 120, 240, 300]
    planted = List.filled_by(8, i => "{i + 1} pine 20 4 {bearings[i]}")
    found = bearings[..4].map(bearing => "- pine 26 4 {bearing}")
    (fay, cal) = set_up_surveyed_plot(planted.map(row => row[..]))
    for tree in 5..=8 { _ = confirm(cal, tree, "harvested") }
    expect upload(cal, "2024-06-01", found.map(row => row[..])).json_at("rotation")
      == `{"degrees":0.0,"needs_review":true,"alternatives":[180.0]}`

    for tree in 5..=8 { expect take_back_fate(cal, tree).status() == 200 }

    expect fay.get("/plots/P1/survey").json_at("rotation")
      == `{"degrees":0.0,"needs_review":true,"alternatives":[90.0,-90.0,180.0]}`
  })
}
