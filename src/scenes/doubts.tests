// Lines that may be another tree, or may have been entered twice.
import server/scenarios { Reply }
import ../main { with_server }
import ./api {
  commit, confirm, correct, decide, sapling, set_up_plot, set_up_surveyed_plot, take_back_fate,
  three_found, upload,
}

const pair = ["1 pine 30 5 90", "2 pine 20 5.4 90"]

fn candidates(review: Reply, row: Size) -> List<Int> {
  path = "lines.{row}.candidates"
  List.filled_by(review.int_at("{path}.size"), index => review.int_at("{path}.{index}.tree"))
}

test "an untagged stem that may be one tree shrunk isn't just taken for its neighbor"
    with scenarios {
  with_server(() => {
    (fay, cal) = set_up_surveyed_plot(pair)
    review = upload(cal, "2024-06-01", ["- pine 28 5 90"])
    expect review.int_at("lines.0.earlier.tree") == 2
    expect review.json_at("lines.0.doubts") == `["ambiguous"]` and candidates(review, 0) == [2, 1]
    expect commit(fay).text_at("error") == "needs_review"

    _ = decide(fay, `{"line":1,"verdict":"same_tree","tree":1}`)
    report = commit(fay)
    expect report.int_at("survivors.0.tree") == 1 and report.int_at("missing.0.tree") == 2
    expect report.json_at("survivors.0.doubts") == `["shrank"]`
  })
}

test "a stem that has its own tree's tag isn't in doubt for a neighbor that's missing"
    with scenarios {
  with_server(() => {
    (_, cal) = set_up_surveyed_plot(pair)
    expect upload(cal, "2024-06-01", ["2 pine 28 5.4 90"]).json_at("can_commit") == "true"
  })
}

// Tree 4's place reaches 0.709 m from 6 m.
test "a tree just outside its place doesn't become new growth unreviewed" with scenarios {
  with_server(() => {
    (fay, cal) = set_up_surveyed_plot()
    review = upload(cal, "2024-06-01", three_found[..] + ["- pine 21 7.4 290"])
    expect review.text_at("lines.3.verdict") == "new_tree"
    expect review.json_at("lines.3.doubts") == `["near_earlier_tree"]`
    expect candidates(review, 3) == [4]
    expect commit(fay).text_at("error") == "needs_review"
  })
}

test "a doubt about a tree outlasts its confirmed death, until the survey is sent again"
    with scenarios {
  with_server(() => {
    (_, cal) = set_up_surveyed_plot()
    rows = three_found[..] + ["- pine 21 7.4 290"]
    expect upload(cal, "2024-06-01", rows).json_at("lines.3.doubts") == `["near_earlier_tree"]`
    expect confirm(cal, 4, "dead").status() == 200

    review = cal.get("/plots/P1/survey")
    expect review.json_at("to_review") == "[4]"
    expect review.json_at("lines.3.doubts") == `["near_earlier_tree"]`
    expect correct(cal, "2024-06-01", rows).json_at("can_commit") == "true"
  })
}

test "a stem is new if it's beyond twice the place, of another species, or by a dead tree"
    with scenarios {
  with_server(() => {
    (_, cal) = set_up_surveyed_plot()
    (row, is_dead) = each(
      ("- pine 21 7.45 290", false),
      ("- birch 21 7.4 290", false),
      ("- pine 21 7.4 290", true),
    )

    if is_dead { _ = confirm(cal, 4, "dead") }
    expect upload(cal, "2024-06-01", three_found[..] + [row]).json_at("can_commit") == "true"
  })
}

test "a tree that a report counted as dead doesn't come back as new growth unreviewed"
    with scenarios {
  with_server(() => {
    (fay, cal) = set_up_surveyed_plot()
    _ = confirm(cal, 4, "dead")
    _ = upload(cal, "2022-06-01", [])
    expect commit(fay).int_at("deaths.0.tree") == 4

    // Tree 4 was standing after all, and has lost its tag.
    expect upload(cal, "2024-06-01", ["- pine 17 6 290"]).json_at("lines.0.doubts")
      == `["near_earlier_tree"]`
    expect commit(fay).text_at("error") == "needs_review"
  })
}

test "when a tree loses its line, one that looked new in its place goes to the forester"
    with scenarios {
  with_server(() => {
    (fay, cal) = set_up_surveyed_plot()

    // Line 2 may be tree 4, which would have shrunk by 1 cm.
    expect upload(cal, "2024-06-01", ["4 fir 11 6 290", "- pine 14 6 290", "- pine 11 9 60"])
        .json_at("to_review")
      == "[1]"

    verdict = each(`"new_tree"`, `"ignored"`, `"same_tree","tree":1`)
    review = decide(fay, "\{\"line\":1,\"verdict\":{verdict}}")
    expect review.json_at("to_review") == "[2]" and review.int_at("lines.1.candidates.0.tree") == 4
    expect commit(fay).text_at("error") == "needs_review"
  })
}

test "when a tree loses its line, a match that fits that tree too goes to the forester"
    with scenarios {
  with_server(() => {
    (fay, cal) = set_up_plot()
    _ = upload(cal, "2020-06-01", ["1 pine 20 4 10", "2 pine 21 4.2 10"])
    _ = commit(fay)
    expect upload(cal, "2024-06-01", ["1 fir 11 4 10", "- pine 24 4.1 10"]).json_at("to_review")
      == "[1]"

    // Line 2 may now be either tree.
    review = decide(fay, `{"line":1,"verdict":"new_tree"}`)
    expect review.json_at("lines.1.doubts") == `["ambiguous"]`
    expect review.int_at("lines.1.candidates.size") == 2
    expect commit(fay).text_at("error") == "needs_review"
  })
}

test "when a tree loses its line, an untagged match in its place goes to the forester"
    with scenarios {
  with_server(() => {
    (fay, cal) = set_up_surveyed_plot(pair)
    expect upload(cal, "2024-06-01", ["1 pine 36 5 90", "- pine 28 5.4 90"]).json_at("can_commit")
      == "true"

    review = decide(fay, `{"line":1,"verdict":"ignored"}`)
    expect review.json_at("to_review") == "[2]"
    expect review.json_at("lines.1.doubts") == `["ambiguous"]` and candidates(review, 1) == [2, 1]
  })
}

test "a line that loses its tree is offered the unaccounted ones near it, nearest first"
    with scenarios {
  with_server(() => {
    (fay, cal) = set_up_surveyed_plot(["1 pine 20 6 90", "2 pine 20 7.3 90", "3 pine 20 5 90"])
    _ = upload(cal, "2024-06-01", ["1 pine 24 6 90", "- pine 22 9 200"])
    review = decide(fay, `{"line":2,"verdict":"same_tree","tree":1}`)
    expect review.json_at("lines.0.doubts") == `["displaced","near_earlier_tree"]`
    expect candidates(review, 0) == [1, 3, 2]
  })
}

test "a tree that passes from one line to another leaves its neighbors alone" with scenarios {
  with_server(() => {
    (fay, cal) = set_up_surveyed_plot()
    _ = upload(cal, "2024-06-01", ["4 fir 11 6 290", "- pine 14 6 290", "- pine 17 9 60"])
    review = decide(fay, `{"line":1,"verdict":"ignored"},{"line":3,"verdict":"same_tree","tree":4}`)
    expect review.json_at("can_commit") == "true"
  })
}

test "when a fate is taken back, a new tree in that tree's place goes to the forester"
    with scenarios {
  with_server(() => {
    (fay, cal) = set_up_surveyed_plot()
    _ = confirm(cal, 1, "dead")
    expect upload(cal, "2024-06-01", ["- fir 22 4 10", "- fir 11 9 60", "1 fir 11 3 250"])
        .json_at("to_review")
      == "[]"
    expect take_back_fate(cal, 1).status() == 200

    review = fay.get("/plots/P1/survey")
    expect review.json_at("to_review") == "[1,3]"
      and review.int_at("lines.0.candidates.0.tree") == 1
  })
}

test "when a fate is taken back, another tree that was read with its tag goes to the forester"
    with scenarios {
  with_server(() => {
    (fay, cal) = set_up_surveyed_plot()
    _ = confirm(cal, 1, "dead")
    expect upload(cal, "2024-06-01", ["1 pine 27 7 120"]).json_at("to_review") == "[]"
    expect take_back_fate(cal, 1).status() == 200
    expect fay.get("/plots/P1/survey").json_at("lines.0.doubts") == `["tag_of_another_tree"]`
    expect commit(fay).text_at("error") == "needs_review"
  })
}

test "a new tree that's entered twice goes to the forester, unless a number or both tags differ"
    with scenarios {
  with_server(() => {
    (_, cal) = if each(false, true) { set_up_surveyed_plot() } else { set_up_plot() }
    (first, second, is_repeat) = each(
      (sapling, sapling, true),
      ("8 pine 11 8 60", sapling, true),
      (sapling, "8 Pine 11 8 60", true),
      ("8 pine 11 8 60", "9 pine 11 8 60", false),
      (sapling, "- pine 11.4 8 60", false),
      (sapling, "- pine 11 8.01 60", false),
      (sapling, "- pine 11 8 60.1", false),
      (sapling, "- fir 11 8 60", false),
    )

    review = upload(cal, "2024-06-01", [first, second])
    expect review.json_at("to_review") == if is_repeat { "[2]" } else { "[]" }
    expect review.json_at("lines.1.doubts") == if is_repeat { `["duplicate_line"]` } else { "[]" }
  })
}

test "a line is a repeat only while the earlier one isn't ignored" with scenarios {
  with_server(() => {
    (fay, cal) = set_up_plot()
    _ = upload(cal, "2020-06-01", [sapling, sapling])
    expect commit(fay).status() == 409
    expect decide(fay, `{"line":1,"verdict":"ignored"}`).json_at("to_review") == "[]"
    expect decide(fay, `{"line":1,"verdict":"new_tree"}`).json_at("to_review") == "[2]"
    _ = decide(fay, `{"line":2,"verdict":"ignored"}`)
    expect commit(fay).int_at("summary.baseline") == 1
  })
}
