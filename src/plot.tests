// Takes a plot through generated histories, and checks its reports against the rules in NOTES.md.
import ./samples { confirmed, year }
import ./trees { Fate }
import ./tolerances { Centimeters, Degrees }
import ./uploads { Reading, Upload }

// There are few tags, species, sizes and places, so that trees often compete.
type Few = Int where 0 <= it <= 3
data Sketch { tag: Few, is_fir: Bool, size: Few, place: Few }

type Step =
  | upload(List<Sketch>)
  | give_tree(Few, Few)
  | call_new(Few)
  | ignore(Few)
  | confirm(Few, Fate?)
  | commit
  | accept_all_and_commit

fn Sketch.reading(self) -> Reading {
  Reading {
    tag: ["", "1", "2", "3"][@tag],
    species: if @is_fir { "fir" } else { "pine" },
    diameter_cm: Centimeters(12 + @size * 3),
    distance_m: 5,
    bearing_deg: Degrees([0, 4, 90, 200][@place]),
  }
}

// Returns the report, if the step commits one. Fails if the step is refused.
fn take_step(edit plot: Plot, step: Step) -> Report? {
  rows = plot.survey?.lines.size else 0
  match step {
    :upload(sketches) => {
      readings = sketches.map(sketch => sketch.reading())
      upload = Upload {
        date: year(1900 + plot.report_count),
        readings,
        by: "cal",
        at: year(9000).start_of_day(),
      }

      plot.put_survey(
        if plot.survey is none {
          uploads.new_survey(plot, upload)
        } else {
          uploads.corrected_survey(plot, upload)
        }
      )
    }
    :give_tree(row, tree) => if row < rows { plot.decide(row, :same_as(tree), "fay") }
    :call_new(row) => if row < rows { plot.decide(row, :new_tree, "fay") }
    :ignore(row) => if row < rows { plot.decide(row, :ignored, "fay") }
    :confirm(tree, fate) => if tree < plot.trees.size { plot.set_fate(tree, fate.map(confirmed)) }
    :commit => return plot.commit("fay", Moment.epoch())
    :accept_all_and_commit => {
      plot.put_survey(uploads.turned_survey(plot, survey.Compass {
        ..plot.open_survey().compass,
        decided_by: "fay",
      }))

      for row in 0..rows {
        plot.decide(row, plot.open_survey().lines[row].verdict, "fay")
      }

      return plot.commit("fay", Moment.epoch())
    }
  }

  none
}

fn numbers(count: Int) -> List<Int> { List.filled_by(count, index => index + 1) }

test "every report accounts for each tree and each line once, and no fate is made up or counted twice" (
  first: List<Sketch>,
  steps: List<Step>,
) {
  var plot = Plot(Tolerances {}), fates = Map<Int, Fate?>(), gone = List<Int>()
  opening: List<Step> = [:upload(first), :accept_all_and_commit]
  for step in opening + steps {
    rows = plot.survey?.lines.size else 0
    committed = take_step(edit plot, step) catch error.Error { status: 404 | 409, .. } { continue }
    if step is :confirm(tree, fate) and tree < plot.trees.size { fates[tree + 1] = fate }
    report = committed else continue

    for it in report.deaths { expect fates.get(it.tree) == some(some(Fate.dead)) }
    for it in report.harvested { expect fates.get(it.tree) == some(some(Fate.harvested)) }
    for it in report.missing {
      expect (fates.get(it.tree) else none) is none and plot.trees[it.tree - 1].is_missing
    }

    for it in report.survivors {
      if it.measured.species != it.earlier.species or it.growth_cm < -0.5 {
        expect it.decided_by == "fay"
      }

      fates[it.tree] = none
    }

    gone += (report.deaths + report.harvested).map(it => it.tree)
    added = report.baseline + report.new_growth + report.missed_before
    for it in added { expect plot.trees[it.tree - 1].last == it.measured }

    counted = gone
      + report.missing.map(it => it.tree)
      + report.survivors.map(it => it.tree)
      + added.map(it => it.tree)
    expect counted.sorted() == numbers(plot.trees.size)

    used = report.survivors.map(it => it.line)
      + added.map(it => it.line)
      + report.ignored.map(it => it.line)
    expect used.sorted() == numbers(rows)
  }
}
