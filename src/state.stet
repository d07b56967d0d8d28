// The stored data, and the rules that every change to it has to pass.
import error
import server/saved_state { Tx }
import server/store
import ./access { Role }
import ./accounting
import ./books { Books }
import ./lines { Line }
import ./plot { Plot }
import ./report { Absentee, Report }
import ./stock { Scale }
import ./survey { Survey }
import ./trees { Fate, Measurement, Tree }

pub data PlotIndexes { stand: store.Index<Text> }

pub PlotIndexes is store.Indexes<Text, Plot> {
  fn add_keys(edit self, _code: Text, plot: Plot) {
    if plot.layout.stand is some(stand) { @stand.add(stand) }
  }
}

pub type State {
  // by the code that the company knows it by
  pub plots: store.Table<Text, Plot, store.InMemory, PlotIndexes> = store.Table(),
  // by its plot's code and its number
  pub reports: store.Table<(Text, Int), Report> = store.Table(),
}

pub State is store.Tables

pub const database = saved_state.Database<State>.new()

pub fn State.plot(self, code: Str) -> Plot {
  @plots.get(code) else fail error.not_found("no plot has that code")
}

pub State is saved_state.Stored {
  keeps_members = true

  fn rules(before: State, after: State, edit tx: Tx) {
    State { plots, reports } = after  // A new table won't compile until it's listed here.

    plots_stay = plots.all_changes(before.plots, (_, _, plot) => plot is not none)
    kept_plots_stay = tx.keeps_rule("a plot is never removed", plots_stay)
    proved require kept_plots_stay

    trees_stay = plots.all_changes(before.plots, (_, was, now) => keeps_trees(was, now))
    kept_trees_stay = tx.keeps_rule("a plot keeps its trees and its counted fates", trees_stay)
    proved require kept_trees_stay

    register_waits = plots.all_changes(before.plots, (_, was, now) => waits_for_report(was, now))
    kept_register_waits =
      tx.keeps_rule("only a report enters a survey in the register", register_waits)
    proved require kept_register_waits

    revision_rises = plots.all_changes(before.plots, (_, was, now) => {
      if was is some(earlier) and now is some(later) {
        later.revision > earlier.revision
      } else {
        true
      }
    })

    kept_revision_rises = tx.keeps_rule("a plot's revision rises with each change", revision_rises)
    proved require kept_revision_rises

    reports_stay = reports.all_old_rows(before.reports, _ => false)
    kept_reports_stay = tx.keeps_rule("a committed report never changes", reports_stay)
    proved require kept_reports_stay

    commits_are_reported = plots.all_changes(before.plots, (code, was, now) => {
      count = now?.report_count else return true
      count == (was?.report_count else 0)
        or (reports.has((code, count)) and not before.reports.has((code, count)))
    })

    kept_commits_are_reported =
      tx.keeps_rule("a committed plot is saved with its report", commits_are_reported)
    proved require kept_commits_are_reported

    reports_agree = reports.all_changes(before.reports, ((code, number), _, saved) => {
      report = saved else return true
      report.number == number
        and before.plots.get(code) is some(was)
        and plots.get(code) is some(now)
        and agrees_with_plot(report, was, now)
    })

    kept_reports_agree = tx.keeps_rule("a new report agrees with its plot", reports_agree)
    proved require kept_reports_agree

    // This would be slow to test on a large plot, so it's only proved.
    if not tx.skips_proof {
      proved require every key: (Text, Int) {
        if before.reports.row(key) is none and reports.row(key) is some(report) {
          before.plots.row(key.0) is some(was)
            and plots.row(key.0) is some(now)
            and is_commit_of(report, was, now)
        }
      }
    }

    only_foresters_commit =
      tx.role >= Role.forester.rank or reports.all_changes(before.reports, (_, _, _) => false)
    tx.guard_rule("only a forester commits a report", only_foresters_commit)

    only_foresters_decide = tx.role >= Role.forester.rank
      or plots.all_changes(
        before.plots,
        (_, was, now) => not adds_decision(was?.survey, now?.survey),
      )
    tx.guard_rule("only a forester decides a match or a rotation", only_foresters_decide)
  }
}

fn keeps_trees(before: Plot?, after: Plot?) -> Bool {
  was = before else return true
  now = after else return true
  now.trees.size >= was.trees.size
    and every index, tree in was.trees { not tree.is_closed or now.trees[index] == tree }
}

// Between reports, all that can change in the register is someone's word for a fate.
fn waits_for_report(before: Plot?, after: Plot?) -> Bool {
  now = after else return true
  was = before else return now.report_count == 0 and now.trees.is_empty()
  if now.report_count != was.report_count { return true }

  now.surveyed_on == was.surveyed_on
    and now.trees.size == was.trees.size
    and every index, tree in was.trees {
      now.trees[index] == Tree { ..tree, confirmation: now.trees[index].confirmation }
    }
}

// Whether the report is the plot's next one, and the register now says what the report does.
fn agrees_with_plot(report: Report, was: Plot, now: Plot) -> Bool {
  report.number == now.report_count
    and report.number > was.report_count
    and report.number - 1 == was.report_count
    and was.survey?.date == report.date
    and now.surveyed_on == report.date
    and now.survey is none
    and report.survivors.all(it => is_standing(now, it.tree, it.measured))
    and report.baseline.all(it => is_standing(now, it.tree, it.measured))
    and report.new_growth.all(it => is_standing(now, it.tree, it.measured))
    and report.missed_before.all(it => is_standing(now, it.tree, it.measured))
    and report.deaths.all(it => is_gone(now, it, :dead))
    and report.harvested.all(it => is_gone(now, it, :harvested))
    and report.missing.all(it => is_gone(now, it, none))
}

// The register may keep a tree's earlier tag, so that isn't compared.
fn is_standing(plot: Plot, number: Int, measured: Measurement) -> Bool {
  if not (1 <= number <= plot.trees.size) { return false }
  tree = plot.trees[number - 1]
  tree.last == Measurement { ..measured, tag: tree.last.tag }
    and tree.measured_on == plot.surveyed_on
    and not tree.is_missing
    and tree.confirmation is none
}

fn is_gone(plot: Plot, absentee: Absentee, fate: Fate?) -> Bool {
  if not (1 <= absentee.tree <= plot.trees.size) { return false }
  tree = plot.trees[absentee.tree - 1]
  tree.is_missing
    and tree.confirmation == absentee.confirmation
    and tree.confirmation?.fate == fate
    and tree.is_closed == (fate is not none)
}

// Whether the report is a true and full account of the plot's reviewed survey, and the register has
// taken in just that survey.
spec fn is_commit_of(report: Report, was: Plot, now: Plot) -> Bool {
  was.survey is some(survey)
    and accounting.is_reviewed(survey, was.trees)
    and report.compass == survey.compass
    and report.tolerances == survey.tolerances
    and accounting.lists_each_line_once(report, survey)
    and accounting.lists_each_tree_once(report, was.trees, survey)
    and accounting.lists_only_the_truth(report, was.trees, survey)
    and accounting.is_entered(survey, was.trees, now.trees)
}

// A plot's books start where its last report's ended. The rules above make each report the commit
// of a plot, and let only confirmations change in between.
pub proof fn books_carry_forward(
  first: Report,
  before_first: Plot,
  after_first: Plot,
  second: Report,
  before_second: Plot,
  after_second: Plot,
  scale: Scale,
) {
  require is_commit_of(first, before_first, after_first)
  require before_second.report_count == after_first.report_count
  require waits_for_report(after_first, before_second)
  require is_commit_of(second, before_second, after_second)
  claim Books(second, scale.at_least_cm).balance(scale).start
    == Books(first, scale.at_least_cm).balance(scale).end

  if before_first.survey is some(survey) {
    stock.follows_the_register(first, before_first.trees, survey, after_first.trees, scale)
  }

  if before_second.survey is some(survey) {
    stock.follows_the_register(second, before_second.trees, survey, after_second.trees, scale)
  }
}

// A correction may keep a forester's decisions, but not copy one to a second line or carry it to
// another date, since the forester didn't see those.
fn adds_decision(before: Survey?, after: Survey?) -> Bool {
  now = after else return false
  was = before else return now.has_decision()
  if now.date != was.date { return now.has_decision() }
  if now.compass.decided_by is not none and now.compass != was.compass { return true }

  var unused = Map<Line, Int>()
  for line in was.lines {
    if line.decided_by is not none { unused.increment(line) }
  }

  for line in now.lines {
    if line.decided_by is none { continue }
    edit count = unused.get(line) else return true
    if count == 0 { return true }
    count -= 1
  }

  false
}
