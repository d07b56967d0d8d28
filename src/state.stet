// The stored data, and the rules that every change to it has to pass.
import error
import server/saved_state { Tx }
import server/store
import ./access { Role }
import ./plot { Plot }
import ./report { Report }
import ./survey { Survey }
import ./trees { Tree }

pub type State {
  pub plots: store.Table<Text, Plot> = store.Table(),  // by the code that the company knows it by
  // by its plot's code and its number
  pub reports: store.Table<(Text, Int), Report> = store.Table(),
}

pub State is store.Tables

pub const database = saved_state.Database<State>.new()

pub fn State.plot(self, code: Str) -> Plot {
  @plots.get(code) else fail error.not_found("no plot has that code")
}

pub State is saved_state.Stored {
  keeps_members = true

  fn rules(before: State, after: State, edit tx: Tx) {
    State { plots, reports } = after  // A new table won't compile until it's listed here.

    plots_stay = plots.all_changes(before.plots, (_, _, plot) => plot is not none)
    kept_plots_stay = tx.keeps_rule("a plot is never removed", plots_stay)
    proved require kept_plots_stay

    trees_stay = plots.all_changes(before.plots, (_, was, now) => keeps_trees(was, now))
    kept_trees_stay = tx.keeps_rule("a plot keeps its trees and its counted fates", trees_stay)
    proved require kept_trees_stay

    register_waits = plots.all_changes(before.plots, (_, was, now) => waits_for_report(was, now))
    kept_register_waits =
      tx.keeps_rule("only a report enters a survey in the register", register_waits)
    proved require kept_register_waits

    revision_rises = plots.all_changes(before.plots, (_, was, now) => {
      if was is some(earlier) and now is some(later) {
        later.revision > earlier.revision
      } else {
        true
      }
    })

    kept_revision_rises = tx.keeps_rule("a plot's revision rises with each change", revision_rises)
    proved require kept_revision_rises

    reports_stay = reports.all_old_rows(before.reports, _ => false)
    kept_reports_stay = tx.keeps_rule("a committed report never changes", reports_stay)
    proved require kept_reports_stay

    only_foresters_commit =
      tx.role >= Role.forester.rank or reports.all_changes(before.reports, (_, _, _) => false)
    tx.guard_rule("only a forester commits a report", only_foresters_commit)

    only_foresters_decide = tx.role >= Role.forester.rank
      or plots.all_changes(
        before.plots,
        (_, was, now) => not adds_decision(was?.survey, now?.survey),
      )
    tx.guard_rule("only a forester decides a match or a rotation", only_foresters_decide)
  }
}

fn keeps_trees(before: Plot?, after: Plot?) -> Bool {
  was = before else return true
  now = after else return true
  now.trees.size >= was.trees.size
    and every index, tree in was.trees { not tree.is_closed or now.trees[index] == tree }
}

// Between reports, all that can change in the register is someone's word for a fate.
fn waits_for_report(before: Plot?, after: Plot?) -> Bool {
  now = after else return true
  was = before else return now.report_count == 0 and now.trees.is_empty()
  if now.report_count != was.report_count { return true }

  now.surveyed_on == was.surveyed_on
    and now.trees.size == was.trees.size
    and every index, tree in was.trees {
      now.trees[index] == Tree { ..tree, confirmation: now.trees[index].confirmation }
    }
}

fn adds_decision(before: Survey?, after: Survey?) -> Bool {
  now = after else return false
  if now.compass.decided_by is not none and before?.compass != now.compass { return true }

  decided = now.lines.filter(line => line.decided_by is not none)
  was = before else return not decided.is_empty()
  not decided.all(line => was.lines.has(line))
}
