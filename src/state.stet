// The stored data, and the rules that every change to it has to pass.
import error
import server/saved_state { Tx }
import server/store
import ./access { Role }
import ./plot { Plot }
import ./report { Report }
import ./survey { Survey }

pub type State {
  pub plots: store.Table<Text, Plot> = store.Table(),  // by the code that the company knows it by
  // by its plot's code and its number
  pub reports: store.Table<(Text, Int), Report> = store.Table(),
}

pub State is store.Tables

pub const database = saved_state.Database<State>.new()

pub fn State.plot(self, code: Str) -> Plot {
  @plots.get(code) else fail error.not_found("no plot has that code")
}

pub State is saved_state.Stored {
  keeps_members = true

  fn rules(before: State, after: State, edit tx: Tx) {
    State { plots, reports } = after  // A new table won't compile until it's listed here.

    plots_stay = plots.all_changes(before.plots, (_, _, plot) => plot is not none)
    tx.guard_rule("a plot is never removed", plots_stay)

    reports_stay = reports.all_old_rows(before.reports, _ => false)
    kept_reports_stay = tx.keeps_rule("a committed report never changes", reports_stay)
    proved require kept_reports_stay

    only_foresters_commit =
      tx.role >= Role.forester.rank or reports.all_changes(before.reports, (_, _, _) => false)
    tx.guard_rule("only a forester commits a report", only_foresters_commit)

    only_foresters_decide = tx.role >= Role.forester.rank
      or plots.all_changes(
        before.plots,
        (_, was, now) => not adds_decision(was?.survey, now?.survey),
      )
    tx.guard_rule("only a forester decides a match or a rotation", only_foresters_decide)
  }
}

fn adds_decision(before: Survey?, after: Survey?) -> Bool {
  now = after else return false
  if now.compass.decided_by is not none and before?.compass != now.compass { return true }

  decided = now.lines.filter(line => line.decided_by is not none)
  was = before else return not decided.is_empty()
  not decided.all(line => was.lines.has(line))
}
