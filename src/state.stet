// The stored data, and the rules that every change to it has to pass.
import error
import server/saved_state { Tx }
import server/store
import ./plot { Plot }

// A plot's key is the code that the company knows it by.
pub type State { pub plots: store.Table<Text, Plot> = store.Table() }
pub State is store.Tables

pub const database = saved_state.Database<State>.new()

pub fn State.plot(self, code: Str) -> Plot {
  @plots.get(code) else fail error.not_found("no plot has that code")
}

pub State is saved_state.Stored {
  keeps_members = true

  fn rules(before: State, after: State, edit tx: Tx) {
    State { plots } = after  // A new table won't compile until it's listed here.

    plots_stay = plots.all_changes(before.plots, (_, _, plot) => plot is not none)
    tx.guard_rule("a plot is never removed", plots_stay)
  }
}
