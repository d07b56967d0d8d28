// The routes for a plot's register, and for confirming what became of a tree.
import error
import json { Json }
import server/http { Request, Response }
import server/verbs { Verbs }
import ./access { Crew }
import ./state { database }
import ./trees { Confirmation, Fate }
import ./views { TreeView }

pub fn add_routes(edit router: http.Router<Text>) {
  router.read("GET /plots/:code/trees", list)
  router.write("PUT /plots/:code/trees/:number/fate", confirm)
  router.write("DELETE /plots/:code/trees/:number/fate", withdraw)
}

data Register is Json { trees: List<TreeView> }

fn list(_: Crew, request: Request, code: Str) -> Register {
  database.read(request, state => {
    register = state.plot(code).trees
    Register {
      trees: List.filled_by(register.size, index => views.tree_view(index, register[index])),
    }
  })
}

type Note = Text where it.size <= 1_000, "must be at most 1,000 bytes"
data NewFate is Json { fate: Fate, note: Note = "" }

fn confirm(caller: Crew, request: Request, code: Str, number: Int, sent: NewFate) -> Response {
  set_fate(caller, request, code, number, sent)
}

fn withdraw(caller: Crew, request: Request, code: Str, number: Int) -> Response {
  set_fate(caller, request, code, number, none)
}

fn set_fate(caller: Crew, request: Request, code: Str, number: Int, sent: NewFate?) -> Response {
  name = access.name_of(caller)
  database.write(request, caller, (state, tx) => {
    var plot = state.plot(code)
    if not (1 <= number <= plot.trees.size) { fail error.not_found("the plot has no such tree") }
    index = number - 1
    if plot.trees[index].confirmation is some(earlier) {
      access.check_may_undo(caller.role, name, earlier.by)
    }

    plot.set_fate(index, sent.map(it => Confirmation {
      fate: it.fate,
      by: name,
      at: tx.now,
      note: it.note,
    }))

    state.plots.put(code, plot)
    http.json_of(200, views.tree_view(index, plot.trees[index]))
  })
}
