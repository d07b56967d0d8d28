// The routes for plots.
import error
import json { Json }
import server/http { Created, Reply, Request, Response, SignedIn }
import server/verbs { Verbs }
import ./state { database, Plot }
import ./tolerances { Tolerances }

pub fn add_routes(edit router: http.Router<Text>) { router.write("POST /plots", create) }

type Code = Text where is_code(it), "must be 1 to 64 letters, digits, hyphens or underscores"

fn is_code(text: Str) -> Bool {
  1 <= text.size <= 64 and text.bytes.all(b => b.is_letter() or b.is_digit() or b is '-' | '_')
}

data NewPlot is Json { code: Code, tolerances: Tolerances = Tolerances {} }
data PlotView is Json { code: Text, tolerances: Tolerances }

fn create(caller: SignedIn<Text>, request: Request, new: NewPlot) -> Response {
  database.write(request, caller, (state, _) => {
    if state.plots.has(new.code) { fail error.conflict("a plot has that code", code: "taken") }
    state.plots.insert(new.code, Plot { tolerances: new.tolerances })
    Created(PlotView { code: new.code, tolerances: new.tolerances }).respond()
  })
}
