// The routes for plots.
import error
import json { Json }
import time { Date }
import server/http { Created, Reply, Request, Response }
import server/verbs { Verbs }
import ./access { Crew, Forester }
import ./plot { Plot }
import ./state { database }
import ./tolerances { Tolerances }

pub fn add_routes(edit router: http.Router<Text>) {
  router.write("POST /plots", create)
  router.read("GET /plots", list)
  router.read("GET /plots/:code", show)
  router.write("PATCH /plots/:code/tolerances", set_tolerances)
}

type Code = Text where is_code(it), "must be 1 to 64 letters, digits, hyphens or underscores"

fn is_code(text: Str) -> Bool {
  1 <= text.size <= 64 and text.bytes.all(b => b.is_letter() or b.is_digit() or b is '-' | '_')
}

data NewPlot is Json { code: Code, tolerances: Tolerances = Tolerances {} }

data PlotView is Json {
  code: Text,
  revision: Int,
  tolerances: Tolerances,
  surveyed_on: Date?,
  has_open_survey: Bool,
}

fn view(code: Str, plot: Plot) -> PlotView {
  PlotView {
    code,
    revision: plot.revision,
    tolerances: plot.tolerances,
    surveyed_on: plot.surveyed_on,
    has_open_survey: plot.survey is not none,
  }
}

fn create(forester: Forester, request: Request, new: NewPlot) -> Response {
  database.write(request, forester.caller, (state, _) => {
    if state.plots.has(new.code) { fail error.conflict("a plot has that code", code: "taken") }
    plot = Plot(new.tolerances)
    state.plots.insert(new.code, plot)
    Created(view(new.code, plot)).respond()
  })
}

type PageSize = Int where 1 <= it <= 200
data Wanted is http.Query { from: Text = "", limit: PageSize = 50 }
data PlotList is Json { plots: List<PlotView>, next: Text? }

fn list(_: Crew, request: Request, wanted: Wanted) -> PlotList {
  database.read(request, state => {
    page = state.plots.all().page(wanted.from, wanted.limit, (code, plot) => view(code, plot))
    PlotList { plots: page.items, next: page.next }
  })
}

fn show(_: Crew, request: Request, code: Str) -> PlotView {
  database.read(request, state => view(code, state.plot(code)))
}

fn set_tolerances(
  forester: Forester,
  request: Request,
  code: Str,
  patch: http.Patch<Tolerances>,
) -> Response {
  database.write(request, forester.caller, (state, _) => {
    var plot = state.plot(code)
    plot.set_tolerances(patch.applied_to(plot.tolerances))
    state.plots.put(code, plot)
    http.json_of(200, view(code, plot))
  })
}
