// The routes for plots.
import error
import json { Json }
import time { Date }
import server/http { Created, Reply, Request, Response }
import server/verbs { Verbs }
import ./access { Crew, Forester }
import ./layout { Code, Layout, Radius }
import ./plot { Plot }
import ./state { database }
import ./tolerances { Tolerances }

pub fn add_routes(edit router: http.Router<Text>) {
  router.write("POST /plots", create)
  router.read("GET /plots", list)
  router.read("GET /plots/:code", show)
  router.write("PATCH /plots/:code", set_layout)
  router.write("PATCH /plots/:code/tolerances", set_tolerances)
}

data NewPlot is Json {
  code: Code,
  radius_m: Radius?,
  stand: Code?,
  tolerances: Tolerances = Tolerances {},
}

data PlotView is Json {
  code: Text,
  revision: Int,
  radius_m: Radius?,
  stand: Code?,
  tolerances: Tolerances,
  surveyed_on: Date?,
  has_open_survey: Bool,
}

fn view(code: Str, plot: Plot) -> PlotView {
  PlotView {
    code,
    revision: plot.revision,
    radius_m: plot.layout.radius_m,
    stand: plot.layout.stand,
    tolerances: plot.tolerances,
    surveyed_on: plot.surveyed_on,
    has_open_survey: plot.survey is not none,
  }
}

fn create(forester: Forester, request: Request, new: NewPlot) -> Response {
  database.write(request, forester.caller, (state, _) => {
    if state.plots.has(new.code) { fail error.conflict("a plot has that code", code: "taken") }
    plot = Plot(new.tolerances, Layout { radius_m: new.radius_m, stand: new.stand })
    state.plots.insert(new.code, plot)
    Created(view(new.code, plot)).respond()
  })
}

type PageSize = Int where 1 <= it <= 200
data Wanted is http.Query { from: Text = "", limit: PageSize = 50 }
data PlotList is Json { plots: List<PlotView>, next: Text? }

fn list(_: Crew, request: Request, wanted: Wanted) -> PlotList {
  database.read(request, state => {
    page = state.plots.all().page(wanted.from, wanted.limit, (code, plot) => view(code, plot))
    PlotList { plots: page.items, next: page.next }
  })
}

fn show(_: Crew, request: Request, code: Str) -> PlotView {
  database.read(request, state => view(code, state.plot(code)))
}

fn set_layout(
  forester: Forester,
  request: Request,
  code: Str,
  patch: http.Patch<Layout>,
) -> Response {
  database.write(request, forester.caller, (state, _) => {
    var plot = state.plot(code)
    plot.set_layout(patch.applied_to(plot.layout))
    state.plots.put(code, plot)
    http.json_of(200, view(code, plot))
  })
}

fn set_tolerances(
  forester: Forester,
  request: Request,
  code: Str,
  patch: http.Patch<Tolerances>,
) -> Response {
  database.write(request, forester.caller, (state, _) => {
    var plot = state.plot(code)
    plot.set_tolerances(patch.applied_to(plot.tolerances))
    state.plots.put(code, plot)
    http.json_of(200, view(code, plot))
  })
}
