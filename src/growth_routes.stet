// The routes for growth per hectare.
import error
import format
import json { Json }
import time { Date }
import server/http { Request, Response }
import server/verbs { Verbs }
import ./access { Crew }
import ./growth { Growth, Sample }
import ./report { Report }
import ./state { State, database }
import ./trees { Diameter }

pub fn add_routes(edit router: http.Router<Text>) {
  router.read("GET /plots/:code/reports/:number/growth", of_report)
  router.read("GET /stands/:name/growth", of_stand)
}

// An empty diameter is refused, and not taken for every size.
data SizeLimit { at_least_cm: Diameter? }
SizeLimit is http.Query { null_is_none = false }

fn of_report(_: Crew, request: Request, code: Str, number: Int, limit: SizeLimit) -> Growth {
  database.read(request, state => {
    report = error.found(state.reports.get((code, number)))
    radius_m = state.plot(code).layout.radius_m
      else fail error.conflict("the plot has no radius", code: "no_radius")
    var sample = Sample(limit.at_least_cm)
    sample.add(report, previous_date(state, code, report), radius_m)
    sample.mean()
  })
}

// An empty value is refused, and not taken for the latest reports or for every size.
data Wanted { as_of: Date?, at_least_cm: Diameter? }
Wanted is http.Query { null_is_none = false }

type Reason = no_radius | not_remeasured
data Used { code: Text, report: Int }
data LeftOut { code: Text, reason: Reason }
data StandView is Json { growth: format.Flat<Growth>, plots: List<Used>, left_out: List<LeftOut> }

fn of_stand(_: Crew, request: Request, name: Str, wanted: Wanted) -> Response {
  // The reply is encoded in the read too, since it's long if the stand has many species.
  database.read(request, state => http.json_of(200, stand_view(state, name, wanted)))
}

fn stand_view(state: State, name: Str, wanted: Wanted) -> StandView {
  var sample = Sample(wanted.at_least_cm), plots = List<Used>(), left_out = List<LeftOut>()
  for row in state.plots.all_with_key(it => it.stand, name) {
    code = row.key()
    radius_m = row.value().layout.radius_m else {
      left_out.push(LeftOut { code, reason: :no_radius })
      continue
    }

    if latest_report(state, code, wanted.as_of) is some(report) and report.number > 1 {
      sample.add(report, previous_date(state, code, report), radius_m)
      plots.push(Used { code, report: report.number })
    } else {
      left_out.push(LeftOut { code, reason: :not_remeasured })
    }
  }

  if plots.is_empty() and left_out.is_empty() { fail error.not_found("no plot is in that stand") }
  StandView { growth: format.Flat(sample.mean()), plots, left_out }
}

// A plot's reports are numbered in the order of their dates.
fn latest_report(state: State, code: Str, as_of: Date?) -> Report? {
  for row in state.reports.all().under(code).reversed() {
    report = row.value()
    if as_of is some(date) and report.date > date { continue }
    return report
  }

  none
}

// Returns none for a first report.
fn previous_date(state: State, code: Str, report: Report) -> Date? {
  state.reports.read((code, report.number - 1), previous => previous.date)
}
