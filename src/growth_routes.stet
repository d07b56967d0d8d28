// The routes for growth per hectare.
import error
import time { Date }
import server/http { Request, Response }
import server/verbs { Verbs }
import ./access { Crew }
import ./growth { Growth, Sample }
import ./report { Report }
import ./state { State, database }

pub fn add_routes(edit router: http.Router<Text>) {
  router.read("GET /plots/:code/reports/:number/growth", of_report)
}

fn of_report(_: Crew, request: Request, code: Str, number: Int) -> Growth {
  database.read(request, state => {
    report = error.found(state.reports.get((code, number)))
    radius_m = state.plot(code).layout.radius_m
      else fail error.conflict("the plot has no radius", code: "no_radius")
    var sample = Sample()
    sample.add(report, previous_date(state, code, report), radius_m)
    sample.mean()
  })
}

// Returns none for a first report.
fn previous_date(state: State, code: Str, report: Report) -> Date? {
  state.reports.read((code, report.number - 1), previous => previous.date)
}
