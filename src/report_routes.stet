// The routes that commit a survey, and read the reports.
import error
import format
import json { Json }
import server/http { Created, Reply, Request, Response }
import server/verbs { Verbs }
import ./access { Crew, Forester }
import ./report { Report, Summary }
import ./revision { Seen }
import ./state { database }

pub fn add_routes(edit router: http.Router<Text>) {
  router.write("POST /plots/:code/reports", commit)
  router.read("GET /plots/:code/reports", list)
  router.read("GET /plots/:code/reports/:number", show)
}

data ReportView is Json { summary: Summary, report: format.Flat<Report> }

fn view(report: Report) -> ReportView {
  ReportView { summary: report.summary(), report: format.Flat(report) }
}

data Commit is Json { revision: Seen }

fn commit(forester: Forester, request: Request, code: Str, sent: Commit) -> Response {
  name = access.name_of(forester.caller)
  database.write(request, forester.caller, (state, tx) => {
    var plot = state.plot(code)
    report = plot.commit(sent.revision, name, tx.now)
    state.plots.put(code, plot)
    state.reports.insert((code, report.number), report)
    Created(view(report)).respond()
  })
}

data ReportList is Json { reports: List<Summary> }

fn list(_: Crew, request: Request, code: Str) -> ReportList {
  database.read(request, state => {
    _ = state.plot(code)
    var reports = List<Summary>()
    for row in state.reports.all().under(code) { reports.push(row.value().summary()) }
    ReportList { reports }
  })
}

fn show(_: Crew, request: Request, code: Str, number: Int) -> ReportView {
  database.read(request, state => view(error.found(state.reports.get((code, number)))))
}
