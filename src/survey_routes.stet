// The routes for a plot's open survey.
import error
import json { Json }
import time { Date }
import server/http { Request, Response }
import server/verbs { Verbs }
import ./access { Crew, Forester }
import ./decisions { Decision }
import ./plot { Plot }
import ./revision { Seen }
import ./state { database }
import ./survey { Compass, Survey }
import ./trees { Rotation }
import ./uploads { Readings, Upload }
import ./views { Review }

pub fn add_routes(edit router: http.Router<Text>) {
  router.read("GET /plots/:code/survey", show)
  router.write("DELETE /plots/:code/survey", discard)

  // With a time limit, matching a crowded plot isn't stopped for the CPU time that it takes.
  router.with(http.Options { max_body: 4 << 20, time_limit: 60s }, group => {
    group.write("POST /plots/:code/survey", upload)
    group.write("PUT /plots/:code/survey", correct)
    group.write("POST /plots/:code/survey/decisions", decide)
    group.write("PUT /plots/:code/survey/rotation", set_rotation)
  })
}

fn show(_: Crew, request: Request, code: Str) -> Review {
  database.read(request, state => views.review(state.plot(code)))
}

data NewSurvey is Json { date: Date, trees: Readings }

fn upload(caller: Crew, request: Request, code: Str, sent: NewSurvey) -> Response {
  given = Upload {
    date: sent.date,
    readings: sent.trees,
    by: access.name_of(caller),
    at: Clock.now(),
  }

  match_and_save(caller, request, code, none, plot => uploads.new_survey(plot, given))
}

data Correction is Json { revision: Seen, date: Date, trees: Readings }

fn correct(caller: Crew, request: Request, code: Str, sent: Correction) -> Response {
  (name, rank) = (access.name_of(caller), caller.role)
  given = Upload { date: sent.date, readings: sent.trees, by: name, at: Clock.now() }
  match_and_save(caller, request, code, sent.revision, plot => {
    plot.check_revision(sent.revision.number)
    access.check_may_undo(rank, name, plot.open_survey().uploaded_by)
    uploads.corrected_survey(plot, given)
  })
}

data Discard is http.Query { revision: Seen }

fn discard(caller: Crew, request: Request, code: Str, sent: Discard) -> Response {
  name = access.name_of(caller)
  database.write(request, caller, (state, _) => {
    var plot = state.plot(code)
    plot.check_revision(sent.revision.number)
    access.check_may_undo(caller.role, name, plot.open_survey().uploaded_by)
    plot.discard_survey(sent.revision)
    state.plots.put(code, plot)
    http.empty(204)
  })
}

data Decisions is Json { revision: Seen, decisions: List<Decision> }

fn decide(forester: Forester, request: Request, code: Str, sent: Decisions) -> Response {
  name = access.name_of(forester.caller)
  database.write(request, forester.caller, (state, _) => {
    var plot = state.plot(code)
    decisions.apply(edit plot, sent.revision, sent.decisions, name)
    state.plots.put(code, plot)
    http.json_of(200, views.review(plot))
  })
}

data NewRotation is Json { revision: Seen, degrees: Rotation }

fn set_rotation(forester: Forester, request: Request, code: Str, sent: NewRotation) -> Response {
  compass = Compass { rotation_deg: sent.degrees, decided_by: access.name_of(forester.caller) }
  match_and_save(forester.caller, request, code, sent.revision, plot => {
    plot.check_revision(sent.revision.number)
    uploads.turned_survey(plot, compass)
  })
}

type Matched = done(revision: Int, survey: Survey) | refused(error.Error)

// Matching may take a while, so it's done before the change, and is only saved if the plot is still
// the same. A refusal waits for the change too, so that a repeated request gets its first response.
// `seen` is none for a new survey, which replaces nothing.
fn match_and_save(
  caller: Crew,
  request: Request,
  code: Str,
  seen: Seen?,
  make_survey: pure fn(Plot) -> Survey fails error.Error,
) -> Response {
  matched = database.read(request, state => {
    plot = state.plot(code)
    Matched.done(plot.revision, make_survey(plot)) catch e { Matched.refused(e) }
  })

  database.write(request, caller, (state, _) => {
    var plot = state.plot(code)
    match matched {
      :refused(refusal) => fail refusal
      :done(revision, survey) => {
        plot.check_revision(revision)
        if seen is some(it) { plot.replace_survey(it, survey) } else { plot.start_survey(survey) }
      }
    }

    state.plots.put(code, plot)
    http.json_of(if seen is none { 201 } else { 200 }, views.review(plot))
  })
}
