// The routes that submit, poll and delete forecasts.
import error
import json { Json }
import server/http { Request, Response, SignedIn }
import server/private_rows { Private }
import server/verbs { Verbs }
import ./access
import ./forecasts { Report }
import ./keys
import ./questions
import ./state { database, Answer, Cap, RowKey, Settings, State, Status, Submission }
import ./turns

const max_waiting = 100
const max_kept = 10_000
const max_answer_bytes = 1 << 30

// A table or a listing can have 100,000 mounts.
const large = http.Options { max_body: 24 << 20, memory: 1 << 30, cpu: 5s, time_limit: 2m }

pub fn add_routes(edit router: http.Router<Text>) {
  router.with(large, group => {
    group.with(keys.allowed, for_scripts => {
      for_scripts.write("POST /forecasts", submit)
      for_scripts.read("GET /forecasts", list)
      for_scripts.read("GET /forecasts/:id", show)
      for_scripts.write("DELETE /forecasts/:id", delete)
    })
  })
}

data View is Json {
  id: Text,
  status: Status,
  cap: Cap,
  submitted_at: Moment,
  reused: Bool,
  report: Report? = none,
}

fn view(id: Str, submission: Submission) -> View {
  Submission { status, cap, submitted_at, is_reused, .. } = submission
  View { id, status, cap, submitted_at, reused: is_reused }
}

fn submit(caller: SignedIn<Text>, request: Request, body: http.Body) -> Response {
  question = request.compute(() => questions.check(body.bytes))
  database.write(request, caller, (state, tx) => {
    viewer = access.writer_for(tx)
    check_room(state, viewer.team())

    (id, cap) = (tx.new_id(), viewer.settings(state).cap)
    submission = Submission { digest: question.digest, cap, submitted_at: tx.now }
    state.submissions.insert(viewer.key(id), Private(viewer.team(), submission))
    state.questions.insert(viewer.key(id), Private(viewer.team(), question.text))
    turns.join_line(edit tx, viewer.team())
    http.json_of(202, view(id, submission))
  })
}

fn check_room(state: State, team: Str) {
  if state.submissions.count_by(it => it.waiting, team) >= max_waiting {
    fail error.new(429, "{max_waiting} of your forecasts are waiting", code: "too_many_waiting")
  }

  if state.submissions.count_under(team) >= max_kept
      or state.answers.sum_by(it => it.bytes, team) >= max_answer_bytes {
    fail error.conflict("delete some forecasts to make room", code: "over_quota")
  }
}

fn show(caller: SignedIn<Text>, request: Request, id: Str) -> Response {
  database.read(request, state => {
    http.json_of(200, error.found(poll(state, access.viewer_for(caller), id)))
  })
}

fn poll(state: State, viewer: access.Viewer, id: Str) -> View? {
  // A report is under the cap that its submission was saved with, and not that of the earlier work.
  claim if succeeds {
    result?.cap == viewer.peek(state.submissions.row(viewer.key(id)))?.cap
  }

  claim if succeeds and result is some(shown) {
    (shown.report is not none) == (shown.status is :done)
  }

  claim if succeeds
      and result is some(shown)
      and shown.report is some(report)
      and report.total is some(total) {
    (report.verdict is :above_cap) == (total.value() > shown.cap)
  }

  claim if succeeds
      and result is some(shown)
      and shown.report is some(report)
      and report.verdict is :above_cap {
    (report.steps.last()?.total else report.posted).value() > shown.cap
  }

  claim if succeeds
      and result is some(shown)
      and shown.report is some(report)
      and report.table is not none {
    report.total is some(total) and total.value() <= shown.cap
  }

  submission = try viewer.submission(state, id)
  var shown = view(id, submission)
  if submission.status is :done {
    answer = viewer.answer(state, submission.digest) else panic("an answer outlasts its askers")
    shown.report = answer.forecast.report(submission.cap)
  }

  shown
}

// Nothing calls this. It's the proof that a poll's reply doesn't depend on another team's rows,
// whether those are added, changed or removed.
pub fn poll_ignores_others(
  edit state: State,
  viewer: access.Viewer,
  id: Str,
  key: RowKey,
  submission: Private<Submission>?,
  answer: Private<Frozen<Answer>>?,
  question: Private<Text>?,
  settings: Private<Settings>?,
) -> ProofOnly<Bool> fails nothing {
  claim result

  if key.0 == viewer.team() { return proof_only(true) }

  before = poll(state, viewer, id)
  if submission is some(row) {
    state.submissions.put(key, row)
  } else {
    state.submissions.remove(key)
  }

  if answer is some(row) { state.answers.put(key, row) } else { state.answers.remove(key) }
  if question is some(row) { state.questions.put(key, row) } else { state.questions.remove(key) }
  if settings is some(row) { state.settings.put(key.0, row) } else { state.settings.remove(key.0) }
  after = poll(state, viewer, id)
  proof_only(identical(before, after))
}

type PageSize = Int where 1 <= it <= 200
data Wanted is http.Query { from: Text = "", limit: PageSize = 50 }
data Page is Json { forecasts: List<View>, next: Text? }

// The newest is first.
fn list(caller: SignedIn<Text>, request: Request, wanted: Wanted) -> Page {
  database.read(request, state => {
    viewer = access.viewer_for(caller)
    rows = state.submissions.all().under(viewer.team()).reversed()
    page = rows.page(wanted.from, wanted.limit, ((_, id), row) => view(id, viewer.open(row)))
    Page { forecasts: page.items, next: page.next }
  })
}

fn delete(caller: SignedIn<Text>, request: Request, id: Str) -> Response {
  is_key = keys.is_key(caller)
  database.write(request, caller, (state, tx) => {
    remove(edit state, access.writer_for(tx), id, is_key)
    http.empty(204)
  })
}

fn remove(edit state: State, viewer: access.Viewer, id: Str, is_key: Bool) {
  // It's refused just if the team has no such forecast, or a key asks for one that's waiting.
  spec status = viewer.peek((old state).submissions.row(viewer.key(id)))?.status
  claim fails == (status is none or (is_key and status == :waiting))
  claim if fails { identical(state, old state) } else { not state.submissions.has(viewer.key(id)) }

  submission = error.found(viewer.submission(state, id))
  if is_key and submission.status is :waiting {
    fail error.conflict("a key can't delete a forecast that's waiting", code: "still_waiting")
  }

  asked = viewer.key(submission.digest)
  state.submissions.remove(viewer.key(id))
  state.questions.remove(viewer.key(id))
  state.remove_answer_if_unasked(asked)
}
