// Runs the waiting forecasts. A team has at most one job, which runs its oldest forecast and then
// goes to the back of the line. So a team's forecasts run in order, on one worker at a time.
import cores
import error
import json
import tasks
import server/http
import server/jobs
import server/private_rows { Private }
import server/saved_state { Operator, Tx }
import server/store
import ./access
import ./digests
import ./forecasts
import ./hosts { Host }
import ./questions { Question }
import ./state { database, Answer, Cap, State, Status }

// A job holds its team's id.
data Turns {}
Turns is jobs.Queue { name = "turns" }

// A forecast's budget ends it long before these do. They're for a mistake in that budget.
const limits = tasks.Limits { cpu: :total(60s), memory: 1 << 30 }

const options = jobs.Options {
  max_concurrent: 4,
  give_up: :not_ever,
  try_timeout: 10m,
  limits: tasks.Limits { cpu: :total(2m) },
}

pub fn add_workers(edit router: http.Router<Text>) {
  database.background(edit router, operator => {
    Turns {}.run(
      database,
      :exact,
      job => take_turn(job.value),
      (state, tx, team, turn) => end_turn(edit state, edit tx, operator, team, turn),
      options,
    )
  })
}

// Call this in the change that gives a team a forecast to wait for.
pub fn join_line(edit tx: Tx, team: Str) {
  if Turns {}.count_for(tx, team) == 0 { Turns {}.add(edit tx, team, team) }
}

type Outcome = answered(Frozen<Answer>) | reused | failed
data Turn { id: Text, outcome: Outcome }

// Returns none if the team has deleted all that was waiting.
fn take_turn(team: Str) -> Turn? {
  decide(try store.read_state(database.state(), state => access.next_waiting(state, team)))
}

fn decide(next: access.Waiting) -> Turn {
  // A forecast is worked out under the cap that it was sent with.
  claim before forecasts.run(_, _, cap, _) { cap == next.cap }

  // Earlier work is used whenever it suits that cap, and only then.
  claim if succeeds {
    result.id == next.id
      and (result.outcome is :reused)
        == (next.earlier is some(earlier) and earlier.forecast.suits(next.cap))
  }

  is_answered = next.earlier is some(earlier) and earlier.forecast.suits(next.cap)
  Turn {
    id: next.id,
    outcome: if is_answered { :reused } else { work_out(next.question, next.cap) },
  }
}

// A forecast that panics or passes a limit would do so at every try, and its team's others would
// wait forever. So it ends as failed.
fn work_out(question: Str, cap: Cap) -> Outcome {
  computed = tasks.isolated(
    limits,
    () => cores.compute(() => answer(question, cap)),
  ) catch tasks.StopReport(stop) {
    if stop.out_of_shared_memory or tasks.is_canceled() { fail error.unavailable("it was stopped") }
    Log.line("a forecast failed: {stop}")
    return :failed
  }

  :answered(computed else fail error.unavailable("it was canceled"))
}

fn answer(text: Str, cap: Cap) -> Frozen<Answer> {
  question = json.decode<Question>(text) catch _ { panic("a saved question was checked") }
  host = Host(question.table) catch _ { panic("a saved table was checked") }
  forecast = forecasts.run(host, question.script, cap)
  Frozen.of(Answer { bytes: json.encode(forecast.report(cap)).size, forecast })
}

fn end_turn(edit state: State, edit tx: Tx, operator: Operator, team: Str, turn: Turn?) {
  // The forecast may have been deleted while it ran.
  if turn is some(ended) and state.submissions.has((team, ended.id)) {
    tx.act_for(operator, team)
    save(edit state, access.writer_for(tx), ended)
  }

  if state.submissions.count_by(it => it.waiting, team) > 0 { Turns {}.add(edit tx, team, team) }
}

fn save(edit state: State, viewer: access.Viewer, turn: Turn) {
  var submission = viewer.submission(state, turn.id) else panic("it was just found")
  asked = viewer.key(submission.digest)
  submission.status = match turn.outcome {
    :answered(answer) => {
      submission.digest = digests.for_new_answer(submission.digest, turn.id)
      state.answers.put(viewer.key(submission.digest), Private(viewer.team(), answer))
      Status.done
    }
    :reused => {
      if not state.answers.has(asked) { panic("an answer outlasts its askers") }
      :done
    }
    :failed => :failed
  }

  submission.is_reused = turn.outcome is :reused
  state.submissions.put(viewer.key(turn.id), Private(viewer.team(), submission))
  state.questions.remove(viewer.key(turn.id))

  // If it has just been given a digest of its own, nothing may be asking for the old answer now.
  // The condition is only for the proof that a done submission has its answer. With its old digest,
  // this submission would keep that answer anyway, but the prover can't find it in the index.
  if submission.digest != asked.1 { state.remove_answer_if_unasked(asked) }
}
