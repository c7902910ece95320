import big { Nat }
import sim
import server/saved_state
import ./forecasts { Forecast }
import ./samples { nine_mounts, peer, root_mount, self_binds }
import ./state { Submission }

test "a forecast that panics ends as failed, so that it isn't tried forever" {
  sim.allow_panics(1)
  expect work_out("not a question", 10) is :failed
}

fn sent(digest: Str, cap: Cap) -> Submission {
  Submission { digest, cap, submitted_at: Moment.epoch() }
}

// Red's submission "1" of `question` was answered with `forecast` by an earlier release, which gave
// it `digest`. Its `repeat` is "2", and now takes its turn.
fn after_a_release(
  question: Question,
  digest: Str,
  forecast: Forecast,
  repeat: Submission,
  keeps_first: Bool = true,
) -> (State, access.Viewer) {
  var state = State {}
  state.answers.put(("red", digest), Private("red", Frozen.of(Answer { forecast, bytes: 70 })))
  first = Submission { ..sent(digest, forecast.cap), status: :done }
  if keeps_first { state.submissions.put(("red", "1"), Private("red", first)) }

  state.submissions.put(("red", "2"), Private("red", repeat))
  state.questions.put(("red", "2"), Private("red", json.encode(question)))
  viewer = access.writer_for(saved_state.fake_tx("red", Moment.epoch()))
  save(edit state, viewer, decide(access.next_waiting(state, "red") else panic("one is waiting")))
  (state, viewer)
}

fn forecast_of(state: State, viewer: access.Viewer, id: Str) -> Forecast? {
  (try viewer.answer(state, (try viewer.submission(state, id)).digest)).forecast
}

// The earlier release's rules made a lone root 9 mounts. The repeat was sent to it too, under
// `cap`.
fn waited_through_a_release(cap: Cap, keeps_first: Bool = true) -> (State, access.Viewer) {
  question = Question { table: [root_mount(:private)], script: [] }
  digest = digests.under_rules(3, json.encode(question))
  after_a_release(question, digest, nine_mounts(), sent(digest, cap), keeps_first)
}

test "a repeat that waited through a release follows the new rules" {
  (state, viewer) = waited_through_a_release(cap: 5)
  expect forecast_of(state, viewer, "2")?.total() == Nat.from_u64(1)
}

test "a repeat that waited through a release changes no done report, and leaves no spare answer" {
  keeps_first = each(true, false)
  (state, viewer) = waited_through_a_release(each(1..=12), keeps_first)
  expect forecast_of(state, viewer, "2")?.total() == Nat.from_u64(1)
  expect forecast_of(state, viewer, "1") == if keeps_first { some(nine_mounts()) } else { none }
  expect state.answers.all().keys().size == state.submissions.all().keys().size
}

test "a blowup that an earlier release found too complex stays so, and its repeat is above the cap" {
  question = Question { table: [root_mount(peer(1))], script: self_binds(13) }

  // That release saved no other fields of it.
  Forecast { posted, steps, .. } = forecasts.run(Host(question.table), question.script, 10_000)
  forecast = Forecast { cap: 10_000, posted, steps, is_counted: false, table: none }
  repeat = sent(questions.check(json.encode(question)).digest, 10_000)
  digest = digests.under_rules(4, json.encode(question))
  (state, viewer) = after_a_release(question, digest, forecast, repeat)

  reports =
    ["1", "2"].map(id => (forecast_of(state, viewer, id) else panic("it's done")).report(10_000))
  expect reports[0].verdict == :too_complex and reports[1].verdict == :above_cap
  expect reports.map(report => report.cause?.step) == [5, 5]
  expect reports.map(report => report.cause?.by_totals) == [none, true]
}
