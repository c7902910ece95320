import big { Nat }
import sim
import server/saved_state
import ./forecasts { Forecast }
import ./samples { peer, rbind, root_mount }
import ./state { Submission }

test "a forecast that panics ends as failed, so that it isn't tried forever" {
  sim.allow_panics(1)
  expect work_out("not a question", 10) is :failed
}

// Red's first forecast was answered by an earlier release, whose rules made it 9 mounts. A repeat,
// under `cap`, was still waiting when this release started. It now takes its turn.
fn after_a_release(cap: Cap, keeps_first: Bool = true) -> (State, access.Viewer) {
  checked = questions.check(json.encode(Question { table: [root_mount(:private)], script: [] }))
  digest = "3:{checked.digest.cut(':').1 else panic("it starts with its version")}"
  repeat = Submission { digest, cap, submitted_at: Moment.epoch() }
  forecast = Forecast { cap: 5, posted: Nat.from_u64(9), steps: [], is_counted: true, table: none }

  var state = State {}
  state.answers.put(("red", digest), Private("red", Frozen.of(Answer { forecast, bytes: 70 })))
  state.submissions.put(("red", "1"), Private("red", Submission {
    ..repeat,
    cap: 5,
    status: :done,
  }))

  if not keeps_first { state.submissions.remove(("red", "1")) }
  state.submissions.put(("red", "2"), Private("red", repeat))
  state.questions.put(("red", "2"), Private("red", checked.text))
  viewer = access.writer_for(saved_state.fake_tx("red", Moment.epoch()))
  save(edit state, viewer, decide(access.next_waiting(state, "red") else panic("one is waiting")))
  (state, viewer)
}

fn total_of(state: State, viewer: access.Viewer, id: Str) -> Nat? {
  (try viewer.answer(state, (try viewer.submission(state, id)).digest)).forecast.total()
}

test "a repeat that waited through a release follows the new rules" {
  (state, viewer) = after_a_release(cap: 5)
  expect total_of(state, viewer, "2") == Nat.from_u64(1)
}

test "under any cap, it changes no report that's done, and leaves no answer that nobody asked for" {
  keeps_first = each(true, false)
  (state, viewer) = after_a_release(each(1..=12), keeps_first)
  expect total_of(state, viewer, "2") == Nat.from_u64(1)
  expect total_of(state, viewer, "1") == if keeps_first { some(Nat.from_u64(9)) } else { none }
  expect state.answers.all().keys().size == state.submissions.all().keys().size
}

test "a blowup that the last release found too complex stays so, and its repeat is above the cap" {
  script = List.filled_by(13, at => rbind("/", "/{at + 1}"))
  question = Question { table: [root_mount(peer(1))], script }
  checked = questions.check(json.encode(question))
  digest = "4:{checked.digest.cut(':').1 else panic("it starts with its version")}"

  // That release saved no other fields of it.
  Forecast { posted, steps, .. } = forecasts.run(Host(question.table), script, 10_000)
  forecast = Forecast { cap: 10_000, posted, steps, is_counted: false, table: none }
  first = Submission { digest, cap: 10_000, submitted_at: Moment.epoch(), status: :done }
  repeat = Submission { ..first, digest: checked.digest, status: :waiting }

  var state = State {}
  state.answers.put(("red", digest), Private("red", Frozen.of(Answer { forecast, bytes: 70 })))
  state.submissions.put(("red", "1"), Private("red", first))
  state.submissions.put(("red", "2"), Private("red", repeat))
  state.questions.put(("red", "2"), Private("red", checked.text))
  viewer = access.writer_for(saved_state.fake_tx("red", Moment.epoch()))
  save(edit state, viewer, decide(access.next_waiting(state, "red") else panic("one is waiting")))

  reports = [digest, checked.digest].map(key => {
    (viewer.answer(state, key) else panic("it's done")).forecast.report(10_000)
  })

  expect reports[0].verdict == :too_complex and reports[1].verdict == :above_cap
  expect reports.map(report => report.cause?.step) == [5, 5]
  expect reports.map(report => report.cause?.by_totals) == [none, true]
}
