import big { Nat }
import ./forecasts { Forecast }
import ./state { Answer }

fn with_submissions(count: Int, status: Status) -> State {
  var state = State {}
  submission = Submission { digest: "digest", cap: 5, submitted_at: Moment.epoch(), status }
  for id in 0..count {
    state.submissions.insert(("red", "{id}"), Private("red", submission))
  }

  state
}

test "a team may have 100 forecasts waiting, and 10,000 in all" {
  check_room(with_submissions(99, :waiting), "red")
  check_room(with_submissions(100, :waiting), "blue")
  expect check_room(with_submissions(100, :waiting), "red") fails error.Error { status: 429, .. }

  check_room(with_submissions(9_999, :done), "red")
  expect check_room(with_submissions(10_000, :done), "red") fails error.Error { status: 409, .. }
}

test "a team whose answers have reached 1 GiB has to delete some" {
  forecast = Forecast { cap: 5, posted: Nat.from_u64(9), steps: [], is_counted: true, table: none }
  var state = State {}
  for id in ["a", "b"] {
    check_room(state, "red")
    state.answers.insert(("red", id), Private("red", Frozen.of(Answer {
      forecast,
      bytes: 1 << 29,
    })))
  }

  check_room(state, "blue")
  expect check_room(state, "red") fails error.Error { status: 409, .. }
}
