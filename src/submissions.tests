import server/saved_state
import ./samples { nine_mounts }
import ./state { Answer }

fn with_submissions(count: Int, status: Status) -> State {
  var state = State {}
  submission = Submission { digest: "digest", cap: 5, submitted_at: Moment.epoch(), status }
  for id in 0..count {
    state.submissions.insert(("red", "{id}"), Private("red", submission))
  }

  state
}

test "a team may have 100 forecasts waiting, and 10,000 in all" {
  check_room(with_submissions(99, :waiting), "red")
  check_room(with_submissions(100, :waiting), "blue")
  expect check_room(with_submissions(100, :waiting), "red") fails error.Error { status: 429, .. }

  check_room(with_submissions(9_999, :done), "red")
  expect check_room(with_submissions(10_000, :done), "red") fails error.Error { status: 409, .. }
}

test "a team whose answers have reached 1 GiB has to delete some" {
  answer = Frozen.of(Answer { forecast: nine_mounts(), bytes: 1 << 29 })
  var state = State {}
  for id in ["a", "b"] {
    check_room(state, "red")
    state.answers.insert(("red", id), Private("red", answer))
  }

  check_room(state, "blue")
  expect check_room(state, "red") fails error.Error { status: 409, .. }
}

test "a key deletes a forecast that's done or failed, and a session deletes any" {
  (status, is_key) = (each(Status.all), each(true, false))
  var state = with_submissions(1, status)
  viewer = access.writer_for(saved_state.fake_tx("red", Moment.epoch()))
  is_kept = is_key and status is :waiting
  if is_kept {
    expect remove(edit state, viewer, "0", is_key) fails error.Error { status: 409, .. }
  } else {
    remove(edit state, viewer, "0", is_key)
  }

  expect state.submissions.has(("red", "0")) == is_kept
}
