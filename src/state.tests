// These tests break each rule in `State.rules` on purpose. The routes never do, so nothing else
// would notice if a rule were weakened or removed.
import big { Nat }

const submission = Submission { digest: "digest", cap: 5, submitted_at: Moment.epoch() }

fn answer() -> Frozen<Answer> {
  forecast = Forecast { cap: 5, posted: Nat.from_u64(9), steps: [], is_counted: true, table: none }
  Frozen.of(Answer { forecast, bytes: 70 })
}

fn add_rows(edit state: State, team: Str) {
  state.settings.put(team, Private(team, Settings { cap: 5 }))
  for id in ["1", "2"] {
    state.submissions.put((team, id), Private(team, submission))
    state.questions.put((team, id), Private(team, "question"))
    state.answers.put((team, id), Private(team, answer()))
  }
}

// Returns whether the rules let `team` make this edit, starting from a State that has red's rows.
fn is_allowed(team: Str, make_edit: fn(edit State)) -> Bool {
  var before = State {}
  add_rows(edit before, "red")
  var after = copy before, tx = saved_state.fake_tx(team, Moment.epoch())
  make_edit(edit after)
  saved_state.run_rules(before, after, edit tx)
  tx.broken_rule is none
}

test "a team changes only its own settings" {
  expect is_allowed("red", state => state.settings.remove("red"))
  expect not is_allowed("blue", state => state.settings.remove("red"))
  expect not is_allowed("blue", state => state.settings.put("blue", Private("red", Settings {})))
}

test "a team changes only its own forecasts" {
  team = each("red", "blue")
  expect is_allowed(team, state => state.submissions.remove(("red", "1"))) == (team == "red")
  expect is_allowed(team, state => state.questions.remove(("red", "1"))) == (team == "red")
  expect is_allowed(team, state => state.answers.remove(("red", "1"))) == (team == "red")
}

test "a removed team's rows are deleted, and nobody else's are" {
  var state = State {}, tx = saved_state.fake_tx("red", Moment.epoch())
  for team in ["red", "blue"] { add_rows(edit state, team) }
  while state.remove_some(edit tx, "red") {}
  expect state.submissions.all().keys().map(key => key.0) == ["blue", "blue"]
  expect state.questions.all().keys().map(key => key.0) == ["blue", "blue"]
  expect state.answers.all().keys().map(key => key.0) == ["blue", "blue"]
  expect state.settings.all().keys() == ["blue"]
}
