// These tests break each rule in `State.rules` on purpose. The routes never do, so nothing else
// would notice if a rule were weakened or removed.
import ./samples { nine_mounts }

const waiting = Submission { digest: "digest", cap: 5, submitted_at: Moment.epoch() }
const done = Submission { ..waiting, status: :done }

fn answer() -> Frozen<Answer> { Frozen.of(Answer { forecast: nine_mounts(), bytes: 70 }) }

// The first submission is waiting, and the second is done. Nothing needs the spare rows.
fn add_rows(edit state: State, team: Str) {
  state.settings.put(team, Private(team, Settings { cap: 5 }))
  state.submissions.put((team, "1"), Private(team, waiting))
  state.submissions.put((team, "2"), Private(team, done))
  for id in ["1", "spare"] { state.questions.put((team, id), Private(team, "question")) }
  for digest in ["digest", "spare"] { state.answers.put((team, digest), Private(team, answer())) }
}

// Returns the rule that `team` breaks by this edit, starting from a State that has red's rows.
fn broken_rule(team: Str, make_edit: fn(edit State)) -> Text? {
  var before = State {}
  add_rows(edit before, "red")
  var after = copy before, tx = saved_state.fake_tx(team, Moment.epoch())
  make_edit(edit after)
  saved_state.run_rules(before, after, edit tx)
  tx.broken_rule.map(rule => "{rule}")
}

fn is_allowed(team: Str, make_edit: fn(edit State)) -> Bool { broken_rule(team, make_edit) is none }

fn State.put(edit self, id: Str, submission: Submission) {
  @submissions.put(("red", id), Private("red", submission))
}

test "a team changes only its own settings" {
  expect is_allowed("red", state => state.settings.remove("red"))
  expect not is_allowed("blue", state => state.settings.remove("red"))
  expect not is_allowed("blue", state => state.settings.put("blue", Private("red", Settings {})))
}

test "a team changes only its own forecasts" {
  team = each("red", "blue")
  expect is_allowed(team, state => state.submissions.remove(("red", "1"))) == (team == "red")
  expect is_allowed(team, state => state.questions.remove(("red", "spare"))) == (team == "red")
  expect is_allowed(team, state => state.answers.remove(("red", "spare"))) == (team == "red")
}

test "a waiting submission has its question" {
  rule = "a waiting submission has its question"
  expect broken_rule("red", state => state.questions.remove(("red", "1"))) == rule
  expect broken_rule("red", state => state.put("3", waiting)) == rule
  expect broken_rule("red", state => state.put("2", waiting)) == rule
  expect is_allowed("red", state => state.put("spare", waiting))
}

test "a done submission has its answer" {
  rule = "a done submission has its answer"
  expect broken_rule("red", state => state.answers.remove(("red", "digest"))) == rule
  expect broken_rule("red", state => state.put("1", Submission { ..done, digest: "other" })) == rule
  expect is_allowed("red", state => state.put("1", done))
  expect is_allowed("red", state => {
    for id in ["1", "2"] { state.submissions.remove(("red", id)) }
    state.answers.remove(("red", "digest"))
  })
}

test "a submission keeps the cap that its team had when it was sent" {
  rule = "a submission keeps the cap that its team had when it was sent"
  cap = each(4, 6, 10_000)
  expect broken_rule("red", state => state.put("spare", Submission { ..waiting, cap })) == rule
  expect broken_rule("red", state => {
    state.settings.put("red", Private("red", Settings { cap }))
    state.put("1", Submission { ..done, cap })
  }) == rule
}

test "a removed team's rows are deleted, and nobody else's are" {
  var state = State {}, tx = saved_state.fake_tx("red", Moment.epoch())
  for team in ["red", "blue"] { add_rows(edit state, team) }
  while state.remove_some(edit tx, "red") {}
  expect state.submissions.all().keys().map(key => key.0) == ["blue", "blue"]
  expect state.questions.all().keys().map(key => key.0) == ["blue", "blue"]
  expect state.answers.all().keys().map(key => key.0) == ["blue", "blue"]
  expect state.settings.all().keys() == ["blue"]
}
