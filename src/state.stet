// The stored data, and the rules that it follows. A team is one account, so a team's id is its
// member id.
import server/private_rows { Private }
import server/saved_state { Tx }
import server/store
import ./access { Viewer }
import ./forecasts { Forecast }

// The most mounts that a listed table may have. The highest is Linux's default fs.mount-max.
pub type Cap = Int where 1 <= it <= 100_000

pub data Settings { cap: Cap = 10_000 }

// A team, and an id or a digest.
pub type RowKey = (Text, Text)

pub type Status = waiting | done | failed

// One request for a forecast.
pub data Submission {
  digest: Text,  // Of its table and script (src/digests.stet).
  cap: Cap,      // The team's, when it was sent.
  submitted_at: Moment,
  status: Status = :waiting,
  is_reused: Bool = false,  // Whether it was answered from earlier work.
}

pub data SubmissionIndexes {
  waiting: store.Index<Text>,   // By team.
  asking: store.Index<RowKey>,  // By team and digest.
}

pub SubmissionIndexes is store.Indexes<RowKey, Private<Submission>> {
  fn add_keys(edit self, key: RowKey, row: Private<Submission>) {
    if row.read_for_index(@waiting).status is :waiting { @waiting.add(key.0) }
    @asking.add((key.0, row.read_for_index(@asking).digest))
  }
}

// `bytes` is the size of its report, which counts toward its team's quota.
pub data Answer { forecast: Forecast, bytes: Size }

pub data AnswerIndexes { bytes: store.Index<Text> }  // By team.

pub AnswerIndexes is store.Indexes<RowKey, Private<Frozen<Answer>>> {
  fn add_keys(edit self, key: RowKey, row: Private<Frozen<Answer>>) {
    @bytes.add_amount(key.0, row.read_for_index(@bytes).bytes)
  }
}

pub type State {
  // By team. A team that has changed nothing has no row.
  pub settings: store.Table<Text, Private<Settings>> = store.Table(),

  // By team and id, which is the order that they were sent in.
  pub submissions: store.Table<RowKey, Private<Submission>, store.InMemory, SubmissionIndexes> =
    store.Table(),

  // The JSON of each submission that's waiting, under the same key.
  pub questions: store.Table<RowKey, Private<Text>, store.OnDisk> = store.Table(),

  // By team and digest. One is kept for as long as a submission has its digest.
  pub answers: store.Table<RowKey, Private<Frozen<Answer>>, store.OnDisk, AnswerIndexes> =
    store.Table(),
}

pub State is store.Tables

pub const database = saved_state.Database<State>.new()

// Deletes some of a removed team's rows, and returns whether there may be more. A row on disk can
// be many megabytes, so those go one at a time. The library calls it as that team.
pub fn State.remove_some(edit self, edit tx: Tx, _team: Str) -> Bool {
  // A new table won't compile until it's listed here.
  State { settings: _, submissions: _, questions: _, answers: _ } = self

  @settings.remove(tx.user_id)
  _ = @submissions.remove_range(:under(tx.user_id))
  not @questions.remove_range(:under(tx.user_id), limit: 1).is_empty()
    or not @answers.remove_range(:under(tx.user_id), limit: 1).is_empty()
}

// Removes the answer under a team and digest, unless a submission still has that digest.
pub fn State.remove_answer_if_unasked(edit self, key: RowKey) {
  if @submissions.count_by(it => it.asking, key) == 0 { @answers.remove(key) }
}

// Whether a row is `team`'s by its key and, unless it was removed, by its owner.
fn belongs_to<T>(team: Str, key_team: Str, row: Private<T>?) -> Bool {
  key_team == team and (row is none or row?.owner == team)
}

// Whether the submission at `key`, if it's waiting, has its question.
fn State.has_question_for(self, viewer: Viewer, key: RowKey) -> Bool {
  viewer.peek(@submissions.get(key))?.status != :waiting or @questions.has(key)
}

pub State is saved_state.Stored {
  keeps_members = true
  keeps_jobs = true

  fn rules(before: State, after: State, edit tx: Tx) {
    // A new table won't compile until it's listed here.
    State { settings, submissions, questions, answers } = after
    team = tx.user_id

    only_own = settings.all_changes(before.settings, (key, _, row) => belongs_to(team, key, row))
      and submissions.all_changes(before.submissions, (key, _, row) => belongs_to(team, key.0, row))
      and questions.all_changes(before.questions, (key, _, row) => belongs_to(team, key.0, row))
      and answers.all_changes(before.answers, (key, _, row) => belongs_to(team, key.0, row))

    kept_only_own = tx.keeps_rule("a team changes only its own rows", only_own)
    proved require kept_only_own

    viewer = access.writer_for(tx)
    has_question = submissions.all_changes(
      before.submissions,
      (key, _, _) => after.has_question_for(viewer, key),
    )
      and questions.all_changes(
        before.questions,
        (key, _, _) => after.has_question_for(viewer, key),
      )

    kept_has_question = tx.keeps_rule("a waiting submission has its question", has_question)
    proved require kept_has_question

    has_answer = submissions.all_changes(before.submissions, (key, _, row) => {
      submission = viewer.peek(row) else return true
      submission.status != :done or answers.has((key.0, submission.digest))
    })
      and answers.all_changes(before.answers, (key, _, row) => {
        row is not none or submissions.count_by(it => it.asking, key) == 0
      })

    kept_has_answer = tx.keeps_rule("a done submission has its answer", has_answer)
    proved require kept_has_answer

    keeps_cap = submissions.all_changes(before.submissions, (_, old_row, new_row) => {
      submission = viewer.peek(new_row) else return true
      submission.cap == (viewer.peek(old_row)?.cap else viewer.settings(before).cap)
    })

    kept_keeps_cap =
      tx.keeps_rule("a submission keeps the cap that its team had when it was sent", keeps_cap)
    proved require kept_keeps_cap
  }
}
