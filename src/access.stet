// Who may see what. Other modules look inside rows only through these functions.
import server/http
import server/private_rows { Private, Reader }
import server/saved_state { Tx }
import ./digests
import ./state { Answer, Cap, RowKey, Settings, State, Submission }

// The right to read one team's rows.
pub check Viewer { reader: Reader }

pub fn viewer_for(caller: http.SignedIn<Text>) -> Viewer {
  claim result.reader.owner == caller.id

  Viewer { reader: private_rows.read_as(caller.id) }
}

// The team that a change is for, which a handler can't set.
pub fn writer_for(tx: Tx) -> Viewer {
  claim result.reader.owner == tx.user_id

  Viewer { reader: private_rows.read_as(tx.user_id) }
}

pub fn Viewer.team(self) -> Str { @reader.owner }

pub fn Viewer.key(self, id: Str) -> RowKey { (@team(), id) }

// Reads a row that was found under the viewer's team.
pub fn Viewer.open<T: Copy>(self, row: Private<T>) -> T {
  claim row.owner == @reader.owner

  row.read(@reader) else panic("a row belongs to the team in its key")
}

// Reads a row if it's there and is the team's. This is for the rules, which mustn't panic.
pub fn Viewer.peek<T: Copy>(self, row: Private<T>?) -> T? { (try row).read(@reader) }

pub fn Viewer.settings(self, state: State) -> Settings {
  @open(state.settings.get(@team()) else return Settings {})
}

pub fn Viewer.submission(self, state: State, id: Str) -> Submission? {
  @open(try state.submissions.get(@key(id)))
}

pub fn Viewer.answer(self, state: State, digest: Str) -> Frozen<Answer>? {
  @open(try state.answers.get(@key(digest)))
}

// `earlier` is the team's last answer to the same table and script, under today's rules.
pub data Waiting { id: Text, cap: Cap, question: Text, earlier: Frozen<Answer>? }

// A team's oldest waiting forecast, for the workers, which have no caller.
pub fn next_waiting(state: State, team: Str) -> Waiting? {
  // It has the cap that it was saved with, whatever the team's is now.
  claim if result is some(next) {
    state.submissions.row((team, next.id))?.read(private_rows.read_as(team))?.cap == next.cap
  }

  viewer = Viewer { reader: private_rows.read_as(team) }
  (key, row) = try state.submissions.all_with_key(it => it.waiting, team).limit(1).to_list().first()
  question = state.questions.get(key) else panic("a waiting submission has its question")
  Submission { cap, digest, .. } = viewer.open(row)
  earlier = if digests.is_current(digest) { viewer.answer(state, digest) } else { none }
  Waiting { id: key.1, cap, question: viewer.open(question), earlier }
}
