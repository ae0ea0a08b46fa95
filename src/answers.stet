// The confirmed answers, which are all that the server saves. Each round is worked out from them.
import server/config
import server/rules
import server/saved_state
import server/store
import ./district { District, PupilIndex, SchoolIndex }
import ./drafts { Draft }
import ./refusal { Refusal }
import ./rounds { Rejections }

data Answer { rejected: List<PupilIndex> }

pub type State {
  district_fingerprint: Text = "",
  answers: store.Table<(Int, Int), Answer> = store.Table(),  // by round number and school
}

pub State is store.Tables

pub const database = saved_state.Database<State>.new()

pub State is saved_state.Stored {
  fn rules(before: State, after: State, edit tx: saved_state.Tx) {
    are_fixed = after.answers.all_old_rows(before.answers, _ => false)
    kept_are_fixed = tx.keeps_rule("a confirmed answer is never changed or removed", are_fixed)
    proved require kept_are_fixed
  }
}

// Answers name pupils and schools by position, so with other files they'd reject the wrong pupils.
// The files can still be corrected until the first school confirms.
pub fn tie_to_district(district: District) {
  fingerprint = district.fingerprint()
  saved = database.state()
  if saved.district_fingerprint == fingerprint { return }
  if saved.answers.size() > 0 {
    fail config.exit_error(
      2,
      "the schools or pupils have changed since the saved answers were given. Put the files back, or start over with a new --data folder",
    )
  }

  database.change(rules.no_caller(), (state, _) => state.district_fingerprint = fingerprint)
}

pub fn State.has_confirmed(self, round: Int, school: SchoolIndex) -> Bool {
  @answers.has((round, school))
}

pub fn State.answer_count(self, round: Int) -> Int { @answers.count_under(round) }

// Returns each school's rejections in a round, or none if any school has yet to confirm.
pub fn State.every_answer(self, round: Int, school_count: Size) -> List<Rejections>? {
  var all = List<Rejections>()
  for school in 0..school_count {
    answer = try @answers.get((round, school))
    all.push(Set.of(answer.rejected))
  }

  all
}

// Makes the draft its school's answer, and returns once that's on disk. Any failure but a Refusal
// comes from the store, and then the answer may or may not have been saved.
pub fn confirm(draft: Draft, kept_count: Int) {
  rejected = draft.finish(kept_count).keys()
  round = draft.round.number
  id = draft.round.district.schools[draft.school].id
  database.change(rules.no_caller(), (state, tx) => {
    if state.has_confirmed(round, draft.school) { fail Refusal.already_confirmed }
    state.answers.insert((round, draft.school), Answer { rejected })
    tx.log_after_commit("{id} confirmed round {round}: kept {kept_count}, rejected {rejected.size}")
  })
}
