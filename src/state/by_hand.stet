// Saves an answer that a school has given by hand.
part of state

// Makes the draft its school's answer, and returns once that's on disk. Any failure but a Refusal
// comes from the store, and then the answer may or may not have been saved.
pub fn confirm(draft: Draft, kept_count: Int) {
  // What's saved is just the applicants that the draft left out, under its own round and school.
  claim before State.add_answer(_, number, school, pupils) {
    number == draft.round.number
      and school == draft.school
      and kept_count == draft.kept.size
      and every pupil: PupilIndex {
        pupils.has(pupil)
          == (draft.round.applicants[school].has(pupil) and not draft.kept.has(pupil))
      }
  }

  // Nobody is rejected by oversight. If the pupils who stay leave a seat empty, the school has
  // declined each of the others by name.
  claim before State.add_answer(_, _, school, pupils) {
    staying = draft.round.applicants[school].count(pupil => not pupils.has(pupil))
    if staying < draft.round.district.schools[school].capacity {
      every pupil in pupils { draft.declined.has(pupil) }
    }
  }

  // It succeeds exactly when the store has taken the answer, and only a wrong count or an
  // overlooked applicant stops it trying.
  claim succeeds == saved_state.Database.change returned _
  claim if succeeds { State.add_answer returned _ }
  claim saved_state.Database.change.calls.size
    == if kept_count == draft.kept.size and not draft.overlooks_someone() { 1 } else { 0 }

  rejected = draft.finish(kept_count).keys()
  round = draft.round.number
  id = draft.round.district.schools[draft.school].id
  database.change(rules.no_caller(), (state, tx) => {
    // The change adds that one row, and edits nothing else.
    claim state.district_fingerprint == old state.district_fingerprint
    claim state.has_sign_in == old state.has_sign_in
    claim if succeeds {
      state.answers.row((round, draft.school))?.rejected == rejected
        and state.answers.differs_only_at(old state.answers, (round, draft.school))
    }

    // A school can't answer by hand for a round that its order covers.
    claim if succeeds { not (old state).is_settled(draft.round, draft.school) }
    claim identical(state.orders, old state.orders)

    if state.is_settled(draft.round, draft.school) { fail Refusal.already_confirmed }
    state.add_answer(round, draft.school, rejected)
    tx.log_after_commit("{id} confirmed round {round}: kept {kept_count}, rejected {rejected.size}")
  })
}

fn State.add_answer(edit self, round: Int, school: SchoolIndex, rejected: [PupilIndex])
    fails Refusal {
  // A school's first answer to a round is always taken, and no later one is.
  claim succeeds == not (old self).has_confirmed(round, school)
  claim if fails { identical(self, old self) }
  claim if succeeds {
    @has_confirmed(round, school)
      and @answers.differs_only_at(old @answers, (round, school))
      and every pupil: PupilIndex { @has_rejected(round, school, pupil) == rejected.has(pupil) }
  }

  if @has_confirmed(round, school) { fail Refusal.already_confirmed }
  @answers.insert((round, school), Answer { rejected })
}
