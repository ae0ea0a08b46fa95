// Ties the saved state to one district, which is fixed once a school has signed in.
part of state

// A school may answer from a list that it was sent before a restart, and would reject unseen a
// pupil who had been added. Answers also name pupils and schools by position. So the files can only
// be corrected until the first school signs in.
pub fn tie_to_district(district: District) {
  // It succeeds only if the saved fingerprint is this district's. That's only replaced while
  // there's no sign-in and no answer.
  claim if succeeds {
    last District.fingerprint(hashed) returned current
      and identical(hashed, district)
      and last saved_state.Database<State>.state returned found
      and (found.district_fingerprint == current or saved_state.Database.change returned _)
  }

  claim before saved_state.Database.change(_, _, _) {
    last saved_state.Database<State>.state returned found
      and not found.has_sign_in
      and found.answers.size() == 0
  }

  fingerprint = district.fingerprint()
  saved = database.state()
  if saved.district_fingerprint == fingerprint { return }
  if saved.is_district_fixed() {
    fail exit.bad_input(
      "the schools or pupils have changed, or are in another order, since a school signed in, and it may answer from the list that it was sent. Put the files back, or start over with a new --data folder and tell every school to discard its list"
    )
  }

  database.change(rules.no_caller(), (state, _) => {
    claim identical(state.answers, old state.answers) and state.district_fingerprint == fingerprint
    claim state.has_sign_in == old state.has_sign_in and identical(state.orders, old state.orders)

    state.district_fingerprint = fingerprint
  })
}

// Returns once it's on disk that the district can't change any more. After a failure, that may or
// may not have been saved.
pub fn fix_district() {
  claim if succeeds {
    last saved_state.Database<State>.state returned found
      and (found.has_sign_in or found.answers.size() > 0 or saved_state.Database.change returned _)
  }

  if database.state().is_district_fixed() { return }
  database.change(rules.no_caller(), (state, _) => {
    claim identical(state, State { ..old state, has_sign_in: true })

    state.has_sign_in = true
  })
}
