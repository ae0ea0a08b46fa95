// Saves the answers that the schools' standing orders give.
part of state

// Returns once the answer of each order that covers the round is on disk. If no school is needed,
// they may have answered later rounds too.
pub fn save_due_answers(round: Round) {
  // They answer that round, and any later one only by way of `fast_forward`.
  claim before State.fast_forward(_, first, _) { identical(first, round) }
  claim never uses State.add_whole_round except [State.fast_forward]
  claim if succeeds {
    last saved_state.Database<State>.state returned found
      and (not found.has_answer_due(round) or saved_state.Database.change returned _)
  }

  if not database.state().has_answer_due(round) { return }
  database.change(rules.no_caller(), (state, tx) => {
    claim before State.ask_one_order(_, answered, _, _) {
      identical(answered, round)
        or (last State.can_fast_forward(_, later) returned true and identical(answered, later))
    }

    claim state.only_gains_answers(old state)
    claim round.is_final() or not state.has_answer_due(round)
    claim every school in 0..round.applicants.size { state.follows_order(old state, round, school) }

    if round.is_final() { return }
    state.fast_forward(round, edit tx)
    for school in 0..round.applicants.size {
      invariant every earlier in 0..school {
        state.has_confirmed(round.number, earlier) or not state.order_covers(round, earlier)
      }

      state.ask_one_order(round, school, edit tx)
    }
  })
}

// An answer is due from each order that covers the round, until its school has confirmed.
fn State.has_answer_due(self, round: Round) -> Bool {
  claim result == any school in 0..round.applicants.size {
    not @has_confirmed(round.number, school) and @order_covers(round, school)
  }

  for school in 0..round.applicants.size {
    if not @has_confirmed(round.number, school) and @order_covers(round, school) { return true }
  }

  false
}

// If the school hasn't confirmed the round and its order covers it, adds that order's answer.
fn State.ask_one_order(edit self, round: Round, school: SchoolIndex, edit tx: saved_state.Tx) {
  require school < round.applicants.size
  proved require not round.is_final()
  claim identical(self, State { ..old self, answers: @answers })
  claim if not (old self).has_confirmed(round.number, school)
      and @orders.row(school) is some(order)
      and order.covers(round, school) {
    @has_answer(round.number, school, order.answer(round, school))
      and @answers.differs_only_at(old @answers, (round.number, school))
  } else {
    identical(self, old self)
  }

  if @has_confirmed(round.number, school) { return }
  order = @orders.get(school) else return
  if not order.covers(round, school) { return }

  rejected = order.answer(round, school).keys()
  @answers.insert((round.number, school), Answer { rejected })
  if rejected.is_empty() and not round.has_newcomers(school) { return }
  id = round.district.schools[school].id
  kept_count = round.applicants[school].size - rejected.size
  tx.log_after_commit(
    "{id} confirmed round {round.number} by its order: kept {kept_count}, rejected {rejected.size}"
  )
}

// Whether any answer that the school has gained in that round is the one that its order gives.
spec fn State.follows_order(self, before: State, round: Round, school: SchoolIndex) -> Bool {
  require school < round.applicants.size

  if @has_confirmed(round.number, school) and not before.has_confirmed(round.number, school) {
    before.orders.row(school) is some(order)
      and order.covers(round, school)
      and if order.answer(round, school) returns rejected {
        @has_answer(round.number, school, rejected)
      }
  }
}
