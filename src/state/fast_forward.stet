// Runs many rounds in one save, for as long as the orders can answer them with no school's help.
part of state

// A save of whole rounds looks at no more than this many schools and applicants. That takes a
// small part of a second, so the connections aren't kept waiting.
const max_work_per_save = 200_000

// Answers this round and those that follow, for as long as the orders can do that alone. They may
// be tens of thousands, so they don't each wait for the disk. A round that's too busy to share a
// save is left alone.
fn State.fast_forward(edit self, from: Round, edit tx: saved_state.Tx) {
  // Each round that it answers is the one that the answers before it lead to.
  claim before State.add_whole_round(state, answered, _) {
    if replay.follows_from(from, old self) { replay.follows_from(answered, state) }
  }

  claim identical(self, old self) or @has_answers_of_orders(from)
  claim @only_gains_answers(old self)

  var work = work_of(from)
  if work > max_work_per_save or not @can_fast_forward(from) { return }
  if not @orders_rank_the_held(from) { return }

  var round = copy from
  while work <= max_work_per_save and @can_fast_forward(round) {
    // An order keeps only pupils whom it ranks, so this needn't be tested again.
    invariant ranks_the_held(@orders, round)

    // This carries the first claim from each round to the next.
    invariant if replay.follows_from(from, old self) { replay.follows_from(round, self) }
    invariant @only_gains_answers(old self)
    invariant (identical(self, old self) and identical(round, from)) or @has_answers_of_orders(from)

    spec earlier = self
    spec closed = round
    @add_whole_round(round, edit tx)
    prove if replay.follows_from(round, earlier) { replay.follows_from(round, self) } by {
      replay.later_answers_move_nobody(round, earlier, self)
    }

    prove @has_answers_of_orders(from)
    prove replay.can_close(round, self)
    _ = replay.close_round(edit round, self)
    proof the_held_stay_ranked(closed, round, self)
    work += work_of(round)
  }
}

// Adds every school's answer to one round.
fn State.add_whole_round(edit self, round: Round, edit tx: saved_state.Tx) {
  proved require @is_unanswered_and_covered(round), ranks_the_held(@orders, round)

  // Even a school that isn't asked has the very answer that its order would have given.
  claim @has_answers_of_orders(round) and @only_gains_answers(old self)
  claim every school in 0..round.applicants.size { @keeps_only_ranked(round, school) }

  for school in 0..round.applicants.size {
    invariant every other in 0..round.applicants.size {
      if round.has_newcomers(other) and other < school {
        @orders.row(other) is some(order)
          and @has_answer(round.number, other, order.answer(round, other))
      } else {
        @answers.row((round.number, other)) is none
      }
    }

    if round.has_newcomers(school) { @ask_one_order(round, school, edit tx) }
  }

  @whole_rounds.insert(round.number, WholeRound {})
  prove every school in 0..round.applicants.size {
    if not round.has_newcomers(school) and @orders.row(school) is some(order) {
      order.covers(round, school)
        and if order.answer(round, school) returns rejected { rejected.is_empty() }
    }
  } by {
    if not round.has_newcomers(school) and @orders.row(school) is some(order) {
      orders.keeps_those_it_holds(order, round, school)
    }
  }
}

// How many schools and applicants `add_whole_round` looks at.
fn work_of(round: Round) -> Int {
  var work = round.applicants.size
  for school, pupils in round.applicants {
    if round.has_newcomers(school) { work += pupils.size }
  }

  work
}

// This looks only at the schools with newcomers. `orders_rank_the_held` vouches for the others.
fn State.can_fast_forward(self, round: Round) -> Bool {
  claim if result { @is_unanswered_and_covered(round) }

  if round.is_final() or @whole_rounds.has(round.number) { return false }
  if @answers.count_under(round.number) > 0 { return false }
  for school in 0..round.applicants.size {
    if round.has_newcomers(school) and not @order_covers(round, school) { return false }
  }

  true
}

// Whether every school has an order, which ranks each pupil whom the school holds. Until a newcomer
// comes, such an order covers each round and rejects nobody, so it needn't be asked.
fn State.orders_rank_the_held(self, round: Round) -> Bool {
  claim result == ranks_the_held(@orders, round)

  for school, pupils in round.applicants {
    order = @orders.get(school) else return false
    if pupils.any(pupil => not order.ranks.has(pupil) and round.standings[pupil].is_held) {
      return false
    }
  }

  true
}

// Whether nobody has answered the round yet, and each school with newcomers has an order that can.
spec fn State.is_unanswered_and_covered(self, round: Round) -> Bool {
  not round.is_final() and every school in 0..round.applicants.size {
    not @has_confirmed(round.number, school)
      and (not round.has_newcomers(school) or @order_covers(round, school))
  }
}

spec fn ranks_the_held(orders: store.Table<Int, Frozen<Order>>, round: Round) -> Bool {
  every school, pupils in round.applicants {
    orders.row(school) is some(order) and every pupil in pupils {
      if round.standings[pupil].is_held { order.ranks.has(pupil) }
    }
  }
}

// Whether each school's order covers the round, and gives the answer that the school has saved.
spec fn State.has_answers_of_orders(self, round: Round) -> Bool {
  every school in 0..round.applicants.size {
    @has_confirmed(round.number, school)
      and @orders.row(school) is some(order)
      and order.covers(round, school)
      and if order.answer(round, school) returns rejected {
        @has_answer(round.number, school, rejected)
      }
  }
}

spec fn State.keeps_only_ranked(self, round: Round, school: SchoolIndex) -> Bool {
  require school < round.applicants.size

  @orders.row(school) is some(order) and every pupil in round.applicants[school] {
    @has_rejected(round.number, school, pupil) or order.ranks.has(pupil)
  }
}

proof fn the_held_stay_ranked(closed: Round, next: Round, saved: State) {
  require every school in 0..closed.applicants.size { saved.keeps_only_ranked(closed, school) }
  require replay.holds_only_the_kept(next, closed, saved)
  claim ranks_the_held(saved.orders, next)
}
