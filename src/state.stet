// What the server saves: the confirmed answers, the standing orders, which district they're for,
// and where its report goes. Each round is worked out from the answers.
import server/config
import server/rules
import server/saved_state
import server/store
import ./district { District, PupilIndex, SchoolIndex }
import ./drafts { Draft }
import ./order_drafts { OrderDraft }
import ./orders { Order }
import ./refusal { Refusal }
import ./replay
import ./rounds { Rejections, Round }

// A save of whole rounds looks at no more than this many schools and applicants. That takes a
// small part of a second, so the connections aren't kept waiting.
const max_work_per_save = 200_000

data Answer { rejected: List<PupilIndex> }

// A round that the orders answered all at once. Every school has confirmed it, and one that has no
// Answer for it rejected nobody.
data WholeRound {}

pub type State {
  district_fingerprint: Text = "",
  has_sign_in: Bool = false,
  pub readonly report_path: Text = "",  // the one that the latest start accepted
  answers: store.Table<(Int, Int), Answer> = store.Table(),  // by round number and school
  orders: store.Table<Int, Frozen<Order>> = store.Table(),  // by school
  whole_rounds: store.Table<Int, WholeRound> = store.Table(),  // by round number
}

pub State is store.Tables

pub const database = saved_state.Database<State>.new()

pub State is saved_state.Stored {
  fn rules(before: State, after: State, edit tx: saved_state.Tx) {
    are_fixed = after.answers.all_old_rows(before.answers, _ => false)
      and after.whole_rounds.all_old_rows(before.whole_rounds, _ => false)
      and after.answers.all_changes(
        before.answers,
        (key, _, _) => not before.whole_rounds.has(key.0),
      )
    kept_are_fixed = tx.keeps_rule("a confirmed answer is never changed or removed", are_fixed)
    proved require kept_are_fixed

    // This is the same rule, in the form that replay.later_answers_move_nobody needs.
    if not tx.skips_proof {
      proved require after.keeps_answers_of(before)
    }

    are_kept = after.orders.all_changes(before.orders, (_, _, order) => order is not none)
    kept_are_kept = tx.keeps_rule("an order may be replaced, but is never removed", are_kept)
    proved require kept_are_kept

    are_newer = after.orders.all_changes(before.orders, (_, earlier, order) => {
      (order?.edition else 0) > (earlier?.edition else 0)
    })

    kept_are_newer = tx.keeps_rule("an order is only replaced by a later edition", are_newer)
    proved require kept_are_newer

    is_same_district =
      after.is_district_fixed() and after.district_fingerprint == before.district_fingerprint
    tx.guard_rule(
      "a fixed district stays as it is",
      not before.is_district_fixed() or is_same_district,
    )
  }
}

// Data from before sign-ins were saved can have answers and no sign-in.
pub fn State.is_district_fixed(self) -> Bool { @has_sign_in or @answers.size() > 0 }

// A school may answer from a list that it was sent before a restart, and would reject unseen a
// pupil who had been added. Answers also name pupils and schools by position. So the files can only
// be corrected until the first school signs in.
pub fn tie_to_district(district: District) {
  // It succeeds only if the saved fingerprint is this district's. That's only replaced while
  // there's no sign-in and no answer.
  claim if succeeds {
    last District.fingerprint(hashed) returned current
      and identical(hashed, district)
      and last saved_state.Database<State>.state returned found
      and (found.district_fingerprint == current or saved_state.Database.change returned _)
  }

  claim before saved_state.Database.change(_, _, _) {
    last saved_state.Database<State>.state returned found
      and not found.has_sign_in
      and found.answers.size() == 0
  }

  fingerprint = district.fingerprint()
  saved = database.state()
  if saved.district_fingerprint == fingerprint { return }
  if saved.is_district_fixed() {
    fail config.exit_error(
      2,
      "the schools or pupils have changed, or are in another order, since a school signed in, and it may answer from the list that it was sent. Put the files back, or start over with a new --data folder and tell every school to discard its list",
    )
  }

  database.change(rules.no_caller(), (state, _) => {
    claim identical(state.answers, old state.answers) and state.district_fingerprint == fingerprint
    claim state.has_sign_in == old state.has_sign_in and identical(state.orders, old state.orders)

    state.district_fingerprint = fingerprint
  })
}

pub fn remember_report_path(path: Str) {
  if database.state().report_path == path { return }
  database.change(rules.no_caller(), (state, _) => {
    claim identical(state, State { ..old state, report_path: state.report_path })

    state.report_path = path
  })
}

// Returns once it's on disk that the district can't change any more. After a failure, that may or
// may not have been saved.
pub fn fix_district() {
  claim if succeeds {
    last saved_state.Database<State>.state returned found
      and (found.has_sign_in or found.answers.size() > 0 or saved_state.Database.change returned _)
  }

  if database.state().is_district_fixed() { return }
  database.change(rules.no_caller(), (state, _) => {
    claim identical(state, State { ..old state, has_sign_in: true })

    state.has_sign_in = true
  })
}

pub fn State.has_confirmed(self, round: Int, school: SchoolIndex) -> Bool {
  claim result
    == (@answers.row((round, school)) is not none or @whole_rounds.row(round) is not none)

  @answers.has((round, school)) or @whole_rounds.has(round)
}

pub fn State.order_of(self, school: SchoolIndex) -> Frozen<Order>? {
  claim identical(result, @orders.row(school))

  @orders.get(school)
}

pub fn State.order_covers(self, round: Round, school: SchoolIndex) -> Bool {
  require school < round.applicants.size
  claim result == (@orders.row(school) is some(order) and order.covers(round, school))

  @orders.get(school) is some(order) and order.covers(round, school)
}

// Whether the school has nothing to answer by hand, in a round that has opened. That's so as soon
// as its order covers the round, since `lodge` doesn't replace an order without saving its answer.
pub fn State.is_settled(self, round: Round, school: SchoolIndex) -> Bool {
  require school < round.applicants.size
  claim if @has_confirmed(round.number, school) {
    result
  } else if round.is_final() {
    not result
  } else {
    result == (@orders.row(school) is some(order) and order.covers(round, school))
  }

  @has_confirmed(round.number, school) or (@order_covers(round, school) and not round.is_final())
}

// Whether the school has a saved answer for that round, which rejects the pupil.
pub spec fn State.has_rejected(self, round: Int, school: SchoolIndex, pupil: PupilIndex) -> Bool {
  @answers.row((round, school)) is some(answer) and answer.rejected.has(pupil)
}

pub spec fn State.keeps_answers_of(self, earlier: State) -> Bool {
  every round: Int {
    every school: SchoolIndex {
      if earlier.has_confirmed(round, school) {
        @has_confirmed(round, school)
          and @answers.row((round, school)) == earlier.answers.row((round, school))
      }
    }
  }
}

pub fn State.is_answered(self, round: Round) -> Bool {
  @whole_rounds.has(round.number) or @answers.count_under(round.number) == round.applicants.size
}

// Returns each school's rejections in a round, or none if any school has yet to confirm.
pub fn State.every_answer(self, round: Int, school_count: Size) -> List<Rejections>? {
  claim (result is not none) == every school in 0..school_count { @has_confirmed(round, school) }
  claim if result is some(found) {
    found.size == school_count and every school, rejected in found {
      every pupil: PupilIndex { rejected.has(pupil) == @has_rejected(round, school, pupil) }
    }
  }

  if not @whole_rounds.has(round) {
    for school in 0..school_count {
      if not @answers.has((round, school)) { return none }
    }
  }

  var all = List.filled(school_count, Set<PupilIndex>())
  rows = @answers.all().under(round).to_list()
  for at, (key, answer) in rows {
    invariant all.size == school_count and every school, rejected in all {
      every pupil: PupilIndex {
        rejected.has(pupil)
          == (@has_rejected(round, school, pupil) and any row in rows[..at] { row.0.1 == school })
      }
    }

    prove key.0 == round
    all[key.1] = Set.of(answer.rejected)
  }

  prove every school in 0..school_count {
    if @answers.row((round, school)) is not none { rows.map(row => row.0).has((round, school)) }
  }

  all
}

fn State.add_answer(edit self, round: Int, school: SchoolIndex, rejected: [PupilIndex])
    fails Refusal {
  // A school's first answer to a round is always taken, and no later one is.
  claim succeeds == not (old self).has_confirmed(round, school)
  claim if fails { identical(self, old self) }
  claim if succeeds {
    @has_confirmed(round, school)
      and @answers.differs_only_at(old @answers, (round, school))
      and every pupil: PupilIndex { @has_rejected(round, school, pupil) == rejected.has(pupil) }
  }

  if @has_confirmed(round, school) { fail Refusal.already_confirmed }
  @answers.insert((round, school), Answer { rejected })
}

// Makes the draft its school's answer, and returns once that's on disk. Any failure but a Refusal
// comes from the store, and then the answer may or may not have been saved.
pub fn confirm(draft: Draft, kept_count: Int) {
  // What's saved is just the applicants that the draft left out, under its own round and school.
  claim before State.add_answer(_, number, school, pupils) {
    number == draft.round.number
      and school == draft.school
      and kept_count == draft.kept.size
      and every pupil: PupilIndex {
        pupils.has(pupil)
          == (draft.round.applicants[school].has(pupil) and not draft.kept.has(pupil))
      }
  }

  // Nobody is rejected by oversight. If the pupils who stay leave a seat empty, the school has
  // declined each of the others by name.
  claim before State.add_answer(_, _, school, pupils) {
    staying = draft.round.applicants[school].count(pupil => not pupils.has(pupil))
    if staying < draft.round.district.schools[school].capacity {
      every pupil in pupils { draft.declined.has(pupil) }
    }
  }

  // It succeeds exactly when the store has taken the answer, and only a wrong count or an
  // overlooked applicant stops it trying.
  claim succeeds == saved_state.Database.change returned _
  claim if succeeds { State.add_answer returned _ }
  claim saved_state.Database.change.calls.size
    == if kept_count == draft.kept.size and not draft.overlooks_someone() { 1 } else { 0 }

  rejected = draft.finish(kept_count).keys()
  round = draft.round.number
  id = draft.round.district.schools[draft.school].id
  database.change(rules.no_caller(), (state, tx) => {
    // The change adds that one row, and edits nothing else.
    claim state.district_fingerprint == old state.district_fingerprint
    claim state.has_sign_in == old state.has_sign_in
    claim if succeeds {
      state.answers.row((round, draft.school))?.rejected == rejected
        and state.answers.differs_only_at(old state.answers, (round, draft.school))
    }

    // A school can't answer by hand for a round that its order covers.
    claim if succeeds { not (old state).is_settled(draft.round, draft.school) }
    claim identical(state.orders, old state.orders)

    if state.is_settled(draft.round, draft.school) { fail Refusal.already_confirmed }
    state.add_answer(round, draft.school, rejected)
    tx.log_after_commit("{id} confirmed round {round}: kept {kept_count}, rejected {rejected.size}")
  })
}

// Whether the school has a saved answer for that round, which rejects just these pupils.
spec fn State.has_answer(self, round: Int, school: SchoolIndex, rejected: Rejections) -> Bool {
  @has_confirmed(round, school)
    and every pupil: PupilIndex { @has_rejected(round, school, pupil) == rejected.has(pupil) }
}

// If the school hasn't confirmed the round and its order covers it, adds that order's answer.
fn State.answer_by_order(edit self, round: Round, school: SchoolIndex, edit tx: saved_state.Tx) {
  require school < round.applicants.size
  proved require not round.is_final()
  claim identical(self, State { ..old self, answers: @answers })
  claim if not (old self).has_confirmed(round.number, school)
      and @orders.row(school) is some(order)
      and order.covers(round, school) {
    @has_answer(round.number, school, order.answer(round, school))
      and @answers.differs_only_at(old @answers, (round.number, school))
  } else {
    identical(self, old self)
  }

  if @has_confirmed(round.number, school) { return }
  order = @orders.get(school) else return
  if not order.covers(round, school) { return }

  rejected = order.answer(round, school).keys()
  @answers.insert((round.number, school), Answer { rejected })
  if rejected.is_empty() and not round.has_newcomers(school) { return }
  id = round.district.schools[school].id
  kept_count = round.applicants[school].size - rejected.size
  tx.log_after_commit(
    "{id} confirmed round {round.number} by its order: kept {kept_count}, rejected {rejected.size}"
  )
}

spec fn ranks_the_held(orders: store.Table<Int, Frozen<Order>>, round: Round) -> Bool {
  every school, pupils in round.applicants {
    orders.row(school) is some(order) and every pupil in pupils {
      if round.standings[pupil].is_held { order.ranks.has(pupil) }
    }
  }
}

// Whether every school has an order, which ranks each pupil whom the school holds. Until a newcomer
// comes, such an order covers each round and rejects nobody, so it needn't be asked.
fn State.orders_rank_the_held(self, round: Round) -> Bool {
  claim result == ranks_the_held(@orders, round)

  for school, pupils in round.applicants {
    order = @orders.get(school) else return false
    if pupils.any(pupil => not order.ranks.has(pupil) and round.standings[pupil].is_held) {
      return false
    }
  }

  true
}

spec fn State.awaits_only_orders(self, round: Round) -> Bool {
  not round.is_final() and every school in 0..round.applicants.size {
    not @has_confirmed(round.number, school)
      and (not round.has_newcomers(school) or @order_covers(round, school))
  }
}

// Whether nobody has answered the round yet, and each school with newcomers has an order that can.
fn State.is_left_to_orders(self, round: Round) -> Bool {
  claim if result { @awaits_only_orders(round) }

  if round.is_final() or @whole_rounds.has(round.number) { return false }
  if @answers.count_under(round.number) > 0 { return false }
  for school in 0..round.applicants.size {
    if round.has_newcomers(school) and not @order_covers(round, school) { return false }
  }

  true
}

// Whether each school's order covers the round, and gives the answer that the school has saved.
spec fn State.has_answers_of_orders(self, round: Round) -> Bool {
  every school in 0..round.applicants.size {
    @has_confirmed(round.number, school)
      and @orders.row(school) is some(order)
      and order.covers(round, school)
      and if order.answer(round, school) returns rejected {
        @has_answer(round.number, school, rejected)
      }
  }
}

// Whether it differs from the earlier state only by answers that weren't given yet.
spec fn State.only_gains_answers(self, earlier: State) -> Bool {
  identical(self, State { ..earlier, answers: @answers, whole_rounds: @whole_rounds })
    and (every number: Int {
      if earlier.whole_rounds.row(number) is not none {
        identical(@whole_rounds.row(number), earlier.whole_rounds.row(number))
      }
    })
    and every key: (Int, Int) {
      if earlier.answers.row(key) is not none or earlier.whole_rounds.row(key.0) is not none {
        identical(@answers.row(key), earlier.answers.row(key))
      }
    }
}

spec fn State.keeps_only_ranked(self, round: Round, school: SchoolIndex) -> Bool {
  require school < round.applicants.size

  @orders.row(school) is some(order) and every pupil in round.applicants[school] {
    @has_rejected(round.number, school, pupil) or order.ranks.has(pupil)
  }
}

// Adds every school's answer.
fn State.answer_whole_round(edit self, round: Round, edit tx: saved_state.Tx) {
  proved require @awaits_only_orders(round), ranks_the_held(@orders, round)

  // Even a school that isn't asked has the very answer that its order would have given.
  claim @has_answers_of_orders(round) and @only_gains_answers(old self)
  claim every school in 0..round.applicants.size { @keeps_only_ranked(round, school) }

  for school in 0..round.applicants.size {
    invariant every other in 0..round.applicants.size {
      if round.has_newcomers(other) and other < school {
        @orders.row(other) is some(order)
          and @has_answer(round.number, other, order.answer(round, other))
      } else {
        @answers.row((round.number, other)) is none
      }
    }

    if round.has_newcomers(school) { @answer_by_order(round, school, edit tx) }
  }

  @whole_rounds.insert(round.number, WholeRound {})
  prove every school in 0..round.applicants.size {
    if not round.has_newcomers(school) and @orders.row(school) is some(order) {
      order.covers(round, school)
        and if order.answer(round, school) returns rejected { rejected.is_empty() }
    }
  } by {
    if not round.has_newcomers(school) and @orders.row(school) is some(order) {
      orders.keeps_those_it_holds(order, round, school)
    }
  }
}

// How many schools and applicants `answer_whole_round` looks at.
fn work_of(round: Round) -> Int {
  var work = round.applicants.size
  for school, pupils in round.applicants {
    if round.has_newcomers(school) { work += pupils.size }
  }

  work
}

// Answers this round and those that follow, for as long as the orders can do that alone. They may
// be tens of thousands, so they don't each wait for the disk. A round that's too busy to share a
// save is left alone.
fn State.answer_whole_rounds(edit self, from: Round, edit tx: saved_state.Tx) {
  // Each round that it answers is the one that the answers before it lead to.
  claim before State.answer_whole_round(state, answered, _) {
    if replay.follows_from(from, old self) { replay.follows_from(answered, state) }
  }

  claim identical(self, old self) or @has_answers_of_orders(from)
  claim @only_gains_answers(old self)

  var work = work_of(from)
  if work > max_work_per_save or not @is_left_to_orders(from) { return }
  if not @orders_rank_the_held(from) { return }

  var round = copy from
  while work <= max_work_per_save and @is_left_to_orders(round) {
    // An order keeps only pupils whom it ranks, so this needn't be tested again.
    invariant ranks_the_held(@orders, round)
    invariant if replay.follows_from(from, old self) { replay.follows_from(round, self) }
    invariant @only_gains_answers(old self)
    invariant (identical(self, old self) and identical(round, from)) or @has_answers_of_orders(from)

    spec earlier = self
    spec closed = round
    @answer_whole_round(round, edit tx)
    prove if replay.follows_from(round, earlier) { replay.follows_from(round, self) } by {
      replay.later_answers_move_nobody(round, earlier, self)
    }

    prove @has_answers_of_orders(from)
    prove replay.can_close(round, self)
    _ = replay.close_round(edit round, self)
    proof the_held_stay_ranked(closed, round, self)
    work += work_of(round)
  }
}

proof fn the_held_stay_ranked(closed: Round, next: Round, saved: State) {
  require every school in 0..closed.applicants.size { saved.keeps_only_ranked(closed, school) }
  require replay.holds_only_the_kept(next, closed, saved)
  claim ranks_the_held(saved.orders, next)
}

// Whether any answer that the school has gained in that round is the one that its order gives.
spec fn State.follows_order(self, before: State, round: Round, school: SchoolIndex) -> Bool {
  require school < round.applicants.size

  if @has_confirmed(round.number, school) and not before.has_confirmed(round.number, school) {
    before.orders.row(school) is some(order)
      and order.covers(round, school)
      and if order.answer(round, school) returns rejected {
        @has_answer(round.number, school, rejected)
      }
  }
}

// Returns once the answer of each order that covers the round is on disk. If no school is needed,
// they may have answered later rounds too.
pub fn answer_by_orders(round: Round) {
  // They answer that round, and any later one only by way of `answer_whole_rounds`.
  claim before State.answer_whole_rounds(_, first, _) { identical(first, round) }
  claim never uses State.answer_whole_round except [State.answer_whole_rounds]
  claim if succeeds {
    last saved_state.Database<State>.state returned found
      and (not found.awaits_an_order(round) or saved_state.Database.change returned _)
  }

  if not database.state().awaits_an_order(round) { return }
  database.change(rules.no_caller(), (state, tx) => {
    claim before State.answer_by_order(_, answered, _, _) {
      identical(answered, round)
        or (last State.is_left_to_orders(_, later) returned true and identical(answered, later))
    }

    claim state.only_gains_answers(old state)
    claim round.is_final() or not state.awaits_an_order(round)
    claim every school in 0..round.applicants.size { state.follows_order(old state, round, school) }

    if round.is_final() { return }
    state.answer_whole_rounds(round, edit tx)
    for school in 0..round.applicants.size {
      invariant every earlier in 0..school {
        state.has_confirmed(round.number, earlier) or not state.order_covers(round, earlier)
      }

      state.answer_by_order(round, school, edit tx)
    }
  })
}

fn State.awaits_an_order(self, round: Round) -> Bool {
  claim result == any school in 0..round.applicants.size {
    not @has_confirmed(round.number, school) and @order_covers(round, school)
  }

  for school in 0..round.applicants.size {
    if not @has_confirmed(round.number, school) and @order_covers(round, school) { return true }
  }

  false
}

// Makes the draft its school's order, which answers the open round if it can. Returns once both are
// on disk, and fails as `confirm` does. `seen` is any round that has been open.
pub fn lodge(draft: OrderDraft, ranked_count: Int, seen: Round) {
  // It succeeds only when the store has taken the order, and only a wrong count stops it trying.
  claim if succeeds {
    saved_state.Database.change returned _ and OrderDraft.may_replace returned true
  }

  claim succeeds or not saved_state.Database.change returned _ or fails Refusal.cannot_extend

  claim saved_state.Database.change.calls.size
    == if ranked_count == draft.order.ranked_count { 1 } else { 0 }
  claim if ranked_count != draft.order.ranked_count {
    fails Refusal.wrong_count
  } else if fails Refusal(reason) {
    reason is :cannot_extend and draft.is_extension()
  }

  draft.check_count(ranked_count)
  id = draft.district.schools[draft.school].id
  is_saved = database.change(rules.no_caller(), (state, tx) => {
    // It's refused exactly when it extends an order that's no longer the school's.
    claim result == (not draft.is_extension() or (old state).orders.row(draft.school) == draft.base)

    // An extension takes nothing from the order that it replaces.
    claim if result and draft.is_extension() {
      (old state).orders.row(draft.school) is some(earlier)
        and state.orders.row(draft.school) is some(saved)
        and saved.only_adds_to(earlier)
    }

    // The change replaces this school's order with the whole of the new one, and no other school's.
    claim if result {
      state.orders.row(draft.school) is some(saved)
        and saved.edition is not none
        and identical(saved.value, Order { ..draft.order, edition: saved.edition })
    }

    claim state.orders.differs_only_at(old state.orders, draft.school)
    claim identical(state, State { ..old state, orders: state.orders, answers: state.answers })

    // It answers the open round if the school hadn't, by the first of the two orders that covers
    // it.
    claim if result {
      last replay.catch_up(from, saved) returned open
        and identical(from, seen)
        and identical(saved, old state)
        and state.answers.differs_only_at(old state.answers, (open.number, draft.school))
        and if open.is_final() or saved.has_confirmed(open.number, draft.school) {
          identical(state.answers, saved.answers)
        } else if saved.orders.row(draft.school) is some(earlier)
            and earlier.covers(open, draft.school) {
              state.has_answer(open.number, draft.school, earlier.answer(open, draft.school))
            } else if draft.order.covers(open, draft.school) {
              state.has_answer(open.number, draft.school, draft.order.answer(open, draft.school))
            } else {
              identical(state.answers, saved.answers)
            }
    } else {
      identical(state, old state)
    }

    lodged = state.order_of(draft.school)
    if not draft.may_replace(lodged) { return false }

    // An answer may have closed that round since, even one that's still on its way to the disk.
    round = replay.catch_up(seen, state)

    // The earlier order has had that round since it opened, and WAITING may have been sent.
    if not round.is_final() { state.answer_by_order(round, draft.school, edit tx) }

    edition = (lodged?.edition else 0) + 1
    state.orders.put(draft.school, Frozen.of(Order { ..draft.order, edition }))
    barred_count = draft.order.barred_count
    tx.log_after_commit("{id} lodged an order: ranked {ranked_count}, barred {barred_count}")
    if not round.is_final() { state.answer_by_order(round, draft.school, edit tx) }
    true
  })

  if not is_saved { fail Refusal.cannot_extend }
}
