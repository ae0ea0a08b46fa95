// What the server saves: the confirmed answers, the standing orders, which district they're for,
// and where its report goes. Each round is worked out from the answers. This file has the rows,
// their rules and the ways to read them. Each kind of change has a part of its own, in state/.
part state/by_hand, state/by_order, state/fast_forward
part state/fixing, state/lodging, state/report_path

import server/rules
import server/saved_state
import server/store
import ./district { District, PupilIndex, SchoolIndex }
import ./drafts { Draft }
import ./exit
import ./order_drafts { OrderDraft }
import ./orders { Order }
import ./refusal { Refusal }
import ./replay
import ./rounds { Rejections, Round }

data Answer { rejected: List<PupilIndex> }

// A round that the orders answered all at once. Every school has confirmed it, and one that has no
// Answer for it rejected nobody.
data WholeRound {}

pub type State {
  district_fingerprint: Text = "",
  has_sign_in: Bool = false,
  pub readonly report_path: Text = "",  // the one that the latest start accepted
  answers: store.Table<(Int, Int), Answer> = store.Table(),  // by round number and school
  orders: store.Table<Int, Frozen<Order>> = store.Table(),  // by school
  whole_rounds: store.Table<Int, WholeRound> = store.Table(),  // by round number
}

pub State is store.Tables

pub const database = saved_state.Database<State>.new()

pub State is saved_state.Stored {
  fn rules(before: State, after: State, edit tx: saved_state.Tx) {
    are_fixed = after.answers.all_old_rows(before.answers, _ => false)
      and after.whole_rounds.all_old_rows(before.whole_rounds, _ => false)
      and after.answers.all_changes(
        before.answers,
        (key, _, _) => not before.whole_rounds.has(key.0),
      )
    kept_are_fixed = tx.keeps_rule("a confirmed answer is never changed or removed", are_fixed)
    proved require kept_are_fixed

    // This is the same rule, in the form that replay.later_answers_move_nobody needs.
    if not tx.skips_proof {
      proved require after.keeps_answers_of(before)
    }

    are_kept = after.orders.all_changes(before.orders, (_, _, order) => order is not none)
    kept_are_kept = tx.keeps_rule("an order may be replaced, but is never removed", are_kept)
    proved require kept_are_kept

    are_newer = after.orders.all_changes(before.orders, (_, earlier, order) => {
      (order?.edition else 0) > (earlier?.edition else 0)
    })

    kept_are_newer = tx.keeps_rule("an order is only replaced by a later edition", are_newer)
    proved require kept_are_newer

    is_same_district =
      after.is_district_fixed() and after.district_fingerprint == before.district_fingerprint
    tx.guard_rule(
      "a fixed district stays as it is",
      not before.is_district_fixed() or is_same_district,
    )
  }
}

pub fn State.has_any_answer(self) -> Bool { @answers.size() > 0 }

// Data from before sign-ins were saved can have answers and no sign-in.
pub fn State.is_district_fixed(self) -> Bool { @has_sign_in or @has_any_answer() }

pub fn State.has_confirmed(self, round: Int, school: SchoolIndex) -> Bool {
  claim result
    == (@answers.row((round, school)) is not none or @whole_rounds.row(round) is not none)

  @answers.has((round, school)) or @whole_rounds.has(round)
}

pub fn State.order_of(self, school: SchoolIndex) -> Frozen<Order>? {
  claim identical(result, @orders.row(school))

  @orders.get(school)
}

pub fn State.order_covers(self, round: Round, school: SchoolIndex) -> Bool {
  require school < round.applicants.size
  claim result == (@orders.row(school) is some(order) and order.covers(round, school))

  @orders.get(school) is some(order) and order.covers(round, school)
}

// Whether the school has nothing to answer by hand, in a round that has opened. That's so as soon
// as its order covers the round, since `lodge` doesn't replace an order without saving its answer.
pub fn State.is_settled(self, round: Round, school: SchoolIndex) -> Bool {
  require school < round.applicants.size
  claim if @has_confirmed(round.number, school) {
    result
  } else if round.is_final() {
    not result
  } else {
    result == (@orders.row(school) is some(order) and order.covers(round, school))
  }

  @has_confirmed(round.number, school) or (@order_covers(round, school) and not round.is_final())
}

// Whether the school has a saved answer for that round, which rejects the pupil.
pub spec fn State.has_rejected(self, round: Int, school: SchoolIndex, pupil: PupilIndex) -> Bool {
  @answers.row((round, school)) is some(answer) and answer.rejected.has(pupil)
}

pub spec fn State.keeps_answers_of(self, earlier: State) -> Bool {
  every round: Int {
    every school: SchoolIndex {
      if earlier.has_confirmed(round, school) {
        @has_confirmed(round, school)
          and @answers.row((round, school)) == earlier.answers.row((round, school))
      }
    }
  }
}

// Whether the school has a saved answer for that round, which rejects just these pupils.
spec fn State.has_answer(self, round: Int, school: SchoolIndex, rejected: Rejections) -> Bool {
  @has_confirmed(round, school)
    and every pupil: PupilIndex { @has_rejected(round, school, pupil) == rejected.has(pupil) }
}

// Whether it differs from the earlier state only by answers that weren't given yet.
spec fn State.only_gains_answers(self, earlier: State) -> Bool {
  identical(self, State { ..earlier, answers: @answers, whole_rounds: @whole_rounds })
    and (every number: Int {
      if earlier.whole_rounds.row(number) is not none {
        identical(@whole_rounds.row(number), earlier.whole_rounds.row(number))
      }
    })
    and every key: (Int, Int) {
      if earlier.answers.row(key) is not none or earlier.whole_rounds.row(key.0) is not none {
        identical(@answers.row(key), earlier.answers.row(key))
      }
    }
}

pub fn State.is_answered(self, round: Round) -> Bool {
  @whole_rounds.has(round.number) or @answers.count_under(round.number) == round.applicants.size
}

// Returns each school's rejections in a round, or none if any school has yet to confirm.
pub fn State.every_answer(self, round: Int, school_count: Size) -> List<Rejections>? {
  claim (result is not none) == every school in 0..school_count { @has_confirmed(round, school) }
  claim if result is some(found) {
    found.size == school_count and every school, rejected in found {
      every pupil: PupilIndex { rejected.has(pupil) == @has_rejected(round, school, pupil) }
    }
  }

  if not @whole_rounds.has(round) {
    for school in 0..school_count {
      if not @answers.has((round, school)) { return none }
    }
  }

  var all = List.filled(school_count, Set<PupilIndex>())
  rows = @answers.all().under(round).to_list()
  for at, (key, answer) in rows {
    invariant all.size == school_count and every school, rejected in all {
      every pupil: PupilIndex {
        rejected.has(pupil)
          == (@has_rejected(round, school, pupil) and any row in rows[..at] { row.0.1 == school })
      }
    }

    prove key.0 == round
    all[key.1] = Set.of(answer.rejected)
  }

  prove every school in 0..school_count {
    if @answers.row((round, school)) is not none { rows.map(row => row.0).has((round, school)) }
  }

  all
}
