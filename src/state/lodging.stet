// Saves a school's standing order.
part of state

// Makes the draft its school's order, which answers the open round if it can. Returns once both are
// on disk, and fails as `confirm` does. `seen` is any round that has been open.
pub fn lodge(draft: OrderDraft, ranked_count: Int, seen: Round) {
  // It succeeds only when the store has taken the order, and only a wrong count stops it trying.
  claim if succeeds {
    saved_state.Database.change returned _ and OrderDraft.may_replace returned true
  }

  claim succeeds or not saved_state.Database.change returned _ or fails Refusal.cannot_extend

  claim saved_state.Database.change.calls.size
    == if ranked_count == draft.order.ranked_count { 1 } else { 0 }
  claim if ranked_count != draft.order.ranked_count {
    fails Refusal.wrong_count
  } else if fails Refusal(reason) {
    reason is :cannot_extend and draft.is_extension()
  }

  draft.check_count(ranked_count)
  id = draft.district.schools[draft.school].id
  is_saved = database.change(rules.no_caller(), (state, tx) => {
    // It's refused exactly when it extends an order that's no longer the school's.
    claim result == (not draft.is_extension() or (old state).orders.row(draft.school) == draft.base)

    // An extension takes nothing from the order that it replaces.
    claim if result and draft.is_extension() {
      (old state).orders.row(draft.school) is some(earlier)
        and state.orders.row(draft.school) is some(saved)
        and saved.only_adds_to(earlier)
    }

    // The change replaces this school's order with the whole of the new one, and no other school's.
    claim if result {
      state.orders.row(draft.school) is some(saved)
        and saved.edition is not none
        and identical(saved.value, Order { ..draft.order, edition: saved.edition })
    }

    claim state.orders.differs_only_at(old state.orders, draft.school)
    claim identical(state, State { ..old state, orders: state.orders, answers: state.answers })

    // It answers the open round if the school hadn't, by the first of the two orders that covers
    // it.
    claim if result {
      last replay.catch_up(from, saved) returned open
        and identical(from, seen)
        and identical(saved, old state)
        and state.answers.differs_only_at(old state.answers, (open.number, draft.school))
        and if open.is_final() or saved.has_confirmed(open.number, draft.school) {
          identical(state.answers, saved.answers)
        } else if saved.orders.row(draft.school) is some(earlier)
            and earlier.covers(open, draft.school) {
              state.has_answer(open.number, draft.school, earlier.answer(open, draft.school))
            } else if draft.order.covers(open, draft.school) {
              state.has_answer(open.number, draft.school, draft.order.answer(open, draft.school))
            } else {
              identical(state.answers, saved.answers)
            }
    } else {
      identical(state, old state)
    }

    lodged = state.order_of(draft.school)
    if not draft.may_replace(lodged) { return false }

    // An answer may have closed that round since, even one that's still on its way to the disk.
    round = replay.catch_up(seen, state)

    // The earlier order has had that round since it opened, and WAITING may have been sent.
    if not round.is_final() { state.ask_one_order(round, draft.school, edit tx) }

    edition = (lodged?.edition else 0) + 1
    state.orders.put(draft.school, Frozen.of(Order { ..draft.order, edition }))
    barred_count = draft.order.barred_count
    tx.log_after_commit("{id} lodged an order: ranked {ranked_count}, barred {barred_count}")
    if not round.is_final() { state.ask_one_order(round, draft.school, edit tx) }
    true
  })

  if not is_saved { fail Refusal.cannot_extend }
}
