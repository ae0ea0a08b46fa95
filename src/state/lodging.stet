// Saves a school's standing order.
part of state

// Makes the draft its school's order, which answers the open round if it can. Returns once both are
// on disk, and fails as `confirm` does. `seen` is any round that has been open.
pub fn lodge(draft: OrderDraft, ranked_count: Int, seen: Round) {
  // It succeeds only when the store has taken the order, and only a wrong count stops it trying.
  claim if succeeds {
    saved_state.Database.change returned _ and OrderDraft.may_replace returned true
  }

  claim succeeds or not saved_state.Database.change returned _ or fails Refusal.cannot_extend

  claim saved_state.Database.change.calls.size
    == if ranked_count == draft.order.ranked_count { 1 } else { 0 }
  claim if ranked_count != draft.order.ranked_count {
    fails Refusal.wrong_count
  } else if fails Refusal(reason) {
    reason is :cannot_extend and draft.is_extension()
  }

  draft.check_count(ranked_count)
  is_saved = database.change(rules.no_caller(), (state, tx) => {
    // It's refused exactly when it extends an order that's no longer the school's.
    claim result == (not draft.is_extension() or (old state).orders.row(draft.school) == draft.base)
    claim if result { state.has_lodged(draft, old state) } else { identical(state, old state) }
    claim if result {
      last replay.catch_up(from, saved) returned open
        and identical(from, seen)
        and identical(saved, old state)
        and state.has_answered_on_lodging(draft, open, saved)
    }

    if not draft.may_replace(state.order_of(draft.school)) { return false }

    // An answer may have closed that round since, even one that's still on its way to the disk.
    round = replay.catch_up(seen, state)
    state.replace_order(draft, round, edit tx)
    true
  })

  if not is_saved { fail Refusal.cannot_extend }
}

fn State.replace_order(edit self, draft: OrderDraft, open: Round, edit tx: saved_state.Tx) {
  school = draft.school
  order = draft.order

  // The earlier order has had this round since it opened, and WAITING may have been sent.
  if not open.is_final() { @ask_one_order(open, school, edit tx) }

  edition = (@order_of(school)?.edition else 0) + 1
  @orders.put(school, Frozen.of(Order { ..order, edition }))
  id = draft.district.schools[school].id
  tx.log_after_commit(
    "{id} lodged an order: ranked {order.ranked_count}, barred {order.barred_count}"
  )
  if not open.is_final() { @ask_one_order(open, school, edit tx) }
}

// The school's order is the whole of the draft, and an extension has taken nothing from the order
// that it replaced. Apart from answers, nothing else has changed.
spec fn State.has_lodged(self, draft: OrderDraft, before: State) -> Bool {
  identical(self, State { ..before, orders: @orders, answers: @answers })
    and @orders.differs_only_at(before.orders, draft.school)
    and @orders.row(draft.school) is some(saved)
    and saved.edition is not none
    and identical(saved.value, Order { ..draft.order, edition: saved.edition })
    and if draft.is_extension() {
      before.orders.row(draft.school) is some(earlier) and saved.only_adds_to(earlier)
    }
}

// If the school had yet to answer the open round, it has the answer of the first of its two orders
// that covers that round. No other answer has changed.
spec fn State.has_answered_on_lodging(self, draft: OrderDraft, open: Round, before: State) -> Bool {
  school = draft.school
  is_unchanged = identical(@answers, before.answers)
  if not @answers.differs_only_at(before.answers, (open.number, school)) { return false }
  if open.is_final() or before.has_confirmed(open.number, school) { return is_unchanged }
  if school >= open.applicants.size { return false }  // `covers` requires a known school.
  if before.orders.row(school) is some(earlier) and earlier.covers(open, school) {
    @has_answer(open.number, school, earlier.answer(open, school))
  } else if draft.order.covers(open, school) {
    @has_answer(open.number, school, draft.order.answer(open, school))
  } else {
    is_unchanged
  }
}
