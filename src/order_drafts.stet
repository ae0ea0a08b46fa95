// A school's order, while it's still arriving. An OrderDraft belongs to one connection and changes
// nothing else, so dropping it leaves the earlier order standing.
import ./district { District, PupilIndex, SchoolIndex }
import ./orders { Order, who_is }
import ./refusal { Refusal, order_refusal }
import ./rounds { Round }

const max_ids = 100_000

pub type OrderDraft {
  pub readonly district: Frozen<District>,
  pub readonly school: SchoolIndex,
  pub readonly base: Frozen<Order>,  // what it began from: the lodged order, or an empty one
  pub readonly order: Order,

  // The ids as the school has sent them, since it began.
  pub readonly ranked: ProofOnly<List<Text>> = proof_only([]),
  pub readonly barred: ProofOnly<List<Text>> = proof_only([]),
}
  claim @order.ranked_count == @ranked.size and @order.barred_count == @barred.size
  claim every id in @barred { not @ranked.has(id) }
  claim every id: Text {
    @order.names(who_is(id, @district, @school)) == (@ranked.has(id) or @barred.has(id))
  }

  // For anyone who may apply, the order says just what the school did.
  claim every at, pupil in @district.pupils {
    if pupil.ranking.has(@school) {
      @order.ranks.get(at) == @ranked.find(pupil.id)
        and @order.barred.has(at) == @barred.has(pupil.id)
    }
  }

pub fn OrderDraft.new(take district: Frozen<District>, school: SchoolIndex) -> OrderDraft {
  claim identical(result.district, district) and result.school == school
  claim result.ranked.is_empty() and result.barred.is_empty()

  OrderDraft { district, school, base: Frozen.of(Order {}), order: Order {} }
}

// Begins from the school's lodged order, if all of that was saved.
pub fn OrderDraft.extend(
  take district: Frozen<District>,
  school: SchoolIndex,
  take lodged: Frozen<Order>?,
) -> OrderDraft fails Refusal {
  base = lodged else fail Refusal.cannot_extend
  if base.edition is none { fail Refusal.cannot_extend }
  OrderDraft { district, school, base, order: base.value }
}

// An extension may only replace the order that it began from. Otherwise it could undo a rank or a
// bar that another connection has lodged since.
pub fn OrderDraft.may_replace(self, lodged: Frozen<Order>?) -> Bool {
  @base.edition is none or lodged == @base
}

// Why a RANK or a BAR of these ids would be refused, if it would.
pub spec fn OrderDraft.refusal_to_name(self, ids: [Text]) -> Refusal? {
  order_refusal(ids, 0, @ranked, @barred)
}

// Adds each id to the end of the order in turn, and stops at the first that it can't.
pub fn OrderDraft.rank_named(edit self, ids: [Text]) fails Refusal {
  claim if (old self).refusal_to_name(ids) is some(reason) { fails reason } else { succeeds }
  claim if succeeds { @ranked == old @ranked + ids and @barred == old @barred }
  claim identical(@district, old @district) and @school == old @school

  for at, id in ids {
    invariant @ranked == old @ranked + ids[..at] and @barred == old @barred
    invariant (old self).refusal_to_name(ids) == order_refusal(ids, at, old @ranked, old @barred)

    @add(id, is_barred: false)
  }
}

// Bars each id in turn, and stops at the first that it can't.
pub fn OrderDraft.bar_named(edit self, ids: [Text]) fails Refusal {
  claim if (old self).refusal_to_name(ids) is some(reason) { fails reason } else { succeeds }
  claim if succeeds { @barred == old @barred + ids and @ranked == old @ranked }
  claim identical(@district, old @district) and @school == old @school

  for at, id in ids {
    invariant @barred == old @barred + ids[..at] and @ranked == old @ranked
    invariant (old self).refusal_to_name(ids) == order_refusal(ids, at, old @ranked, old @barred)

    @add(id, is_barred: true)
  }
}

fn OrderDraft.add(edit self, id: Text, is_barred: Bool) fails Refusal {
  claim if (old @ranked).has(id) or (old @barred).has(id) {
    fails Refusal.repeated
  } else if (old @ranked).size + (old @barred).size >= max_ids {
    fails Refusal.too_many
  } else if is_barred {
    succeeds and @barred == old @barred + [id] and @ranked == old @ranked
  } else {
    succeeds and @ranked == old @ranked + [id] and @barred == old @barred
  }

  claim identical(@district, old @district) and @school == old @school

  who = who_is(id, @district, @school)
  if @order.names(who) { fail Refusal.repeated }
  if @order.ranked_count + @order.barred_count >= max_ids { fail Refusal.too_many }

  match who {
    :may_apply(pupil) if is_barred => @order.barred.add(pupil)
    :may_apply(pupil) => @order.ranks[pupil] = @order.ranked_count
    :other_pupil(pupil) => @order.other_pupils.add(pupil)
    :unknown(_) => @order.unknown_ids.add(id)
  }

  if is_barred {
    @order.barred_count += 1
    @barred = proof_only(@barred + [id])
  } else {
    @order.ranked_count += 1
    @ranked = proof_only(@ranked + [id])
  }
}

// The school says how many it meant to rank, so that a message it forgot to send is noticed.
pub fn OrderDraft.check_count(self, ranked_count: Int) fails Refusal {
  claim if ranked_count == @ranked.size { succeeds } else { fails Refusal.wrong_count }

  if ranked_count != @order.ranked_count { fail Refusal.wrong_count }
}

// This follows an applicant from the ids that the school sent to the answer that its order gives.
pub proof fn nobody_is_rejected_unfairly(draft: OrderDraft, round: Round, pupil: PupilIndex) {
  require identical(draft.district, round.district), draft.school < round.applicants.size
  require round.applicants[draft.school].has(pupil)

  spec school = draft.school
  spec pupils = round.district.pupils
  spec id = pupils[pupil].id

  // An order doesn't answer for a pupil whom the school didn't name, or keep one whom it barred.
  claim if draft.order.covers(round, school) { draft.ranked.has(id) or draft.barred.has(id) }
  claim if draft.order.answer(round, school) returns rejected {
    if draft.barred.has(id) { rejected.has(pupil) }
  }

  // Anyone else is rejected only if every seat goes to a pupil who was listed before them.
  claim if draft.order.answer(round, school) returns rejected {
    if draft.ranked.find(id) is some(rank) and rejected.has(pupil) {
      round.applicants[school].count(other => not rejected.has(other))
          == round.district.schools[school].capacity
        and every other in round.applicants[school] {
          if not rejected.has(other) {
            draft.ranked.find(pupils[other].id) is some(better) and better < rank
          }
        }
    }
  }
}

// An order covers any round in which the school has named each applicant.
pub proof fn a_full_order_covers(draft: OrderDraft, round: Round) {
  require identical(draft.district, round.district), draft.school < round.applicants.size
  require every pupil in round.applicants[draft.school] {
    id = round.district.pupils[pupil].id
    draft.ranked.has(id) or draft.barred.has(id)
  }

  claim draft.order.covers(round, draft.school)
}
