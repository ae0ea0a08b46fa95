// A school's order, while it's still arriving. An OrderDraft belongs to one connection and changes
// nothing else, so dropping it leaves the earlier order standing.
import ./district { District, PupilIndex, SchoolIndex }
import ./orders { Order, who_is }
import ./refusal { Refusal, order_refusal }
import ./rounds { Round }

const max_ids = 100_000

pub type OrderDraft {
  pub readonly district: Frozen<District>,
  pub readonly school: SchoolIndex,
  pub readonly base: Frozen<Order>?,  // the lodged order that it extends, if it's an extension
  pub readonly order: Order,

  // The ids as the school has sent them, since it began.
  pub readonly ranked: ProofOnly<List<Text>> = proof_only([]),
  pub readonly barred: ProofOnly<List<Text>> = proof_only([]),
}
  claim if @base is some(base) { @order.only_adds_to(base) }

  // The order names what its base does and the ids that were sent, and none of them twice.
  claim @order.ranked_count == (@base?.ranked_count else 0) + @ranked.size
  claim @order.barred_count == (@base?.barred_count else 0) + @barred.size
  claim every id in @barred { not @ranked.has(id) }
  claim every id: Text {
    who = who_is(id, @district, @school)
    was_named = @base is some(base) and base.names(who)
    if @ranked.has(id) or @barred.has(id) {
      @order.names(who) and not was_named
    } else {
      @order.names(who) == was_named
    }
  }

  // For anyone who may apply, it says just what the school did, with new ranks after the base's.
  claim every at, pupil in @district.pupils {
    if pupil.ranking.has(@school) {
      was_barred = @base is some(base) and base.barred.has(at)
      @order.barred.has(at) == (was_barred or @barred.has(pupil.id))
        and if @ranked.find(pupil.id) is some(position) {
          @order.ranks.get(at) is some(rank) and rank == (@base?.ranked_count else 0) + position
        } else {
          @order.ranks.get(at) == @base?.ranks.get(at)
        }
    }
  }

// What a school says of the ids that a command names.
pub type Listing = rank | bar

pub fn OrderDraft.new(take district: Frozen<District>, school: SchoolIndex) -> OrderDraft {
  claim identical(result.district, district) and result.school == school
  claim result.ranked.is_empty() and result.barred.is_empty() and not result.is_extension()

  OrderDraft { district, school, base: none, order: Order {} }
}

// Begins from the school's lodged order, if all of that was saved.
pub fn OrderDraft.extend(
  take district: Frozen<District>,
  school: SchoolIndex,
  take lodged: Frozen<Order>?,
) -> OrderDraft fails Refusal {
  claim if lodged is some(order) and order.edition is not none {
    succeeds
      and identical(result.base, lodged)
      and identical(result.district, district)
      and result.school == school
      and result.ranked.is_empty()
      and result.barred.is_empty()
  } else {
    fails Refusal.cannot_extend
  }

  base = lodged else fail Refusal.cannot_extend
  if base.edition is none { fail Refusal.cannot_extend }
  OrderDraft { district, school, base, order: base.value }
}

pub fn OrderDraft.is_extension(self) -> Bool { @base is not none }

// An extension may only replace the order that it began from. Otherwise it could undo a rank or a
// bar that another connection has lodged since.
pub fn OrderDraft.may_replace(self, lodged: Frozen<Order>?) -> Bool {
  not @is_extension() or lodged == @base
}

// Why a RANK or a BAR of these ids would be refused, if it would, from position `at` on.
pub spec fn OrderDraft.refusal_to_name(self, ids: [Text], at: Int) -> Refusal? {
  decreases ids.size - at

  id = try ids.get(at)
  if @order.names(who_is(id, @district, @school)) or ids[..at].has(id) { return :repeated }
  if @order.ranked_count + @order.barred_count + at >= max_ids { return :too_many }
  @refusal_to_name(ids, at + 1)
}

// That goes by the whole order, and by nothing but the ids that the school has sent.
pub proof fn refusals_go_by_the_ids(
  draft: OrderDraft,
  ranked: [Text],
  barred: [Text],
  ids: [Text],
  at: Int,
) {
  require draft.order.stands_for(ranked, barred, draft.district, draft.school)
  decreases ids.size - at
  claim draft.refusal_to_name(ids, at) == order_refusal(ids, at, ranked, barred)

  if 0 <= at < ids.size { refusals_go_by_the_ids(draft, ranked, barred, ids, at + 1) }
}

// Whether the school has sent just these ids since the earlier draft, to rank or to bar.
spec fn OrderDraft.has_listed(self, listing: Listing, ids: [Text], earlier: OrderDraft) -> Bool {
  match listing {
    :rank => @ranked == earlier.ranked + ids and @barred == earlier.barred
    :bar => @barred == earlier.barred + ids and @ranked == earlier.ranked
  }
}

// Ranks each id in turn at the end of the order, or bars it, and stops at the first that it can't.
pub fn OrderDraft.add(edit self, listing: Listing, ids: [Text]) fails Refusal {
  claim if (old self).refusal_to_name(ids, 0) is some(reason) { fails reason } else { succeeds }
  claim if succeeds { @has_listed(listing, ids, old self) }
  claim identical(@district, old @district) and @school == old @school
  claim identical(@base, old @base)

  for at, id in ids {
    invariant @has_listed(listing, ids[..at], old self)
    invariant (old self).refusal_to_name(ids, 0) == (old self).refusal_to_name(ids, at)

    @add_one(listing, id)
  }
}

fn OrderDraft.add_one(edit self, listing: Listing, id: Text) fails Refusal {
  claim if (old @order).names(who_is(id, @district, @school)) {
    fails Refusal.repeated
  } else if (old @order).ranked_count + (old @order).barred_count >= max_ids {
    fails Refusal.too_many
  } else {
    succeeds and @has_listed(listing, [id], old self)
  }

  claim identical(@district, old @district) and @school == old @school
  claim identical(@base, old @base)

  who = who_is(id, @district, @school)
  if @order.names(who) { fail Refusal.repeated }
  if @order.ranked_count + @order.barred_count >= max_ids { fail Refusal.too_many }

  match who {
    :may_apply(pupil) if listing is :bar => @order.barred.add(pupil)
    :may_apply(pupil) => @order.ranks[pupil] = @order.ranked_count
    :other_pupil(pupil) => @order.other_pupils.add(pupil)
    :unknown(_) => @order.unknown_ids.add(id)
  }

  if listing is :bar {
    @order.barred_count += 1
    @barred = proof_only(@barred + [id])
  } else {
    @order.ranked_count += 1
    @ranked = proof_only(@ranked + [id])
  }
}

// The school says how many it meant to rank, so that a message it forgot to send is noticed.
pub fn OrderDraft.check_count(self, ranked_count: Int) fails Refusal {
  claim if ranked_count == @order.ranked_count { succeeds } else { fails Refusal.wrong_count }

  if ranked_count != @order.ranked_count { fail Refusal.wrong_count }
}

// An order that began with ORDER stands for the ids that were sent.
pub proof fn a_whole_order_is_as_sent(draft: OrderDraft) {
  require not draft.is_extension()
  claim draft.order.stands_for(draft.ranked, draft.barred, draft.district, draft.school)
}

// An extension stands for its base's ids and then its own, so the same goes for an extension of it.
pub proof fn an_extension_is_as_if_sent_whole(draft: OrderDraft, ranked: [Text], barred: [Text]) {
  require draft.base is some(base) and base.stands_for(ranked, barred, draft.district, draft.school)
  claim draft.order.stands_for(
    ranked + draft.ranked,
    barred + draft.barred,
    draft.district,
    draft.school,
  )
}
