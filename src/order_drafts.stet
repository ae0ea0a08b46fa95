// A school's order, while it's still arriving. An OrderDraft belongs to one connection and changes
// nothing else, so dropping it leaves the earlier order standing.
import ./district { District, SchoolIndex }
import ./orders { Order }
import ./refusal { Refusal }

const max_ids = 100_000

// Every school in a city may be listing every pupil at once, so a pupil's id isn't kept as text.
pub type OrderDraft {
  pub readonly district: Frozen<District>,
  pub readonly school: SchoolIndex,
  pub readonly ranked_count: Size = 0,
  pub readonly barred_count: Size = 0,
  is_named: List<Bool>,            // for each pupil
  unknown_ids: Set<Text> = Set(),  // those that were named and are no pupil's
  order: Order = Order {},         // It leaves out anyone who can never apply to the school.
}

pub fn OrderDraft.new(take district: Frozen<District>, school: SchoolIndex) -> OrderDraft {
  is_named = List.filled(district.pupils.size, false)
  OrderDraft { district, school, is_named }
}

// Adds each id to the end of the order in turn, and stops at the first that it can't.
pub fn OrderDraft.rank_named(edit self, ids: [Text]) fails Refusal {
  for id in ids { @add(id, is_barred: false) }
}

// Bars each id in turn, and stops at the first that it can't.
pub fn OrderDraft.bar_named(edit self, ids: [Text]) fails Refusal {
  for id in ids { @add(id, is_barred: true) }
}

fn OrderDraft.has_named(self, id: Str) -> Bool {
  if @district.find_pupil(id) is some(pupil) { @is_named[pupil] } else { @unknown_ids.has(id) }
}

fn OrderDraft.add(edit self, id: Str, is_barred: Bool) fails Refusal {
  if @has_named(id) { fail Refusal.repeated }
  if @ranked_count + @barred_count >= max_ids { fail Refusal.too_many }

  if @district.find_pupil(id) is some(pupil) {
    @is_named[pupil] = true
    if @district.pupils[pupil].ranking.has(@school) {
      if is_barred { @order.barred.add(pupil) } else { @order.ranks[pupil] = @ranked_count }
    }
  } else {
    @unknown_ids.add(id)
  }

  if is_barred { @barred_count += 1 } else { @ranked_count += 1 }
}

// The school says how many it meant to rank, so that a message it forgot to send is noticed.
pub fn OrderDraft.finish(self, ranked_count: Int) -> Order fails Refusal {
  if ranked_count != @ranked_count { fail Refusal.wrong_count }
  @order
}
