// A school's standing order, and the answers that it gives.
import bitset { BitSet }
import ./district { District, PupilIndex, SchoolIndex }
import ./rounds { Rejections, Round }

// Every school in a city may list every pupil, so a pupil's id isn't kept as text.
pub data Order {
  // Its answers come from these two, which leave out anyone who can never apply to the school.
  ranks: Map<PupilIndex, Size> = Map(),  // The school's favorite has the lowest.
  barred: Set<PupilIndex> = Set(),

  // The rest of what it names, and its totals, are only needed to add to it.
  other_pupils: BitSet = BitSet.new(),
  unknown_ids: Set<Text> = Set(),  // those that are no pupil's
  ranked_count: Size = 0,
  barred_count: Size = 0,

  // Each lodging gives the school's order the next number. One that was saved before there was an
  // EXTEND has none, and lacks the four fields above.
  edition: Int? = none,
}

// Who an id is to a school, which decides where its order keeps it.
pub type Who = may_apply(PupilIndex) | other_pupil(PupilIndex) | unknown(Str)

pub fn who_is(id: Str, district: District, school: SchoolIndex) -> Who {
  pupil = district.find_pupil(id) else return :unknown(id)
  if district.pupils[pupil].ranking.has(school) { :may_apply(pupil) } else { :other_pupil(pupil) }
}

// Whether the order ranks or bars them.
pub fn Order.names(self, who: Who) -> Bool {
  match who {
    :may_apply(pupil) => @ranks.has(pupil) or @barred.has(pupil)
    :other_pupil(pupil) => @other_pupils.has(pupil)
    :unknown(id) => @unknown_ids.has(id)
  }
}

pub fn Order.covers(self, round: Round, school: SchoolIndex) -> Bool {
  require school < round.applicants.size

  // It has to name held pupils as well as new ones.
  claim result == every pupil, standing in round.standings {
    if standing.school == school { @ranks.has(pupil) or @barred.has(pupil) }
  }

  round.applicants[school].all(pupil => @ranks.has(pupil) or @barred.has(pupil))
}

// Returns whom the order rejects in a round that it covers.
pub fn Order.answer(self, round: Round, school: SchoolIndex) -> Rejections {
  require school < round.applicants.size

  // It rejects only applicants, keeps only those that it ranks, and has seats for them.
  claim every pupil in result { round.applicants[school].has(pupil) }
  claim every pupil in round.applicants[school] { result.has(pupil) or @ranks.has(pupil) }
  claim round.has_room(school, result)

  // A pupil whom it ranks is rejected only if every seat is filled, and by nobody ranked lower.
  claim every pupil in result {
    if @ranks.get(pupil) is some(rank) {
      round.applicants[school].count(other => not result.has(other))
          == round.district.schools[school].capacity
        and every other in round.applicants[school] {
          if not result.has(other) { @ranks.get(other) is some(better) and better <= rank }
        }
    }
  }

  applicants = round.applicants[school]
  kept = @favorites(applicants, round.district.schools[school].capacity)
  rejected = Set.of(applicants.filter(pupil => not kept.has(pupil)))
  spec staying = applicants.filter(pupil => not rejected.has(pupil))
  prove every pupil in applicants { rejected.has(pupil) == not kept.has(pupil) }
  prove staying.size <= kept.size by { pigeonhole(staying, pupil => pupil, kept.keys()) }
  prove kept.size <= staying.size by { pigeonhole(kept.keys(), pupil => pupil, staying) }
  prove applicants.count(pupil => not rejected.has(pupil)) == kept.size
  prove round.has_room(school, rejected)
  rejected
}

// The best ranked of these pupils, up to that many.
fn Order.favorites(self, pupils: [PupilIndex], count: Size) -> Set<PupilIndex> {
  proved require pupils.all_distinct(pupil => pupil)
  claim result.size <= count
  claim every pupil in result { pupils.has(pupil) and @ranks.has(pupil) }
  claim every pupil in pupils {
    if @ranks.has(pupil) and not result.has(pupil) {
      result.size == count and every other in result { @ranks[other] <= @ranks[pupil] }
    }
  }

  var ranked = pupils.filter(pupil => @ranks.has(pupil))
  ranked.sort_by_int(pupil => @ranks[pupil])
  proof permutation_distinct(pupils.filter(pupil => @ranks.has(pupil)), ranked, pupil => pupil)
  Set.of(ranked.first_items(count))
}
