// A school's standing order, and the answers that it gives.
import ./district { PupilIndex, SchoolIndex }
import ./rounds { Rejections, Round }

pub data Order {
  ranks: Map<PupilIndex, Size> = Map(),  // The school's favorite has the lowest.
  barred: Set<PupilIndex> = Set(),
}

pub fn Order.covers(self, round: Round, school: SchoolIndex) -> Bool {
  require school < round.applicants.size

  // It has to name held pupils as well as new ones.
  claim result == every pupil, standing in round.standings {
    if standing.school == school { @ranks.has(pupil) or @barred.has(pupil) }
  }

  round.applicants[school].all(pupil => @ranks.has(pupil) or @barred.has(pupil))
}

// Returns whom the order rejects in a round that it covers.
pub fn Order.answer(self, round: Round, school: SchoolIndex) -> Rejections {
  require school < round.applicants.size

  // It rejects only applicants, keeps only those that it ranks, and has seats for them.
  claim every pupil in result { round.applicants[school].has(pupil) }
  claim every pupil in round.applicants[school] { result.has(pupil) or @ranks.has(pupil) }
  claim round.has_room(school, result)

  // A pupil whom it ranks is rejected only if every seat is filled, and by nobody ranked lower.
  claim every pupil in result {
    if @ranks.get(pupil) is some(rank) {
      round.applicants[school].count(other => not result.has(other))
          == round.district.schools[school].capacity
        and every other in round.applicants[school] {
          if not result.has(other) { @ranks.get(other) is some(better) and better <= rank }
        }
    }
  }

  applicants = round.applicants[school]
  kept = @favorites(applicants, round.district.schools[school].capacity)
  rejected = Set.of(applicants.filter(pupil => not kept.has(pupil)))
  spec staying = applicants.filter(pupil => not rejected.has(pupil))
  prove every pupil in applicants { rejected.has(pupil) == not kept.has(pupil) }
  prove staying.size <= kept.size by { pigeonhole(staying, pupil => pupil, kept.keys()) }
  prove kept.size <= staying.size by { pigeonhole(kept.keys(), pupil => pupil, staying) }
  prove applicants.count(pupil => not rejected.has(pupil)) == kept.size
  prove round.has_room(school, rejected)
  rejected
}

// The best ranked of these pupils, up to that many.
fn Order.favorites(self, pupils: [PupilIndex], count: Size) -> Set<PupilIndex> {
  proved require pupils.all_distinct(pupil => pupil)
  claim result.size <= count
  claim every pupil in result { pupils.has(pupil) and @ranks.has(pupil) }
  claim every pupil in pupils {
    if @ranks.has(pupil) and not result.has(pupil) {
      result.size == count and every other in result { @ranks[other] <= @ranks[pupil] }
    }
  }

  var ranked = pupils.filter(pupil => @ranks.has(pupil))
  ranked.sort_by_int(pupil => @ranks[pupil])
  proof permutation_distinct(pupils.filter(pupil => @ranks.has(pupil)), ranked, pupil => pupil)
  Set.of(ranked.first_items(count))
}
