// A school's answer, while it's still arriving. A Draft belongs to one connection and changes
// nothing else, so dropping it undoes the answer entirely.
import ./district { PupilIndex, SchoolIndex }
import ./refusal { Refusal, keep_refusal }
import ./rounds { Rejections, Round }

pub type Draft {
  pub readonly round: Frozen<Round>,
  pub readonly school: SchoolIndex,
  pub readonly kept: Set<PupilIndex> = Set(),
}
  claim @school < @round.applicants.size

  // An answer never exceeds the school's capacity, or names someone who didn't apply.
  claim @kept.size <= @round.district.schools[@school].capacity
  claim every pupil in @kept { @round.applicants[@school].has(pupil) }

pub fn Draft.new(take round: Frozen<Round>, school: SchoolIndex) -> Draft {
  require school < round.applicants.size
  claim identical(result.round, round) and result.school == school and result.kept.is_empty()

  Draft { round, school }
}

pub fn Draft.keep(edit self, pupil: PupilIndex) fails Refusal {
  // A school can keep any applicant once, as long as it has a seat left.
  claim succeeds
    == (@round.applicants[@school].has(pupil)
      and not (old @kept).has(pupil)
      and (old @kept).size < @round.district.schools[@school].capacity)
  claim every other: PupilIndex {
    @kept.has(other) == ((old @kept).has(other) or (succeeds and other == pupil))
  }

  claim @kept.size == (old @kept).size + if succeeds { 1 } else { 0 }
  claim identical(@round, old @round) and @school == old @school

  if @round.standings.get(pupil)?.school != @school { fail Refusal.not_applicant }
  if @kept.has(pupil) { fail Refusal.repeated }
  if @kept.size >= @round.district.schools[@school].capacity { fail Refusal.over_capacity }
  @kept.add(pupil)
}

// Why a KEEP of these pupils would be refused, if it would.
pub spec fn Draft.refusal_of(self, ids: [Text]) -> Refusal? {
  district = @round.district
  applicants = district.ids_of(@round.applicants[@school])
  keep_refusal(
    ids,
    0,
    applicants,
    district.ids_of(@kept.keys()),
    district.schools[@school].capacity,
  )
}

// Keeps each of these pupils in turn, and stops at the first that it can't.
pub fn Draft.keep_named(edit self, ids: [Text]) fails Refusal {
  claim if (old self).refusal_of(ids) is some(reason) { fails reason } else { succeeds }

  // It adds just the pupils who are named.
  claim if succeeds {
    @kept.size == (old @kept).size + ids.size and every at, pupil in @round.district.pupils {
      @kept.has(at) == ((old @kept).has(at) or ids.has(pupil.id))
    }
  }

  claim identical(@round, old @round) and @school == old @school

  spec applicants = @round.district.ids_of(@round.applicants[@school])
  spec kept = @round.district.ids_of(@kept.keys())
  spec capacity = @round.district.schools[@school].capacity
  for at, id in ids {
    invariant identical(@round, old @round) and @school == old @school
    invariant @kept.size == (old @kept).size + at
    invariant every other, pupil in @round.district.pupils {
      @kept.has(other) == ((old @kept).has(other) or ids[..at].has(pupil.id))
    }

    invariant (old self).refusal_of(ids) == keep_refusal(ids, at, applicants, kept, capacity)

    prove applicants.has(id)
      == (@round.district.find_pupil(id) is some(pupil) and @round.applicants[@school].has(pupil))
    prove kept.has(id) == (@round.district.find_pupil(id) is some(pupil) and (old @kept).has(pupil))
    @keep(@round.district.find_pupil(id) else fail Refusal.not_applicant)
  }
}

// Returns whom the finished answer rejects. The school says how many it meant to keep, so that a
// message it forgot to send doesn't reject anyone.
pub fn Draft.finish(self, kept_count: Int) -> Rejections fails Refusal {
  claim succeeds == (kept_count == @kept.size)

  // The school rejects exactly the applicants that it didn't keep, and has seats for the rest.
  claim if succeeds {
    every pupil: PupilIndex {
      result.has(pupil) == (@round.applicants[@school].has(pupil) and not @kept.has(pupil))
    }
  }

  claim if succeeds { @round.has_room(@school, result) }

  if kept_count != @kept.size { fail Refusal.wrong_count }
  applicants = @round.applicants[@school]
  rejected = Set.of(applicants.filter(pupil => not @kept.has(pupil)))
  proof pigeonhole(
    applicants.filter(pupil => not rejected.has(pupil)),
    pupil => pupil,
    @kept.keys(),
  )
  rejected
}
