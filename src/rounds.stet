// The rules of deferred acceptance. A Round never changes: the only way to a later one is `close`,
// which takes the rejections of every school at once.
import ./district { District, PupilIndex, SchoolIndex }

// How far a pupil has got down their ranking.
pub data Standing {
  rank: Size,            // how many schools have rejected them
  school: SchoolIndex?,  // the one they're before, or none if they have no choice left
  is_held: Bool,         // whether that school kept them in the last round
}

// The applicants that one school rejects in one round.
pub type Rejections = Set<PupilIndex>

pub type Round {
  pub readonly district: Frozen<District>,
  pub readonly number: Int,
  pub readonly standings: List<Standing>,           // for each pupil
  pub readonly applicants: List<List<PupilIndex>>,  // for each school, both new and held
  newcomers: List<List<PupilIndex>>,                // for each school, those that aren't held
}
  claim @standings.size == @district.pupils.size and @applicants.size == @district.schools.size

  // A pupil is before the first school in their ranking that hasn't rejected them.
  claim every pupil, standing in @standings {
    standing.school == @district.pupils[pupil].ranking.get(standing.rank)
  }

  claim lists_each_pupil(@applicants, @standings)
  claim @newcomers.size == @applicants.size and every school, pupils in @newcomers {
    every pupil: PupilIndex {
      pupils.has(pupil) == (@applicants[school].has(pupil) and not is_held(@standings, pupil))
    }
  }

  // Each list is in the order of the pupils' file, so its order says nothing about their rankings.
  claim every pupils in @applicants { pupils.is_sorted() }

  // No school holds more pupils than it has seats.
  claim every school, pupils in @applicants {
    pupils.count(pupil => is_held(@standings, pupil)) <= @district.schools[school].capacity
  }

// Each school's list has exactly the pupils who are before it, once each.
spec fn lists_each_pupil(applicants: [List<PupilIndex>], standings: [Standing]) -> Bool {
  (every school, pupils in applicants {
    pupils.all_distinct(pupil => pupil)
      and every pupil in pupils { pupil < standings.size and standings[pupil].school == school }
  })
    and every pupil, standing in standings {
      if standing.school is some(school) {
        school < applicants.size and applicants[school].has(pupil)
      }
    }
}

spec fn is_held(standings: [Standing], pupil: Int) -> Bool {
  0 <= pupil < standings.size and standings[pupil].is_held
}

// No pupil is ever on two schools' lists, so nobody can be offered two places.
pub proof fn nobody_is_before_two_schools(
  round: Round,
  pupil: PupilIndex,
  a: SchoolIndex,
  b: SchoolIndex,
) {
  require a < round.applicants.size, b < round.applicants.size
  claim if round.applicants[a].has(pupil) and round.applicants[b].has(pupil) { a == b }
}

pub fn Round.first(take district: Frozen<District>) -> Round {
  // Everyone begins at their favorite school.
  claim result.number == 1 and identical(result.district, district)
  claim every standing in result.standings { standing.rank == 0 and not standing.is_held }

  standings =
    district.pupils.map(pupil => Standing { rank: 0, school: pupil.ranking.get(0), is_held: false })
  everyone: List<PupilIndex> = List.filled_by(standings.size, pupil => pupil)
  applicants = group_by_school(everyone, standings, district.schools.size)
  Round { district, number: 1, standings, applicants, newcomers: applicants }
}

// For each school, lists those of these pupils who are before it.
fn group_by_school(
  pupils: [PupilIndex],
  standings: [Standing],
  school_count: Size,
) -> List<List<PupilIndex>> {
  proved require pupils.all_distinct(pupil => pupil)
  proved require every standing in standings {
    if standing.school is some(school) { school < school_count }
  }

  claim result.size == school_count and every school, group in result {
    group.all_distinct(pupil => pupil) and every pupil: PupilIndex {
      group.has(pupil) == (pupils.has(pupil) and standings.get(pupil)?.school == school)
    }
  }

  claim if pupils.is_sorted() {
    every group in result { group.is_sorted() }
  }

  var groups = List.filled(school_count, List<PupilIndex>())
  for pupil in pupils {
    if standings[pupil].school is some(school) { groups[school].push(pupil) }
  }

  groups
}

// In a final round there's nothing to answer, and each school's list is the pupils that it admits.
pub fn Round.is_final(self) -> Bool {
  // Places are final exactly when each pupil is held, or has been rejected by all of their choices.
  claim result == every pupil, standing in @standings {
    standing.is_held or standing.rank >= @district.pupils[pupil].ranking.size
  }

  prove every pupils in @newcomers { pupils.is_empty() or pupils.has(pupils[0]) }
  @newcomers.all(pupils => pupils.is_empty())
}

pub fn Round.has_newcomers(self, school: SchoolIndex) -> Bool {
  require school < @applicants.size
  claim result == any pupil in @applicants[school] { not @standings[pupil].is_held }

  not @newcomers[school].is_empty()
}

// The school that holds this pupil, if one does.
pub spec fn Round.place_of(self, pupil: Int) -> SchoolIndex? {
  if is_held(@standings, pupil) { @standings[pupil].school } else { none }
}

// Whether a school has seats for all the applicants that it doesn't reject.
pub fn Round.has_room(self, school: SchoolIndex, rejected: Rejections) -> Bool {
  claim result
    == (@applicants[school].count(pupil => not rejected.has(pupil))
      <= @district.schools[school].capacity)

  (pupils, capacity) = (@applicants[school], @district.schools[school].capacity)
  pupils.size <= capacity or pupils.count(pupil => not rejected.has(pupil)) <= capacity
}

// Returns the next round. `answers` has each school's confirmed rejections. A city can need a great
// many rounds, so this reuses the lists, and looks at no pupil of a school where nobody moves.
pub fn Round.close(take self, answers: [Rejections]) -> Round {
  require answers.size == @applicants.size
  require every school, rejected in answers { @has_room(school, rejected) }
  claim result.number == @number + 1 and identical(result.district, @district)

  // A rejected pupil applies to their very next choice, and any other is held where they are.
  claim every pupil, before in @standings {
    after = result.standings[pupil]
    match before.school {
      none => after == before
      some(school) if answers[school].has(pupil) =>
        after.rank == before.rank + 1 and not after.is_held
      some(school) => after.rank == before.rank and after.school == school and after.is_held
    }
  }

  // Nobody is moved past a school that didn't reject them.
  claim every pupil, before in @standings {
    every rank, school in @district.pupils[pupil].ranking {
      if before.rank <= rank < result.standings[pupil].rank { answers[school].has(pupil) }
    }
  }

  spec before = self
  moving = @rejected_applicants(answers)
  Round { district, number, standings: stood, applicants: applied, newcomers: were_new } = take self

  // Every newcomer is first marked as held, which saves looking each up in their school's answer.
  // `move_on` then replaces the standings of all who are rejected, whether they were new or held.
  standings = move_on(hold(stood, were_new), moving, district)
  newcomers = group_by_school(moving, standings, answers.size)
  applicants = applicants_after(applied, answers, newcomers)
  prove lists_each_pupil(applicants, standings)
  prove every school, pupils in applicants {
    every pupil in pupils {
      is_held(standings, pupil) == not newcomers[school].has(pupil)
    }
  }

  prove every school, pupils in applicants {
    pupils.count(pupil => is_held(standings, pupil))
      <= before.applicants[school].count(pupil => not answers[school].has(pupil))
  } by {
    held_were_kept(pupils, standings, before.applicants[school], answers[school])
  }

  Round { district, number: number + 1, standings, applicants, newcomers }
}

// The pupils who are rejected by the school that they're before.
fn Round.rejected_applicants(self, answers: [Rejections]) -> List<PupilIndex> {
  claim result.all_distinct(pupil => pupil)
  claim every pupil: PupilIndex {
    result.has(pupil) == @is_rejected(pupil, answers, answers.size)
  }

  var pupils = List<PupilIndex>()
  for school, rejected in answers {
    for pupil in rejected {
      invariant pupils.all_distinct(other => other)
      invariant every other: PupilIndex {
        pupils.has(other)
          == @is_rejected(other, answers, if _rest.has(other) { school } else { school + 1 })
      }

      if @standings.get(pupil)?.school == school { pupils.push(pupil) }
    }
  }

  pupils
}

// Whether the pupil is before one of the first `count` schools, and it rejects them.
spec fn Round.is_rejected(self, pupil: PupilIndex, answers: [Rejections], count: Int) -> Bool {
  pupil < @standings.size
    and @standings[pupil].school is some(school)
    and school < min(count, answers.size)
    and answers[school].has(pupil)
}

fn hold(take standings: List<Standing>, newcomers: [List<PupilIndex>]) -> List<Standing> {
  claim result.size == (old standings).size and every pupil, before in old standings {
    is_new = any pupils in newcomers { pupils.has(pupil) }
    result[pupil] == Standing { ..before, is_held: before.is_held or is_new }
  }

  for pupils in newcomers {
    for pupil in pupils { standings[pupil].is_held = true }
  }

  standings
}

fn move_on(
  take standings: List<Standing>,
  moving: [PupilIndex],
  district: District,
) -> List<Standing> {
  proved require moving.all_distinct(pupil => pupil), standings.size == district.pupils.size
  claim result.size == (old standings).size and every pupil, before in old standings {
    after = result[pupil]
    if moving.has(pupil) {
      after.rank == before.rank + 1
        and after.school == district.pupils[pupil].ranking.get(after.rank)
        and not after.is_held
    } else {
      after == before
    }
  }

  for pupil in moving {
    rank = standings[pupil].rank + 1
    standings[pupil] = Standing {
      rank,
      school: district.pupils[pupil].ranking.get(rank),
      is_held: false,
    }
  }

  standings
}

// Whether `next` is in order, and has just the pupils who stay and those who arrive.
spec fn is_merged(
  next: [PupilIndex],
  pupils: [PupilIndex],
  rejected: Rejections,
  arrivals: [PupilIndex],
) -> Bool {
  next.is_sorted() and next.all_distinct(pupil => pupil) and every pupil: PupilIndex {
    next.has(pupil) == ((pupils.has(pupil) and not rejected.has(pupil)) or arrivals.has(pupil))
  }
}

spec fn can_merge(pupils: [PupilIndex], rejected: Rejections, arrivals: [PupilIndex]) -> Bool {
  pupils.is_sorted()
    and pupils.all_distinct(pupil => pupil)
    and arrivals.all_distinct(pupil => pupil)
    and every pupil in arrivals { not pupils.has(pupil) or rejected.has(pupil) }
}

fn applicants_after(
  take applicants: List<List<PupilIndex>>,
  answers: [Rejections],
  arrivals: [List<PupilIndex>],
) -> List<List<PupilIndex>> {
  proved require answers.size == applicants.size, arrivals.size == applicants.size
  proved require every school, pupils in applicants {
    can_merge(pupils, answers[school], arrivals[school])
  }

  claim result.size == answers.size and every school, pupils in old applicants {
    is_merged(result[school], pupils, answers[school], arrivals[school])
  }

  for school, rejected in answers {
    if rejected.is_empty() and arrivals[school].is_empty() { continue }
    applicants[school] = merged(applicants[school], rejected, arrivals[school])
  }

  applicants
}

fn merged(pupils: [PupilIndex], rejected: Rejections, arrivals: [PupilIndex]) -> List<PupilIndex> {
  proved require can_merge(pupils, rejected, arrivals)
  claim is_merged(result, pupils, rejected, arrivals)

  var next = pupils.filter(pupil => not rejected.has(pupil)) + arrivals
  spec unsorted = next
  prove unsorted.all_distinct(pupil => pupil)
  next.sort()
  next
}

// A school that holds only pupils whom it kept holds no more than it kept.
proof fn held_were_kept(
  pupils: [PupilIndex],
  standings: [Standing],
  applicants: [PupilIndex],
  rejected: Rejections,
) {
  require pupils.all_distinct(pupil => pupil)
  require every pupil in pupils {
    if is_held(standings, pupil) { applicants.has(pupil) and not rejected.has(pupil) }
  }

  claim pupils.count(pupil => is_held(standings, pupil))
    <= applicants.count(pupil => not rejected.has(pupil))

  pigeonhole(
    pupils.filter(pupil => is_held(standings, pupil)),
    pupil => pupil,
    applicants.filter(pupil => not rejected.has(pupil)),
  )
}
