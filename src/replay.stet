// Works out the rounds from the saved answers, and from nothing else.
import ./district { District, PupilIndex, SchoolIndex }
import ./rounds { Round }
import ./state { State }

// How far down their ranking a pupil is in a round. They move one step for each earlier round in
// which the school that they were before confirmed that it rejects them.
pub spec fn rank_in(number: Int, pupil: PupilIndex, ranking: [SchoolIndex], saved: State) -> Int {
  claim 0 <= result <= ranking.size

  if number <= 1 { return 0 }
  rank = rank_in(number - 1, pupil, ranking, saved)
  school = ranking.get(rank) else return rank
  if saved.has_rejected(number - 1, school, pupil) { rank + 1 } else { rank }
}

// Every school confirmed each earlier round, and those answers put each pupil where they are.
pub spec fn follows_from(round: Round, saved: State) -> Bool {
  round.number >= 1
    and (every number in 1..round.number {
      every school in 0..round.district.schools.size { saved.has_confirmed(number, school) }
    })
    and every pupil, standing in round.standings {
      ranking = round.district.pupils[pupil].ranking
      has_stayed =
        round.number > 1 and standing.rank == rank_in(round.number - 1, pupil, ranking, saved)
      standing.rank == rank_in(round.number, pupil, ranking, saved)
        and standing.is_held == (has_stayed and standing.rank < ranking.size)
    }
}

pub spec fn can_close(round: Round, saved: State) -> Bool {
  not round.is_final()
    and every school in 0..round.district.schools.size { saved.has_confirmed(round.number, school) }
}

// Replays the saved answers, up to the first round that's final or lacks one.
pub fn latest_round(take district: Frozen<District>, saved: State) -> Round {
  claim identical(result.district, district)
  claim follows_from(result, saved) and not can_close(result, saved)

  catch_up(Round.first(district), saved)
}

// The same, from a round that has been reached already.
pub fn catch_up(take from: Round, saved: State) -> Round {
  claim identical(result.district, from.district) and not can_close(result, saved)
  claim if follows_from(from, saved) { follows_from(result, saved) }
  claim if not can_close(from, saved) { identical(result, from) }

  var round = from
  while close_round(edit round, saved) {}

  round
}

// Whoever is held in the next round was before the same school, whose answer didn't reject them.
pub spec fn holds_only_the_kept(next: Round, closed: Round, saved: State) -> Bool {
  identical(next.district, closed.district) and every pupil, standing in next.standings {
    if standing.is_held and standing.school is some(school) {
      closed.standings[pupil].school == school
        and not saved.has_rejected(closed.number, school, pupil)
    }
  }
}

// Moves on to the next round, or returns false.
pub fn close_round(edit round: Round, saved: State) -> Bool {
  // A round closes when every school has confirmed, and no sooner.
  claim result == can_close(old round, saved)
  claim if result {
    round.number == (old round).number + 1 and holds_only_the_kept(round, old round, saved)
  } else {
    identical(round, old round)
  }

  claim if follows_from(old round, saved) { follows_from(round, saved) }

  if round.is_final() { return false }
  answers = saved.every_answer(round.number, round.district.schools.size) else return false

  // allow(slow-guard): saved answers are checked to fit, which only loops for a school that's over.
  round = round.close(answers)
  true
}

// No pupil skips a choice: each school that they've moved past has a saved answer that rejects
// them.
pub proof fn nobody_skips_a_choice(round: Round, saved: State, pupil: PupilIndex) {
  require follows_from(round, saved), pupil < round.standings.size
  claim every rank, school in round.district.pupils[pupil].ranking {
    if rank < round.standings[pupil].rank {
      any number in 1..round.number { saved.has_rejected(number, school, pupil) }
    }
  }

  passed_schools_rejected(round.number, pupil, round.district.pupils[pupil].ranking, saved)
}

proof fn passed_schools_rejected(
  last: Int,
  pupil: PupilIndex,
  ranking: [SchoolIndex],
  saved: State,
) {
  claim every rank, school in ranking {
    if rank < rank_in(last, pupil, ranking, saved) {
      any number in 1..last { saved.has_rejected(number, school, pupil) }
    }
  }

  if last > 1 { passed_schools_rejected(last - 1, pupil, ranking, saved) }
}

// A round still follows from the saved answers after more are added, which is all that
// `State.rules` allows. So what holds of the round that the server starts in holds of each later
// one.
pub proof fn later_answers_move_nobody(round: Round, saved: State, later: State) {
  require follows_from(round, saved), later.keeps_answers_of(saved)
  claim follows_from(round, later)
}
