// Why a command is refused. The school gets "REFUSED" and the case's name, and its unfinished
// answer or order is dropped.
pub type Refusal =
  | not_applicant      // It names someone who isn't before this school, or who doesn't exist.
  | repeated           // The answer or order names someone twice, by either of its commands.
  | over_capacity      // It keeps more pupils than the school has seats.
  | too_many           // The order names more ids than it may.
  | wrong_count        // The total isn't the number of pupils that were kept, or ranked.
  | seats_free         // It leaves a seat empty, and an applicant neither kept nor declined.
  | wrong_round        // That round isn't open.
  | not_begun          // This connection has no answer, or no order, under way for the command.
  | already_confirmed  // The school has answered this round, perhaps on another connection.
  | cannot_extend      // No order is saved in full, or another has been lodged since the EXTEND.

// Why a KEEP is refused, if it is: the first thing that's wrong with the ids that it names, from
// position `at` on. This is given only what the school already knows, so a refusal that agrees with
// it can't reveal a ranking, or whether someone who didn't apply exists.
pub spec fn keep_refusal(
  named: [Text],
  at: Int,
  applicants: [Text],
  kept: [Text],
  declined: [Text],
  capacity: Int,
) -> Refusal? {
  decreases named.size - at

  id = try named.get(at)
  if not applicants.has(id) { return :not_applicant }
  if kept.has(id) or declined.has(id) or named[..at].has(id) { return :repeated }
  if kept.size + at >= capacity { return :over_capacity }
  keep_refusal(named, at + 1, applicants, kept, declined, capacity)
}

// The same for a DECLINE, which takes no seat.
pub spec fn decline_refusal(
  named: [Text],
  at: Int,
  applicants: [Text],
  kept: [Text],
  declined: [Text],
) -> Refusal? {
  decreases named.size - at

  id = try named.get(at)
  if not applicants.has(id) { return :not_applicant }
  if kept.has(id) or declined.has(id) or named[..at].has(id) { return :repeated }
  decline_refusal(named, at + 1, applicants, kept, declined)
}

// The same for a RANK or a BAR. This is given only the ids that the school has sent, so a refusal
// that agrees with it can't reveal whether one is a pupil's, or how anyone ranked the school.
pub spec fn order_refusal(named: [Text], at: Int, ranked: [Text], barred: [Text]) -> Refusal? {
  decreases named.size - at

  id = try named.get(at)
  if ranked.has(id) or barred.has(id) or named[..at].has(id) { return :repeated }
  if ranked.size + barred.size + at + 1 > 100_000 { return :too_many }
  order_refusal(named, at + 1, ranked, barred)
}
