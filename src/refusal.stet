// Why a command is refused. The school gets "REFUSED" and the case's name, and its unfinished
// answer is dropped.
pub type Refusal =
  | not_applicant      // It names someone who isn't before this school, or who doesn't exist.
  | repeated           // It names a pupil twice.
  | over_capacity      // It keeps more pupils than the school has seats.
  | wrong_count        // The confirmation doesn't have the number of pupils that were kept.
  | wrong_round        // That round isn't open.
  | not_begun          // No answer is under way on this connection.
  | already_confirmed  // The school has answered this round, perhaps on another connection.
