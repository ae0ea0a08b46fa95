// README.md's district. Each school has one seat, and both pupils rank north and then south.
import server/scenarios { close }
import ../support/client { lodge, sign_in }
import ../support/harness { Files, usual_tokens }

pub const files = Files {
  schools: "school,capacity\nnorth,1\nsouth,1\n",
  pupils: "pupil,ranking\nann,north south\nbo,north south\n",
}

// The same, with a third school that nobody ranks.
pub const files_with_east = Files {
  schools: "school,capacity\nnorth,1\nsouth,1\neast,1\n",
  pupils: files.pupils,
  tokens: "{usual_tokens}east 0 east-secret-0123456789\n",
}

pub const north_round_1 = "ROUND 1 1 2\nNEW ann\nNEW bo\n"

// These are round 2 and the report's rows if both schools prefer ann.
pub const north_round_2 = "ROUND 2 1 1\nHELD ann\n"
pub const rows = "ann,north,1\nbo,south,2\n"

// The school signs in, lodges the order ann, bo, and hangs up.
pub fn visit_and_lodge(school: Str) {
  _ = sign_in(school)
  _ = lodge(school, ["ann", "bo"])
  close(school)
}
