// Why the server exits without starting.
import error
import server/config

const bad_input_code = 2

// The failure for an option or a file that the district has to put right.
pub fn bad_input(take message: LogLine) -> error.Error {
  config.exit_error(bad_input_code, message)
}
