// Writes a line to standard error, under the program's name.

pub const program: Literal = "detective"

pub fn warn(message: LogLine) { Log.line("{program}: {message}") }

// Returns the exit code, for the caller to return.
pub fn report(exit_code: u8, message: LogLine) -> u8 {
  warn(message)
  exit_code
}
