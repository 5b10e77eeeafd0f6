// The "foxlog:" lines on standard error.
import io
import printf
import system
import unix { Stderr }

// Says what went wrong, and returns the exit code. If that can't be written, the code still tells.
pub fn complain(exit_code: u8, message: Str) -> u8 {
  io.report(exit_code, "foxlog: {system.unquoted_line(message)}")
}

// Warns of what's about to be done to a file. No exit code will tell of that, so it mustn't be done
// unless the warning was written. `io.report` doesn't say whether it was, and this fails if not.
pub fn warn_or_fail(path: Path, notice: Str) {
  line = printf.replace_control_chars("foxlog: {path}: {notice}")
  if Stderr.write("{line}\n") is :failed(reason) {
    fail io.Error { path: "standard error", reason }
  }
}
