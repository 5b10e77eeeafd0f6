// foxlog LANDMARKS
//
// Loads the landmarks, and then answers each line of standard input.
import cli
import io
import system
import ./landmarks { InvalidList }
import ./logbook { Logbook }
import ./session

// Logs the bearings of a fox hunt, and prints the fix after each one.
data Options {
  landmarks: cli.File,  // a CSV file with the columns name, east and north, in metres
}

Options is cli.Cli { landmarks as "LANDMARKS" }

fn complain(exit_code: u8, message: Str) -> u8 {
  io.report(exit_code, "foxlog: {system.unquoted_line(message)}")
}

// A refused line doesn't stop the rest, but it makes the exit code 1.
fn run_piped(edit book: Logbook) -> u8 {
  var exit_code: u8 = 0, line_number = 0
  io.each_stdin_line(line => {
    line_number += 1
    match session.respond(edit book, line.utf8_lossy()) {
      :nothing => {}
      :show(text) => Console.print("{text}\n")
      :refuse(why) => exit_code = complain(1, "line {line_number}: {why}")
    }
  })

  exit_code
}

fn main() -> u8 {
  options = cli.read<Options>("foxlog") catch e { return cli.report(e) }
  path = options.landmarks.path()
  text = io.read_text(path) catch e { return complain(2, "{e}") }
  var book = Logbook(landmarks.parse(text)) catch InvalidList(e) {
    return complain(2, "{path}: {e.message}")
  }

  run_piped(edit book) catch e { complain(2, "{e}") }
}
