// foxlog LANDMARKS [--log FILE]
//
// Loads the landmarks and any saved hunt, and then answers each line that's typed at a terminal or
// piped in.
import cli
import io
import screen_io { ScreenIo }
import terminal
import extra/prompt
import extra/term_ui { Completions }
import ./hunt_file { Journal }
import ./landmark_file { LandmarkFile, LandmarkSource }
import ./landmarks
import ./logbook { Logbook }
import ./messages { complain }
import ./records { InvalidHunt }
import ./session

// Logs the bearings of a fox hunt, and prints the fix after each one.
data Options {
  landmarks: cli.File,  // a CSV file with the columns name, east and north, in metres
  log: cli.File?,       // keep the hunt in FILE, and carry on from what it has
}

Options is cli.Cli { landmarks as "LANDMARKS", log as "--log FILE" }

fn print_resumed(book: Logbook) {
  if session.resumed(book) is some(text) { Console.print(text) }
}

// A refused line doesn't stop the rest, but it makes the exit code 1.
fn run_piped(edit book: Logbook) -> u8 {
  print_resumed(book)
  var exit_code: u8 = 0, line_number = 0
  io.each_stdin_line(line => {
    line_number += 1
    match session.respond(edit book, line.utf8_lossy()) {
      :nothing => {}
      :show(text) => Console.print("{text}\n")
      :refuse(why) => exit_code = complain(1, "line {line_number}: {why}")
    }
  })

  exit_code
}

fn answer_typed(edit book: Logbook, line: Str) {
  match session.respond(edit book, line) {
    :nothing => {}
    :show(text) => Console.print("{text}\n")
    :refuse(why) => io.print_error("Not logged: {why}\n")
  }
}

// There's no prompt, since it could reach the screen before the last answer does.
fn run_with_plain_typing(edit book: Logbook) -> u8 {
  Console.print(session.greeting(book, can_complete: false))
  print_resumed(book)
  io.each_stdin_line(line => answer_typed(edit book, line.utf8_lossy()))
  0
}

fn run_at_terminal(edit book: Logbook) -> u8 {
  var input = prompt.Input.new("fox> ", [])
  terminal.prompt(screen => with ScreenIo = screen {
    Console.print(session.greeting(book, can_complete: true))
    print_resumed(book)
    loop {
      typed = match input.read(complete: before => {
        Completions { start: 0, candidates: session.completions(book, before) }
      }) {
        :text(text) => text
        :interrupted => continue
        :eof => return 0
      }

      // A paste can hold several lines.
      for line in typed.lines() { answer_typed(edit book, line) }
    }
  })
}

fn run(edit book: Logbook) -> u8 {
  // The line editor only takes the terminal if the answers go straight to it. A program such as tee
  // would write them in raw mode, where a new line doesn't go back to the margin.
  claim before terminal.prompt(_) { Terminal.is_terminal(:output) returned true }

  if not Terminal.is_terminal(:input) { return run_piped(edit book) }
  if Terminal.is_terminal(:output) {
    return run_at_terminal(edit book) catch terminal.NoTerminal(_) { run_piped(edit book) }
  }

  if Terminal.is_terminal(:error) { run_with_plain_typing(edit book) } else { run_piped(edit book) }
}

fn run_with_file(path: Path, known: [landmarks.Landmark]) -> u8 {
  var (book, file) = hunt_file.open(path, known) catch InvalidHunt(e) {
    return complain(2, "{path}: {e.message}")
  }

  with Journal = take file { run(edit book) }
}

fn main() -> u8 {
  options = cli.read<Options>("foxlog") catch e { return cli.report(e) }
  source = LandmarkFile { path: options.landmarks.path() }
  known = source.read() catch e { return complain(2, e.message) }
  with LandmarkSource = source {
    if options.log is some(log) {
      return run_with_file(log.path(), known) catch e { complain(2, "{e}") }
    }

    var book = Logbook(known)
    run(edit book) catch e { complain(2, "{e}") }
  }
}
