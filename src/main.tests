// These tests run the real main on a simulated machine, with lines piped in. The helpers here also
// serve the tests in scenes/, which have a file for each other subject.
import extra/tui
import server/scenarios {
  CommandResult, HostProcess, becomes_true, main_host, read_file, run_command, start_command,
}
import unix { FakeStderr, Stderr }
import ./fixtures { example }

const places = """
  name,east,north
  Water Tower,2000,1000
  North Car Park,-1000,2000
  South Car Park,3000,-500
  Old Mill,3000,3000
  Old Forge,0,0
  """

// The arguments of a run that keeps its hunt.
pub const kept = "example.csv --log hunt.log"

pub const the_two = "tower 22.5 2\nnorth 132:30 3\n"
pub const the_three = "{the_two}church 74 3\n"
pub const the_four = "{the_three}mill 290 2\n"
pub const four_listed = """
  #1 Water Tower 22.5° ±2.0°
  #2 North Car Park 132.5° ±3.0°
  #3 St Anne's Church 74.0° ±3.0°
  #4 Old Mill 290.0° ±2.0°
  """

// Runs the scene on a machine that has the tool and three lists of landmarks.
pub fn with_tool(scene: fn()) {
  files = [
    ("places.csv", places),
    ("example.csv", example),
    ("twice.csv", "name,east,north\nMill,0,0\nmill,1,1"),
  ]
  scenarios.run(main, autostart: false, files: files.map(x => (x.0, x.1.bytes)), scene)
}

// Starts a run, and pipes in these bearings. The run is left going.
pub fn start_with(arguments: Str, lines: Str) -> HostProcess {
  app = start_command(arguments)
  for line in lines.lines() { expect pipe_in(app, line).starts_with("#") }
  app
}

// Pipes in one line, and returns its answer or its refusal.
pub fn pipe_in(app: HostProcess, line: Str) -> Text {
  (answered, refused) = (app.stdout().size, app.stderr().size)
  app.type_text("{line}\n")
  expect becomes_true(1s, () => app.stdout().size > answered or app.stderr().size > refused)
  "{app.stdout()[answered..]}{app.stderr()[refused..]}"
}

pub fn screen(app: HostProcess) -> Text {
  var pane = tui.Pane.new(80, 24, 0)
  _ = pane.push(app.terminal_output().bytes)
  pane.frame(0).text()
}

// Types the keys, and waits for the screen to show the text.
pub fn press(app: HostProcess, keys: Str, expected: Str) {
  app.type_text(keys)
  _ = becomes_true(1s, () => screen(app).contains(expected))
  expect screen(app).contains(expected)
}

// Carries on with the kept hunt, and returns what's printed. No line may be refused.
pub fn resume(input: Str = "") -> Text {
  result = run_command(kept, input: input)
  expect result.exit_code == 0 and result.stderr == ""
  result.stdout
}

pub fn saved_hunt() -> Text { read_file("hunt.log") else panic("the hunt was saved") }

// The fake disk keeps a file that was removed while it was open, under a key that no path can have.
pub fn files_now() -> Map<Text, List<u8>> {
  var files = main_host().edit_disk(disk => copy disk.files)
  files.retain((path, _) => not path.starts_with("\u{0}"))
  files
}

// The run has to exit with 2, and change no file. Returns the reason that it gives.
pub fn refusal_to_start(arguments: Str) -> Text {
  before = files_now()
  result = run_command(arguments, input: "mast 211 3\n")
  expect result.exit_code == 2 and result.stdout == "" and files_now() == before
  result.stderr
}

// The notice of a torn end is no part of the hunt's state. Other messages still get through.
pub fn main_without_notice() -> u8 {
  with Stderr = FakeStderr.new() { main() }
}

test "each entry is answered with the fix" with scenarios {
  expected = """
    #1 Water Tower 0.0° ±2.0°
    No fix: it takes at least two bearings.

    #2 North Car Park 90.0° ±1.0°
    Fix: 2000 E, 2000 N, from 2 of 2 bearings
    Ellipse (1σ): ±52 m along 0°/180°, ±35 m across
    Set aside: none


    """
  with_tool(() => {
    expect run_command("places.csv", input: "tower 360 2\r\n\nnorth 89°58' ±1")
      == CommandResult { stdout: expected }
  })
}

test "a refused line is reported, and the rest are logged" with scenarios {
  input = "park 10 2\nchurch\u{1b} 10 2\nmill 10\nmill 1o 2\nmill 10 0\nmill 10 2\n"
  errors = """
    foxlog: line 1: "park" could be North Car Park or South Car Park
    foxlog: line 2: no landmark matches "church\u{fffd}"
    foxlog: line 3: something is missing. Enter LANDMARK BEARING ACCURACY, as in: tower 47.5 3
    foxlog: line 4: "1o" isn't a bearing, such as 47.5 or 47:30. Enter LANDMARK BEARING ACCURACY, as in: tower 47.5 3
    foxlog: line 5: "0" isn't an accuracy from 0.1 to 180 degrees. Enter LANDMARK BEARING ACCURACY, as in: tower 47.5 3

    """
  with_tool(() => {
    expect run_command("places.csv", input: input) == CommandResult {
      exit_code: 1,
      stdout: "#1 Old Mill 10.0° ±2.0°\nNo fix: it takes at least two bearings.\n\n",
      stderr: errors,
    }
  })
}

test "a damaged line is logged or refused" (position: u8, new_byte: u8?) with scenarios {
  var input = copy "old mill 47° 30' ±2.5".bytes
  index = Int(position) % input.size
  if new_byte is some(byte) { input[index] = byte } else { input.truncate(index + 1) }
  with_tool(() => {
    result = run_command("places.csv", input: input)
    expect result.stdout.starts_with("#1 Old Mill ") or result.stderr.starts_with("foxlog: line ")
    expect result.exit_code == if result.stderr.is_empty() { 0 } else { 1 }
  })
}

test "a run doesn't start without a good list of landmarks" with scenarios {
  with_tool(() => {
    expect run_command("").exit_code == 2
    expect run_command("x")
      == CommandResult { exit_code: 2, stderr: "foxlog: \"x\": no such file or folder\n" }
    expect run_command("twice.csv")
      == CommandResult { exit_code: 2, stderr: "foxlog: twice.csv: \"mill\" is listed twice\n" }
  })
}

test "without --log, nothing is written" with scenarios {
  with_tool(() => {
    before = files_now()
    expect run_command("example.csv", input: "{the_four}strike 2\n").exit_code == 0
    expect files_now() == before
  })
}
