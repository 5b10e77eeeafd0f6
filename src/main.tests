// These tests run the real main on a simulated machine.
import extra/tui
import server/scenarios { CommandResult, HostProcess, becomes_true, run_command, start_command }

const places = """
  name,east,north
  Water Tower,2000,1000
  North Car Park,-1000,2000
  South Car Park,3000,-500
  Old Mill,3000,3000
  Old Forge,0,0
  """

fn with_tool(scene: fn()) {
  files = [("places.csv", places), ("twice.csv", "name,east,north\nMill,0,0\nmill,1,1")]
  scenarios.run(main, autostart: false, files: files.map(x => (x.0, x.1.bytes)), scene)
}

test "each entry is answered with the fix" with scenarios {
  expected = """
    #1 Water Tower 0.0° ±2.0°
    No fix: it takes at least two bearings.

    #2 North Car Park 90.0° ±1.0°
    Fix: 2000 E, 2000 N, from 2 of 2 bearings
    Ellipse (1σ): ±52 m along 0°/180°, ±35 m across
    Set aside: none


    """
  with_tool(() => {
    expect run_command("places.csv", input: "tower 360 2\r\n\nnorth 89°58' ±1")
      == CommandResult { stdout: expected }
  })
}

test "a refused line is reported, and the rest are logged" with scenarios {
  input = "park 10 2\nchurch\u{1b} 10 2\nmill 10\nmill 1o 2\nmill 10 0\nmill 10 2\n"
  errors = """
    foxlog: line 1: "park" could be North Car Park or South Car Park
    foxlog: line 2: no landmark matches "church\u{fffd}"
    foxlog: line 3: something is missing. Enter LANDMARK BEARING ACCURACY, as in: tower 47.5 3
    foxlog: line 4: "1o" isn't a bearing, such as 47.5 or 47:30. Enter LANDMARK BEARING ACCURACY, as in: tower 47.5 3
    foxlog: line 5: "0" isn't an accuracy from 0.1 to 180 degrees. Enter LANDMARK BEARING ACCURACY, as in: tower 47.5 3

    """
  with_tool(() => {
    expect run_command("places.csv", input: input) == CommandResult {
      exit_code: 1,
      stdout: "#1 Old Mill 10.0° ±2.0°\nNo fix: it takes at least two bearings.\n\n",
      stderr: errors,
    }
  })
}

test "it doesn't start without a good list of landmarks" with scenarios {
  with_tool(() => {
    expect run_command("").exit_code == 2
    expect run_command("x")
      == CommandResult { exit_code: 2, stderr: "foxlog: \"x\": no such file or folder\n" }
    expect run_command("twice.csv")
      == CommandResult { exit_code: 2, stderr: "foxlog: twice.csv: \"mill\" is listed twice\n" }
  })
}

test "a damaged line is logged or refused" (position: u8, new_byte: u8?) with scenarios {
  var input = copy "old mill 47° 30' ±2.5".bytes
  index = Int(position) % input.size
  if new_byte is some(byte) { input[index] = byte } else { input.truncate(index + 1) }
  with_tool(() => {
    result = run_command("places.csv", input: input)
    expect result.stdout.starts_with("#1 Old Mill ") or result.stderr.starts_with("foxlog: line ")
    expect result.exit_code == if result.stderr.is_empty() { 0 } else { 1 }
  })
}

fn screen(app: HostProcess) -> Text {
  var pane = tui.Pane.new(80, 24, 0)
  _ = pane.push(app.terminal_output().bytes)
  pane.frame(0).text()
}

// Types the keys, and waits for the screen to show the text.
fn press(app: HostProcess, keys: Str, expected: Str) {
  app.type_text(keys)
  _ = becomes_true(1s, () => screen(app).contains(expected))
  expect screen(app).contains(expected)
}

fn at_terminal(scene: fn(HostProcess)) {
  with_tool(() => {
    app = start_command("places.csv", has_terminal: true)
    press(app, "", "fox>")
    scene(app)
  })
}

test "at a terminal, Tab completes a name, Up recalls a line and Ctrl-D ends" with scenarios {
  at_terminal(app => {
    press(app, "wtr\t", "fox> Water Tower")
    press(app, "0 2\r", "#1 Water Tower 0.0° ±2.0°")
    press(app, "north 90 1\r", "Fix: 2000 E, 2000 N, from 2 of 2 bearings")
    press(app, "\u{1b}[A\r", "#3 North Car Park 90.0° ±1.0°")
    app.type_text("\u{4}")
    expect app.wait_for_exit(1s) == 0
  })
}

test "Tab lists the names that fit, and keeps what was typed" with scenarios {
  at_terminal(app => {
    press(app, "park\t", "South Car Park")
    expect screen(app).contains("North Car Park") and screen(app).contains("fox> park")
  })
}

test "Tab doesn't trade a fragment for the start that its matches share" with scenarios {
  at_terminal(app => {
    press(app, "ld\t", "Old Forge")
    expect screen(app).contains("fox> ld")
  })
}

test "at a terminal, a mistake or Ctrl-C loses only its own line" with scenarios {
  at_terminal(app => {
    press(app, "tower 0 2\r", "#1 Water Tower")
    press(app, "park 90 1\r", "Not logged: \"park\" could be North Car Park or South Car Park")
    press(app, "mill 1\u{3}north 90 1\r", "#2 North Car Park")
  })
}

test "each line of a paste is logged" with scenarios {
  at_terminal(app => {
    press(app, "\u{1b}[200~tower 0 2\rnorth 90 1\u{1b}[201~\r", "from 2 of 2 bearings")
  })
}

test "with only the output piped, typing is plain, and mistakes stay off the copy" with scenarios {
  expected = """
    Fox Hunt Log, with 5 landmarks.
    Enter LANDMARK BEARING ACCURACY, as in: tower 47.5 3
    Or enter list, strike NUMBER, or correct NUMBER LANDMARK BEARING ACCURACY.
    undo takes back the last change, and Ctrl-D ends.

    #1 Water Tower 0.0° ±2.0°
    No fix: it takes at least two bearings.


    """
  with_tool(() => {
    app = start_command("places.csv", has_piped_output: true, has_terminal: true)
    press(app, "tower 0 2\rpark 90 1\r", "Not logged: \"park\" could be")
    app.close_input()
    expect app.wait_for_exit(1s) == 0
    expect app.stdout() == expected
  })
}
