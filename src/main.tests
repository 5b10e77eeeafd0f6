// These tests run the real main on a simulated machine.
import server/scenarios { CommandResult, run_command }

const places = """
  name,east,north
  Water Tower,2000,1000
  North Car Park,-1000,2000
  South Car Park,3000,-500
  Old Mill,3000,3000
  """

fn with_tool(scene: fn()) {
  files = [("places.csv", places), ("twice.csv", "name,east,north\nMill,0,0\nmill,1,1")]
  scenarios.run(main, autostart: false, files: files.map(x => (x.0, x.1.bytes)), scene)
}

test "each entry is answered with the fix" with scenarios {
  expected = """
    #1 Water Tower 0.0° ±2.0°
    No fix: it takes at least two bearings.

    #2 North Car Park 90.0° ±1.0°
    Fix: 2000 E, 2000 N, from 2 of 2 bearings
    Ellipse (1σ): ±52 m along 0°/180°, ±35 m across
    Set aside: none


    """
  with_tool(() => {
    expect run_command("places.csv", input: "tower 360 2\r\n\nnorth 89°58' ±1")
      == CommandResult { stdout: expected }
  })
}

test "a refused line is reported, and the rest are logged" with scenarios {
  input = "park 10 2\nchurch\u{1b} 10 2\nmill 10\nmill 1o 2\nmill 10 0\nmill 10 2\n"
  errors = """
    foxlog: line 1: "park" could be North Car Park or South Car Park
    foxlog: line 2: no landmark matches "church\u{fffd}"
    foxlog: line 3: something is missing. Enter LANDMARK BEARING ACCURACY, as in: tower 47.5 3
    foxlog: line 4: "1o" isn't a bearing, such as 47.5 or 47:30. Enter LANDMARK BEARING ACCURACY, as in: tower 47.5 3
    foxlog: line 5: "0" isn't an accuracy from 0.1 to 180 degrees. Enter LANDMARK BEARING ACCURACY, as in: tower 47.5 3

    """
  with_tool(() => {
    expect run_command("places.csv", input: input) == CommandResult {
      exit_code: 1,
      stdout: "#1 Old Mill 10.0° ±2.0°\nNo fix: it takes at least two bearings.\n\n",
      stderr: errors,
    }
  })
}

test "it doesn't start without a good list of landmarks" with scenarios {
  with_tool(() => {
    expect run_command("").exit_code == 2
    expect run_command("x")
      == CommandResult { exit_code: 2, stderr: "foxlog: \"x\": no such file or folder\n" }
    expect run_command("twice.csv")
      == CommandResult { exit_code: 2, stderr: "foxlog: twice.csv: \"mill\" is listed twice\n" }
  })
}

test "a damaged line is logged or refused" (position: u8, new_byte: u8?) with scenarios {
  var input = copy "old mill 47° 30' ±2.5".bytes
  index = Int(position) % input.size
  if new_byte is some(byte) { input[index] = byte } else { input.truncate(index + 1) }
  with_tool(() => {
    result = run_command("places.csv", input: input)
    expect result.stdout.starts_with("#1 Old Mill ") or result.stderr.starts_with("foxlog: line ")
    expect result.exit_code == if result.stderr.is_empty() { 0 } else { 1 }
  })
}
