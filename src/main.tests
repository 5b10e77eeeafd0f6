// These tests run the real main on a simulated machine.
import extra/tui
import server/scenarios {
  CommandResult, HostProcess, becomes_true, check_all_or_nothing, check_concurrent, main_host,
  power_loss, read_file, read_file_bytes, remove_file, run_command, set_disk_fault, start_command,
  write_file,
}
import unix { FakeStderr, Stderr }
import ./fixtures { example }
import ./torn_ends

const places = """
  name,east,north
  Water Tower,2000,1000
  North Car Park,-1000,2000
  South Car Park,3000,-500
  Old Mill,3000,3000
  Old Forge,0,0
  """

fn with_tool(scene: fn()) {
  files = [
    ("places.csv", places),
    ("example.csv", example),
    ("twice.csv", "name,east,north\nMill,0,0\nmill,1,1"),
  ]
  scenarios.run(main, autostart: false, files: files.map(x => (x.0, x.1.bytes)), scene)
}

test "each entry is answered with the fix" with scenarios {
  expected = """
    #1 Water Tower 0.0° ±2.0°
    No fix: it takes at least two bearings.

    #2 North Car Park 90.0° ±1.0°
    Fix: 2000 E, 2000 N, from 2 of 2 bearings
    Ellipse (1σ): ±52 m along 0°/180°, ±35 m across
    Set aside: none


    """
  with_tool(() => {
    expect run_command("places.csv", input: "tower 360 2\r\n\nnorth 89°58' ±1")
      == CommandResult { stdout: expected }
  })
}

test "a refused line is reported, and the rest are logged" with scenarios {
  input = "park 10 2\nchurch\u{1b} 10 2\nmill 10\nmill 1o 2\nmill 10 0\nmill 10 2\n"
  errors = """
    foxlog: line 1: "park" could be North Car Park or South Car Park
    foxlog: line 2: no landmark matches "church\u{fffd}"
    foxlog: line 3: something is missing. Enter LANDMARK BEARING ACCURACY, as in: tower 47.5 3
    foxlog: line 4: "1o" isn't a bearing, such as 47.5 or 47:30. Enter LANDMARK BEARING ACCURACY, as in: tower 47.5 3
    foxlog: line 5: "0" isn't an accuracy from 0.1 to 180 degrees. Enter LANDMARK BEARING ACCURACY, as in: tower 47.5 3

    """
  with_tool(() => {
    expect run_command("places.csv", input: input) == CommandResult {
      exit_code: 1,
      stdout: "#1 Old Mill 10.0° ±2.0°\nNo fix: it takes at least two bearings.\n\n",
      stderr: errors,
    }
  })
}

test "it doesn't start without a good list of landmarks" with scenarios {
  with_tool(() => {
    expect run_command("").exit_code == 2
    expect run_command("x")
      == CommandResult { exit_code: 2, stderr: "foxlog: \"x\": no such file or folder\n" }
    expect run_command("twice.csv")
      == CommandResult { exit_code: 2, stderr: "foxlog: twice.csv: \"mill\" is listed twice\n" }
  })
}

test "a damaged line is logged or refused" (position: u8, new_byte: u8?) with scenarios {
  var input = copy "old mill 47° 30' ±2.5".bytes
  index = Int(position) % input.size
  if new_byte is some(byte) { input[index] = byte } else { input.truncate(index + 1) }
  with_tool(() => {
    result = run_command("places.csv", input: input)
    expect result.stdout.starts_with("#1 Old Mill ") or result.stderr.starts_with("foxlog: line ")
    expect result.exit_code == if result.stderr.is_empty() { 0 } else { 1 }
  })
}

fn screen(app: HostProcess) -> Text {
  var pane = tui.Pane.new(80, 24, 0)
  _ = pane.push(app.terminal_output().bytes)
  pane.frame(0).text()
}

// Types the keys, and waits for the screen to show the text.
fn press(app: HostProcess, keys: Str, expected: Str) {
  app.type_text(keys)
  _ = becomes_true(1s, () => screen(app).contains(expected))
  expect screen(app).contains(expected)
}

fn at_terminal(scene: fn(HostProcess)) {
  with_tool(() => {
    app = start_command("places.csv", has_terminal: true)
    press(app, "", "fox>")
    scene(app)
  })
}

test "at a terminal, Tab completes a name, Up recalls a line and Ctrl-D ends" with scenarios {
  at_terminal(app => {
    press(app, "wtr\t", "fox> Water Tower")
    press(app, "0 2\r", "#1 Water Tower 0.0° ±2.0°")
    press(app, "north 90 1\r", "Fix: 2000 E, 2000 N, from 2 of 2 bearings")
    press(app, "\u{1b}[A\r", "#3 North Car Park 90.0° ±1.0°")
    app.type_text("\u{4}")
    expect app.wait_for_exit(1s) == 0
  })
}

test "Tab lists the names that fit, and keeps what was typed" with scenarios {
  at_terminal(app => {
    press(app, "park\t", "South Car Park")
    expect screen(app).contains("North Car Park") and screen(app).contains("fox> park")
  })
}

test "Tab doesn't trade a fragment for the start that its matches share" with scenarios {
  at_terminal(app => {
    press(app, "ld\t", "Old Forge")
    expect screen(app).contains("fox> ld")
  })
}

test "at a terminal, a mistake or Ctrl-C loses only its own line" with scenarios {
  at_terminal(app => {
    press(app, "tower 0 2\r", "#1 Water Tower")
    press(app, "park 90 1\r", "Not logged: \"park\" could be North Car Park or South Car Park")
    press(app, "mill 1\u{3}north 90 1\r", "#2 North Car Park")
  })
}

test "each line of a paste is logged" with scenarios {
  at_terminal(app => {
    press(app, "\u{1b}[200~tower 0 2\rnorth 90 1\u{1b}[201~\r", "from 2 of 2 bearings")
  })
}

test "with only the output piped, typing is plain, and mistakes stay off the copy" with scenarios {
  expected = """
    Fox Hunt Log, with 5 landmarks.
    Enter LANDMARK BEARING ACCURACY, as in: tower 47.5 3
    Or enter list, reload, strike NUMBER, or correct NUMBER LANDMARK BEARING ACCURACY.
    undo takes back the last change, and Ctrl-D ends.

    #1 Water Tower 0.0° ±2.0°
    No fix: it takes at least two bearings.


    """
  with_tool(() => {
    app = start_command("places.csv", has_piped_output: true, has_terminal: true)
    press(app, "tower 0 2\rpark 90 1\r", "Not logged: \"park\" could be")
    app.close_input()
    expect app.wait_for_exit(1s) == 0
    expect app.stdout() == expected
  })
}

const kept = "example.csv --log hunt.log"
const the_four = "tower 22.5 2\nnorth 132:30 3\nchurch 74 3\nmill 290 2\n"
const four_listed = """
  #1 Water Tower 22.5° ±2.0°
  #2 North Car Park 132.5° ±3.0°
  #3 St Anne's Church 74.0° ±3.0°
  #4 Old Mill 290.0° ±2.0°
  """

// Carries on with the kept hunt, and returns what's printed. No line may be refused.
fn resume(input: Str = "") -> Text {
  result = run_command(kept, input: input)
  expect result.exit_code == 0 and result.stderr == ""
  result.stdout
}

// The fake disk keeps a file that was removed while it was open, under a key that no path can have.
fn files_now() -> Map<Text, List<u8>> {
  var files = main_host().edit_disk(disk => copy disk.files)
  files.retain((path, _) => not path.starts_with("\u{0}"))
  files
}

// Returns the reason that's given.
fn refusal_to_start(arguments: Str) -> Text {
  before = files_now()
  result = run_command(arguments, input: "mast 211 3\n")
  expect result.exit_code == 2 and result.stdout == "" and files_now() == before
  result.stderr
}

test "without --log, nothing is written" with scenarios {
  with_tool(() => {
    before = files_now()
    expect run_command("example.csv", input: "{the_four}strike 2\n").exit_code == 0
    expect files_now() == before
  })
}

test "a missing or empty file starts a new hunt, with the usual answers" with scenarios {
  with_tool(() => {
    if each(false, true) { write_file("hunt.log", "") }
    expect resume(the_four) == run_command("example.csv", input: the_four).stdout
  })
}

test "a killed hunt carries on where it stopped, and undo reaches back to its start"
    with scenarios {
  with_tool(() => {
    app = start_command(kept)
    app.type_text("{the_four}strike 2\nmast 211 3\npark 20 2\n")
    expect becomes_true(1s, () => app.stderr().contains("could be"))
    app.signal(:kill)
    _ = app.wait_for_exit(1s)

    second = resume("undo\nundo\n")
    expect second.starts_with("""
      Resumed:
      #1 Water Tower 22.5° ±2.0°
      #2 North Car Park 132.5° ±3.0° struck
      #3 St Anne's Church 74.0° ±3.0°
      #4 Old Mill 290.0° ±2.0°
      #5 Radio Mast 211.0° ±3.0°
      Fix: 432101 E, 5620575 N, from 3 of 4 bearings
      Ellipse (1σ): ±246 m along 29°/209°, ±72 m across
      Set aside: #4 Old Mill 290.0° ±2.0° misses the ellipse by 16.0σ (limit 3σ)

      Took back #5 Radio Mast
      """)
    expect second.contains("\n\nRestored #2 North Car Park 132.5° ±3.0°\n")
    expect resume("undo\n".repeat(4)).starts_with("Resumed:\n{four_listed}\nFix: ")
    expect resume() == ""
  })
}

test "a saved bearing follows its landmark's name, and the name mustn't go" with scenarios {
  with_tool(() => {
    _ = resume(the_four)
    rows = example.replace("431200", "431300").lines()[1..].reversed().join("\n")
    edited = "name,east,north\nNew Barn,430000,5620000\n{rows}"
    write_file("example.csv", edited)
    expect resume("correct 4 mast 211 3\n")
      .starts_with("Resumed:\n{four_listed}\nFix: 432149 E, 5620488 N, from 3 of 4 bearings\n")

    write_file("example.csv", edited.replace("Old Mill", "Old Mill Farm"))
    expect refusal_to_start(kept)
      == "foxlog: hunt.log: the hunt needs landmarks that are no longer listed: \"Old Mill\"\n"
  })
}

test "it doesn't start on a file that it can't use" with scenarios {
  with_tool(() => {
    _ = resume(the_four)
    saved = read_file("hunt.log") else panic("the hunt was saved")
    write_file("folder/hunt.log", saved)
    write_file("locked.log", saved)
    main_host().edit_disk(disk => disk.denied = ["locked.log"])

    // Its torn end is left alone too.
    var lines = saved.lines()
    lines.insert(3, "nonsense")
    write_file("damaged.log", "{lines.join("\n")}\n\{\"cha")

    for (file, why) in [
      ("example.csv", "example.csv: it isn't a hunt log"),
      ("folder", "\"folder\": it's a folder"),
      ("nowhere/hunt.log", "\"nowhere/hunt.log\": no such file or folder"),
      ("locked.log", "\"locked.log\": access is denied"),
      ("damaged.log", "damaged.log: line 4 makes no sense"),
    ] {
      expect refusal_to_start("example.csv --log {file}") == "foxlog: {why}\n"
    }
  })
}

test "a hunt that another run has open is refused, until that run is killed" with scenarios {
  with_tool(() => {
    app = start_command(kept)
    app.type_text(the_four)
    expect becomes_true(1s, () => app.stdout().contains("#4 "))
    expect refusal_to_start(kept) == "foxlog: hunt.log: it's in use by another run\n"

    app.signal(:kill)
    _ = app.wait_for_exit(1s)
    expect resume().starts_with("Resumed:\n{four_listed}\n")
  })
}

test "a typed hunt is kept too, and resumes after the greeting" with scenarios {
  with_tool(() => {
    _ = resume("tower 22.5 2\n")
    app = start_command(kept, has_piped_output: each(false, true), has_terminal: true)
    expect becomes_true(1s, () => app.stdout().contains("No fix"))
    expect app.stdout().replace("\r", "").contains("Ctrl-D ends.\n\nResumed:\n#1 Water Tower")

    app.type_text("strike 1\r")
    expect becomes_true(1s, () => app.stdout().contains("Struck #1"))
    app.signal(:kill)
    _ = app.wait_for_exit(1s)
    expect resume().starts_with("Resumed:\n#1 Water Tower 22.5° ±2.0° struck\n")
  })
}

test "a change that can't be saved is refused, and the hunt goes on once it can" with scenarios {
  with_tool(() => {
    app = start_command(kept)
    app.type_text(the_four)
    expect becomes_true(1s, () => app.stdout().contains("#4 "))

    set_disk_fault(each(:full, :error))
    app.type_text("{each("mast 211 3", "strike 2", "correct 4 mill 249 2", "undo")}\n")
    expect becomes_true(1s, () => app.stderr().contains("line 5: the change couldn't be saved: "))

    set_disk_fault(:ok)
    app.type_text("south 350 5\nlist\n")
    app.close_input()
    expect app.wait_for_exit(1s) == 1
    five_listed = "{four_listed}\n#5 South Car Park 350.0° ±5.0°\nFix: "
    expect app.stdout().contains(five_listed)

    power_loss()
    expect resume().starts_with("Resumed:\n{five_listed}")
  })
}

test "a new hunt that can't be written leaves the folder as it was" with scenarios {
  with_tool(() => {
    if each(false, true) { write_file("hunt.log", "") }
    set_disk_fault(each(:full, :error))
    expect refusal_to_start(kept).starts_with("foxlog: \"hunt.log\": ")
  })
}

test "the hunt carries on after a torn or unended last line" with scenarios {
  with_tool(() => {
    _ = resume(the_four)
    saved = read_file("hunt.log") else panic("the hunt was saved")
    (contents, notice) = each<(Text, Str)>(
      ("{saved}\{\"cha", "foxlog: hunt.log: line 6 is torn, so dropping 5 bytes: \{\"cha\n"),
      ("{saved}\u{0}\u{0}\"}\n", "foxlog: hunt.log: line 6 is torn, so dropping 5 bytes: \"}\n"),
      (saved.trim_end(), ""),
    )
    write_file("hunt.log", contents)
    result = run_command(kept, input: "mast 211 3\n")
    expect result.exit_code == 0 and result.stderr == notice
    expect resume().starts_with("Resumed:\n{four_listed}\n#5 Radio Mast 211.0° ±3.0°\nFix: ")
  })
}

// What a run prints as it resumes a hunt that had these lines typed in.
fn resumed_after(lines: [Str]) -> Text {
  answers = run_command("example.csv", input: "{lines.join("\n")}\nlist\n").stdout
  list = answers.trim_end().split_text("\n\n").last() else panic("list is answered")
  if list.starts_with("The log is empty.") { "" } else { "Resumed:\n{list}\n\n" }
}

// Standard error has to have the notice if the file's end is torn, and nothing else.
fn resume_after_faults() -> Text {
  found = read_file_bytes("hunt.log") else []
  size = torn_ends.intact_size(found)
  notice = "foxlog: hunt.log: {torn_ends.torn_notice(found[..size], found[size..])}\n"
  result = run_command(kept)
  expect result.exit_code == 0 and result.stderr == if size < found.size { notice } else { "" }
  result.stdout
}

test "whatever fails, a hunt reopens with each answered change and no refused one" with scenarios {
  lines: List<Str> = ["tower 22.5 2", "mill 290 2", "strike 1", "correct 2 mast 211 3", "undo"]
  with_tool(() => {
    // A long name makes a line span the disk's sectors, so that a power cut can tear it.
    write_file("example.csv", example.replace("Radio Mast", "Radio Mast {"x".repeat(600)}"))
    if each(false, true) {
      write_file("hunt.log", "foxlog hunt, format 1\n\{\"change\":\"ad")
    }

    result = simulate(() => run_command(kept, input: lines.join("\n")))
    if each(false, true) { power_loss() }

    accepted = List
      .filled_by(lines.size, index => index)
      .filter(index => not result.stderr.contains("line {index + 1}: "))
      .map(index => lines[index])
    answered = result.stdout.count("\n\n")
    reopened = resume_after_faults()
    is_cut_short =
      result.exit_code is 137 | 143 or result.stderr.contains("may or may not have been")
    if is_cut_short and reopened != resumed_after(accepted[..answered]) {
      expect reopened == resumed_after(accepted[..answered + 1])
    } else {
      expect reopened == resumed_after(accepted[..answered])
    }

    // What was resumed lasts, and the hunt can go on.
    expect resume("south 350 5\nundo\n").starts_with(reopened)
    power_loss()
    expect resume() == reopened
  })
}

test "a change that can be neither saved nor taken back stops the run, unanswered" with scenarios {
  // The line is written. Then the check on it fails, and so does each try at cutting it off.
  faults = [
    "error(FileInfo.stat, 19, failed(other))",
    "error(Disk.size, 8, failed(other))",
    "error(FileInfo.stat, 20, failed(other))",
  ]
  with_tool(() => {
    write_file("hunt.log", "foxlog hunt, format 1\n\{\"change\":\"ad")
    result = simulate(replay: faults.join(", "), () => run_command(kept, input: "{the_four}undo\n"))
    expect result.exit_code == 2 and result.stdout.count("\n\n") == 4
    expect result.stderr.ends_with(
      "may or may not have been saved, so start again and check the list\n"
    )
    expect not result.stderr.contains("line 5")
    expect resume() == resumed_after(the_four.lines()[..3])
  })
}

// The notice of a torn end is no part of the hunt's state. Other messages still get through.
fn main_without_notice() -> u8 {
  with Stderr = FakeStderr.new() { main() }
}

test "a change is made whole or not at all, even if the recovery is cut short too" with scenarios {
  scenarios.run(
    main_without_notice,
    autostart: false,
    files: [("example.csv", example.bytes)],
    () => {
      _ = resume(the_four)
      check_all_or_nothing(kept, input: "correct 4 mill 249 2\n", reads: [kept])
    },
  )
}

test "two runs that start at once don't mix their changes" with scenarios {
  with_tool(() => {
    if each(false, true) { _ = resume(the_four) }
    check_concurrent(
      kept,
      kept,
      reads: [kept],
      busy: ["in use by another run"],
      first_input: "mast 211 3\nstrike 1\n",
      second_input: "south 350 5\n",
    )
  })
}

const the_two = "tower 22.5 2\nnorth 132:30 3\n"
const bridge = "Canal Bridge,433900,5619400"
const no_bridge = "no landmark matches \"bridge\""

// Pipes in one line, and returns its answer or its refusal.
fn enter(app: HostProcess, line: Str) -> Text {
  (answered, refused) = (app.stdout().size, app.stderr().size)
  app.type_text("{line}\n")
  expect becomes_true(1s, () => app.stdout().size > answered or app.stderr().size > refused)
  "{app.stdout()[answered..]}{app.stderr()[refused..]}"
}

fn start_with(arguments: Str, lines: Str) -> HostProcess {
  app = start_command(arguments)
  for line in lines.lines() { expect enter(app, line).starts_with("#") }
  app
}

test "a landmark that's added can be used after a reload, and not before" with scenarios {
  with_tool(() => {
    app = start_with("example.csv", the_two)
    write_file("example.csv", "{example}\n{bridge}")
    expect enter(app, "bridge 303 3") == "foxlog: line 3: {no_bridge}\n"
    expect enter(app, "RELOAD") == """
      Reloaded 7 landmarks.
      Fix: 432068 E, 5620496 N, from 2 of 2 bearings
      Ellipse (1σ): ±153 m along 15°/195°, ±77 m across
      Set aside: none


      """
    expect enter(app, "bridge 303 3")
      .starts_with("#3 Canal Bridge 303.0° ±3.0°\nFix: 432085 E, 5620544 N, from 3 of 3 bearings\n")
  })
}

test "a reload moves a landmark's bearings, and undo doesn't take it back" with scenarios {
  with_tool(() => {
    app = start_with("example.csv", the_four)
    write_file("example.csv", example.replace("431200", "431300"))
    place = "Fix: 432149 E, 5620488 N"
    reloaded = enter(app, "reload")
    expect reloaded.starts_with("Reloaded 6 landmarks.\n{place}, from 3 of 4 bearings\n")
    expect reloaded.contains("\nSet aside: #4 ")
    expect enter(app, "undo")
      .starts_with("Took back #4 Old Mill 290.0° ±2.0°\n{place}, from 3 of 3 bearings\n")
  })
}

test "a landmark that's taken out no longer fits after a reload" with scenarios {
  with_tool(() => {
    app = start_with("example.csv", "tower 22.5 2")
    expect enter(app, "park 132:30 3").contains("could be North Car Park or South Car Park")
    write_file("example.csv", example.replace("South Car Park,432900,5617100\n", ""))
    expect enter(app, "reload")
      == "Reloaded 5 landmarks.\nNo fix: it takes at least two bearings.\n\n"
    expect enter(app, "park 132:30 3")
      .starts_with("#2 North Car Park 132.5° ±3.0°\nFix: 432068 E, 5620496 N, ")
    expect enter(app, "south 346 3") == "foxlog: line 5: no landmark matches \"south\"\n"
  })
}

test "a refused reload says why, and the hunt goes on with the old list" with scenarios {
  (contents, why) = each<(Text?, Str)>(
    (none, "\"example.csv\": no such file or folder"),
    ("name,east,north\n", "example.csv: it lists no landmarks"),
    ("{example}\nRadio Mast,0,0", "example.csv: \"Radio Mast\" is listed twice"),
    ("{example}\n{bridge}\nFord,abc,5620000", "example.csv: east: must be a number, on line 9"),
    (
      "{example.replace("Water Tower", "Water Works")}\n{bridge}",
      "the hunt needs landmarks that are no longer listed: \"Water Tower\"",
    ),
  )
  with_tool(() => {
    app = start_with(each("example.csv", kept), the_two)
    if contents is some(text) {
      write_file("example.csv", text)
    } else {
      remove_file("example.csv")
    }

    before = files_now()
    expect enter(app, "reload") == "foxlog: line 3: the landmarks weren't reloaded: {why}\n"
    expect files_now() == before
    expect enter(app, "bridge 303 3") == "foxlog: line 4: {no_bridge}\n"
    expect enter(app, "church 74 3").contains("\nFix: 432071 E, 5620522 N, from 3 of 3 bearings\n")
    app.close_input()
    expect app.wait_for_exit(1s) == 1
  })
}

test "a reload sets the exit code only if it's refused" with scenarios {
  with_tool(() => {
    is_missing = each(false, true)
    app = start_with("example.csv", the_two)
    if is_missing { remove_file("example.csv") }
    _ = enter(app, "reload")
    app.close_input()
    expect app.wait_for_exit(1s) == if is_missing { 1 } else { 0 }
  })
}

test "a reload writes nothing, and a bearing from a new landmark is kept" with scenarios {
  with_tool(() => {
    app = start_with(kept, the_two)
    write_file("example.csv", "{example}\n{bridge}")
    before = files_now()
    expect enter(app, "reload").starts_with("Reloaded 7 landmarks.\n") and files_now() == before
    expect enter(app, "bridge 303 3").starts_with("#3 ")
    app.signal(:kill)
    _ = app.wait_for_exit(1s)

    expect resume().starts_with("""
      Resumed:
      #1 Water Tower 22.5° ±2.0°
      #2 North Car Park 132.5° ±3.0°
      #3 Canal Bridge 303.0° ±3.0°
      Fix: 432085 E, 5620544 N, from 3 of 3 bearings
      """)
  })
}

test "at a terminal, Tab completes from the reloaded list" with scenarios {
  with_tool(() => {
    app = start_command("example.csv", has_terminal: true)
    press(app, "", "fox>")
    write_file("example.csv", "{example}\n{bridge}\nReload Yard,429000,5617000")
    press(app, "reload\r", "Reloaded 8 landmarks.")
    expect screen(app).contains("No fix: it takes at least two bearings.")
    press(app, "undo\r", "Not logged: there's no bearing to take back")
    press(app, "bridge\t3", "fox> Canal Bridge 3")
    press(app, "\u{3}reload 47 3\r", "#1 Reload Yard 47.0° ±3.0°")
  })
}

fn saved_hunt() -> Text { read_file("hunt.log") else panic("the hunt was saved") }

// Writes in place, as cp and >> do.
fn overwrite_hunt(contents: [u8]) {
  main_host().edit_disk(disk => disk.files["hunt.log"] = copy contents)
}

test "once the hunt's file holds anything else, changes are refused, and the run goes on"
    with scenarios {
  with_tool(() => {
    _ = run_command("example.csv --log other.log", input: "tower 80 2\nnorth 150 3\n")
    app = start_with(kept, the_two)
    mine = saved_hunt()
    overwrite_hunt(
      each<Text>(
        read_file("other.log") else panic("the other hunt was saved"),
        mine.replace("22.5", "32.5"),
        "{mine}\n",
        "",
        "{mine.lines()[..2].join("\n")}\n",
      )
    )

    before = files_now()
    for index, line in ["church 74 3", "strike 1", "undo"] {
      why = "the change couldn't be saved: \"hunt.log\": it has changed since it was read"
      expect enter(app, line) == "foxlog: line {index + 3}: {why}\n"
    }

    expect enter(app, "list").starts_with("""
      #1 Water Tower 22.5° ±2.0°
      #2 North Car Park 132.5° ±3.0°
      Fix: 432068 E, 5620496 N
      """)
    app.close_input()
    expect app.wait_for_exit(1s) == 1 and files_now() == before
  })
}

const the_three = "{the_two}church 74 3\n"

test "an edited last line that lacks its newline is accepted, or refuses the start" with scenarios {
  with_tool(() => {
    _ = resume(the_three)
    unended = Text(saved_hunt().trim_end())
    write_file("hunt.log", unended.replace("74.0", "74.25"))
    expect refusal_to_start(kept) == "foxlog: hunt.log: line 4 makes no sense\n"

    write_file("hunt.log", unended.replace("74.0", "75.0"))
    expect resume().contains("\nFix: 432069 E, 5620499 N, from 3 of 3 bearings\n")
  })
}

test "a torn end is shown as it's dropped, and only that once" with scenarios {
  with_tool(() => {
    _ = resume(the_three)
    saved = saved_hunt()
    (torn, notice, lines_left) = each<(Text, Str, Str)>(
      (
        saved[..260],
        `line 4 is torn, so dropping 68 bytes: {"change":"add","number":3,"landmark":"St Anne's Church","bearing":7`,
        the_two,
      ),
      (
        "{saved[..60]}{"\u{0}".repeat(220)}",
        `line 2 is torn, so dropping 258 bytes: {"change":"add","number":1,"landmark":`,
        "",
      ),
      ("{saved}\u{0}", "line 5 is torn, so dropping 1 byte", the_three),
      ("foxlog hu", "line 1 is torn, so dropping 9 bytes: foxlog hu", ""),
    )
    write_file("hunt.log", torn)
    resumed = resumed_after(lines_left.lines())
    expect run_command(kept)
      == CommandResult { stdout: resumed, stderr: "foxlog: hunt.log: {notice}\n" }
    expect resume() == resumed
  })
}

test "however its end is damaged, a hunt loses no byte that it doesn't tell of" (
  cut: u8,
  junk: List<u8>,
) with scenarios {
  with_tool(() => {
    _ = resume(the_two)
    damaged = concat([saved_hunt().first_bytes(cut), junk])
    write_file("hunt.log", damaged)
    result = run_command(kept)
    left = read_file_bytes("hunt.log") else panic("the file is still there")
    if result.exit_code != 0 {
      expect result.exit_code == 2 and left == damaged
    } else if result.stderr.is_empty() {
      expect left.starts_with(damaged)
    } else {
      // A torn heading is written afresh.
      intact = if damaged.starts_with(records.heading) { left } else { [] }
      lost = "{damaged.size - intact.size} byte"
      told = "line {intact.count(byte => byte == '\n') + 1} is torn, so dropping {lost}"
      expect damaged.starts_with(intact) and result.stderr.starts_with("foxlog: hunt.log: {told}")
      expect result.stderr.count("\n") == 1
      expect not result.stderr.trim_suffix("\n").char_list().any(c => c.is_unsafe_to_print())
    }
  })
}

test "at a terminal, Tab completes a numbered name" with scenarios {
  with_tool(() => {
    write_file("example.csv", "{example}\nCheckpoint 2,0,0\nCheckpoint 12,1,1\nHill 305,2,2")
    app = start_command("example.csv", has_terminal: true)
    press(app, "", "fox>")
    press(app, "check 2\t4", "fox> Checkpoint 2 4")
    press(app, "\u{3}hill 30\t4", "fox> Hill 305 4")
  })
}

test "a reload names what's gone in the log's order, and a new run in the file's" with scenarios {
  with_tool(() => {
    app = start_with(kept, the_two)
    expect enter(app, "correct 1 mill 249 2").starts_with("Corrected #1 ")
    write_file("example.csv", "name,east,north\nRadio Mast,433800,5623400")
    gone = "the hunt needs landmarks that are no longer listed"
    expect enter(app, "reload")
      .ends_with("{gone}: \"Old Mill\", \"North Car Park\", \"Water Tower\"\n")
    app.close_input()
    expect app.wait_for_exit(1s) == 1
    expect refusal_to_start(kept)
      == "foxlog: hunt.log: {gone}: \"Water Tower\", \"North Car Park\", \"Old Mill\"\n"
  })
}

test "a hunt with Windows line ends, a byte-order mark or a blank line doesn't open"
    with scenarios {
  with_tool(() => {
    _ = resume(the_two)
    saved = saved_hunt()
    (edited, why) = each<(Text, Str)>(
      (saved.replace("\n", "\r\n"), "it isn't a hunt log"),
      ("\u{feff}{saved}", "it isn't a hunt log"),
      ("{saved}\n", "line 4 makes no sense"),
    )
    write_file("hunt.log", edited)
    expect refusal_to_start(kept) == "foxlog: hunt.log: {why}\n"
  })
}

test "a hunt of 40 sets aside just its wild bearings, and resumes with the same report"
    with scenarios {
  set_aside = List.filled_by(10, index => {
    "Set aside: #{4 * index + 4} Old Mill 290.0° ±2.0° misses the ellipse by 18.5σ (limit 3σ)\n"
  })

  ending = """
    #40 Old Mill 290.0° ±2.0°
    Fix: 432071 E, 5620522 N, from 30 of 40 bearings
    Ellipse (1σ): ±39 m along 21°/201°, ±24 m across
    {set_aside.join("")}

    """
  with_tool(() => {
    expect resume(the_four.repeat(10)).ends_with(ending)
    expect resume().ends_with(ending)
  })
}
