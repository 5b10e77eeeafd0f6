// The whole program, with its landmarks edited during a hunt.
import server/scenarios { remove_file, start_command, write_file }
import ../fixtures { example }
import ../main {
  files_now, kept, pipe_in, press, refusal_to_start, resume, screen, start_with, the_four, the_two,
  with_tool,
}

const bridge = "Canal Bridge,433900,5619400"
const no_bridge = "no landmark matches \"bridge\""

test "a landmark that's added can be used after a reload, and not before" with scenarios {
  with_tool(() => {
    app = start_with("example.csv", the_two)
    write_file("example.csv", "{example}\n{bridge}")
    expect pipe_in(app, "bridge 303 3") == "foxlog: line 3: {no_bridge}\n"
    expect pipe_in(app, "RELOAD") == """
      Reloaded 7 landmarks.
      Fix: 432068 E, 5620496 N, from 2 of 2 bearings
      Ellipse (1σ): ±153 m along 15°/195°, ±77 m across
      Set aside: none


      """
    expect pipe_in(app, "bridge 303 3")
      .starts_with("#3 Canal Bridge 303.0° ±3.0°\nFix: 432085 E, 5620544 N, from 3 of 3 bearings\n")
  })
}

test "a reload moves a landmark's bearings, and undo doesn't take it back" with scenarios {
  with_tool(() => {
    app = start_with("example.csv", the_four)
    write_file("example.csv", example.replace("431200", "431300"))
    place = "Fix: 432149 E, 5620488 N"
    reloaded = pipe_in(app, "reload")
    expect reloaded.starts_with("Reloaded 6 landmarks.\n{place}, from 3 of 4 bearings\n")
    expect reloaded.contains("\nSet aside: #4 ")
    expect pipe_in(app, "undo")
      .starts_with("Took back #4 Old Mill 290.0° ±2.0°\n{place}, from 3 of 3 bearings\n")
  })
}

test "a landmark that's taken out no longer fits after a reload" with scenarios {
  with_tool(() => {
    app = start_with("example.csv", "tower 22.5 2")
    expect pipe_in(app, "park 132:30 3").contains("could be North Car Park or South Car Park")
    write_file("example.csv", example.replace("South Car Park,432900,5617100\n", ""))
    expect pipe_in(app, "reload")
      == "Reloaded 5 landmarks.\nNo fix: it takes at least two bearings.\n\n"
    expect pipe_in(app, "park 132:30 3")
      .starts_with("#2 North Car Park 132.5° ±3.0°\nFix: 432068 E, 5620496 N, ")
    expect pipe_in(app, "south 346 3") == "foxlog: line 5: no landmark matches \"south\"\n"
  })
}

test "at a terminal, Tab completes from the reloaded list" with scenarios {
  with_tool(() => {
    app = start_command("example.csv", has_terminal: true)
    press(app, "", "fox>")
    write_file("example.csv", "{example}\n{bridge}\nReload Yard,429000,5617000")
    press(app, "reload\r", "Reloaded 8 landmarks.")
    expect screen(app).contains("No fix: it takes at least two bearings.")
    press(app, "undo\r", "Not logged: there's no bearing to take back")
    press(app, "bridge\t3", "fox> Canal Bridge 3")
    press(app, "\u{3}reload 47 3\r", "#1 Reload Yard 47.0° ±3.0°")
  })
}

test "a reload writes nothing, and a bearing from a new landmark is kept" with scenarios {
  with_tool(() => {
    app = start_with(kept, the_two)
    write_file("example.csv", "{example}\n{bridge}")
    before = files_now()
    expect pipe_in(app, "reload").starts_with("Reloaded 7 landmarks.\n") and files_now() == before
    expect pipe_in(app, "bridge 303 3").starts_with("#3 ")
    app.signal(:kill)
    _ = app.wait_for_exit(1s)

    expect resume().starts_with("""
      Resumed:
      #1 Water Tower 22.5° ±2.0°
      #2 North Car Park 132.5° ±3.0°
      #3 Canal Bridge 303.0° ±3.0°
      Fix: 432085 E, 5620544 N, from 3 of 3 bearings
      """)
  })
}

test "a refused reload says why, and the hunt goes on with the old list" with scenarios {
  (contents, why) = each<(Text?, Str)>(
    (none, "\"example.csv\": no such file or folder"),
    ("name,east,north\n", "example.csv: it lists no landmarks"),
    ("{example}\nRadio Mast,0,0", "example.csv: \"Radio Mast\" is listed twice"),
    ("{example}\n{bridge}\nFord,abc,5620000", "example.csv: east: must be a number, on line 9"),
    (
      "{example.replace("Water Tower", "Water Works")}\n{bridge}",
      "the hunt needs landmarks that are no longer listed: \"Water Tower\"",
    ),
  )
  with_tool(() => {
    app = start_with(each("example.csv", kept), the_two)
    if contents is some(text) {
      write_file("example.csv", text)
    } else {
      remove_file("example.csv")
    }

    before = files_now()
    expect pipe_in(app, "reload") == "foxlog: line 3: the landmarks weren't reloaded: {why}\n"
    expect files_now() == before
    expect pipe_in(app, "bridge 303 3") == "foxlog: line 4: {no_bridge}\n"
    expect pipe_in(app, "church 74 3")
      .contains("\nFix: 432071 E, 5620522 N, from 3 of 3 bearings\n")
    app.close_input()
    expect app.wait_for_exit(1s) == 1
  })
}

test "a reload names what's gone in the log's order, and a new run in the file's" with scenarios {
  with_tool(() => {
    app = start_with(kept, the_two)
    expect pipe_in(app, "correct 1 mill 249 2").starts_with("Corrected #1 ")
    write_file("example.csv", "name,east,north\nRadio Mast,433800,5623400")
    gone = "the hunt needs landmarks that are no longer listed"
    expect pipe_in(app, "reload")
      .ends_with("{gone}: \"Old Mill\", \"North Car Park\", \"Water Tower\"\n")
    app.close_input()
    expect app.wait_for_exit(1s) == 1
    expect refusal_to_start(kept)
      == "foxlog: hunt.log: {gone}: \"Water Tower\", \"North Car Park\", \"Old Mill\"\n"
  })
}

test "a reload sets the exit code only if it's refused" with scenarios {
  with_tool(() => {
    is_missing = each(false, true)
    app = start_with("example.csv", the_two)
    if is_missing { remove_file("example.csv") }
    _ = pipe_in(app, "reload")
    app.close_input()
    expect app.wait_for_exit(1s) == if is_missing { 1 } else { 0 }
  })
}
