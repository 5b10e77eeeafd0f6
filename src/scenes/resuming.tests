// The whole program, starting and resuming a hunt with --log.
import server/scenarios {
  becomes_true, check_concurrent, main_host, run_command, start_command, write_file,
}
import ../fixtures { example }
import ../main {
  four_listed, kept, refusal_to_start, resume, saved_hunt, the_four, the_two, with_tool,
}

test "a missing or empty file starts a new hunt, with the usual answers" with scenarios {
  with_tool(() => {
    if each(false, true) { write_file("hunt.log", "") }
    expect resume(the_four) == run_command("example.csv", input: the_four).stdout
  })
}

test "a killed hunt carries on where it stopped, and undo reaches back to its start"
    with scenarios {
  with_tool(() => {
    app = start_command(kept)
    app.type_text("{the_four}strike 2\nmast 211 3\npark 20 2\n")
    expect becomes_true(1s, () => app.stderr().contains("could be"))
    app.signal(:kill)
    _ = app.wait_for_exit(1s)

    second = resume("undo\nundo\n")
    expect second.starts_with("""
      Resumed:
      #1 Water Tower 22.5° ±2.0°
      #2 North Car Park 132.5° ±3.0° struck
      #3 St Anne's Church 74.0° ±3.0°
      #4 Old Mill 290.0° ±2.0°
      #5 Radio Mast 211.0° ±3.0°
      Fix: 432101 E, 5620575 N, from 3 of 4 bearings
      Ellipse (1σ): ±246 m along 29°/209°, ±72 m across
      Set aside: #4 Old Mill 290.0° ±2.0° misses the ellipse by 16.0σ (limit 3σ)

      Took back #5 Radio Mast
      """)
    expect second.contains("\n\nRestored #2 North Car Park 132.5° ±3.0°\n")
    expect resume("undo\n".repeat(4)).starts_with("Resumed:\n{four_listed}\nFix: ")
    expect resume() == ""
  })
}

test "a hunt that's typed at a terminal is kept, and resumes after the greeting" with scenarios {
  with_tool(() => {
    _ = resume("tower 22.5 2\n")
    app = start_command(kept, has_piped_output: each(false, true), has_terminal: true)
    expect becomes_true(1s, () => app.stdout().contains("No fix"))
    expect app.stdout().replace("\r", "").contains("Ctrl-D ends.\n\nResumed:\n#1 Water Tower")

    app.type_text("strike 1\r")
    expect becomes_true(1s, () => app.stdout().contains("Struck #1"))
    app.signal(:kill)
    _ = app.wait_for_exit(1s)
    expect resume().starts_with("Resumed:\n#1 Water Tower 22.5° ±2.0° struck\n")
  })
}

test "a hunt of 40 sets aside just its wild bearings, and resumes with the same report"
    with scenarios {
  set_aside = List.filled_by(10, index => {
    "Set aside: #{4 * index + 4} Old Mill 290.0° ±2.0° misses the ellipse by 18.5σ (limit 3σ)\n"
  })

  ending = """
    #40 Old Mill 290.0° ±2.0°
    Fix: 432071 E, 5620522 N, from 30 of 40 bearings
    Ellipse (1σ): ±39 m along 21°/201°, ±24 m across
    {set_aside.join("")}

    """
  with_tool(() => {
    expect resume(the_four.repeat(10)).ends_with(ending)
    expect resume().ends_with(ending)
  })
}

test "a saved bearing follows its landmark's name, and the name mustn't go" with scenarios {
  with_tool(() => {
    _ = resume(the_four)
    rows = example.replace("431200", "431300").lines()[1..].reversed().join("\n")
    edited = "name,east,north\nNew Barn,430000,5620000\n{rows}"
    write_file("example.csv", edited)
    expect resume("correct 4 mast 211 3\n")
      .starts_with("Resumed:\n{four_listed}\nFix: 432149 E, 5620488 N, from 3 of 4 bearings\n")

    write_file("example.csv", edited.replace("Old Mill", "Old Mill Farm"))
    expect refusal_to_start(kept)
      == "foxlog: hunt.log: the hunt needs landmarks that are no longer listed: \"Old Mill\"\n"
  })
}

test "a run doesn't start on a hunt's file that it can't use" with scenarios {
  with_tool(() => {
    _ = resume(the_four)
    saved = saved_hunt()
    write_file("folder/hunt.log", saved)
    write_file("locked.log", saved)
    main_host().edit_disk(disk => disk.denied = ["locked.log"])

    // Its torn end is left alone too.
    var lines = saved.lines()
    lines.insert(3, "nonsense")
    write_file("damaged.log", "{lines.join("\n")}\n\{\"cha")

    for (file, why) in [
      ("example.csv", "example.csv: it isn't a hunt log"),
      ("folder", "\"folder\": it's a folder"),
      ("nowhere/hunt.log", "\"nowhere/hunt.log\": no such file or folder"),
      ("locked.log", "\"locked.log\": access is denied"),
      ("damaged.log", "damaged.log: line 4 makes no sense"),
    ] {
      expect refusal_to_start("example.csv --log {file}") == "foxlog: {why}\n"
    }
  })
}

test "a hunt with Windows line ends, a byte-order mark or a blank line doesn't open"
    with scenarios {
  with_tool(() => {
    _ = resume(the_two)
    saved = saved_hunt()
    (edited, why) = each<(Text, Str)>(
      (saved.replace("\n", "\r\n"), "it isn't a hunt log"),
      ("\u{feff}{saved}", "it isn't a hunt log"),
      ("{saved}\n", "line 4 makes no sense"),
    )
    write_file("hunt.log", edited)
    expect refusal_to_start(kept) == "foxlog: hunt.log: {why}\n"
  })
}

test "a hunt that another run has open is refused, until that run is killed" with scenarios {
  with_tool(() => {
    app = start_command(kept)
    app.type_text(the_four)
    expect becomes_true(1s, () => app.stdout().contains("#4 "))
    expect refusal_to_start(kept) == "foxlog: hunt.log: it's in use by another run\n"

    app.signal(:kill)
    _ = app.wait_for_exit(1s)
    expect resume().starts_with("Resumed:\n{four_listed}\n")
  })
}

test "two runs that start at once don't mix their changes" with scenarios {
  with_tool(() => {
    if each(false, true) { _ = resume(the_four) }
    check_concurrent(
      kept,
      kept,
      reads: [kept],
      busy: ["in use by another run"],
      first_input: "mast 211 3\nstrike 1\n",
      second_input: "south 350 5\n",
    )
  })
}
