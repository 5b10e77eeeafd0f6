// The whole program, typed at on a simulated terminal.
import server/scenarios { HostProcess, start_command, write_file }
import ../fixtures { example }
import ../main { press, screen, with_tool }

fn at_terminal(scene: fn(HostProcess)) {
  with_tool(() => {
    app = start_command("places.csv", has_terminal: true)
    press(app, "", "fox>")
    scene(app)
  })
}

test "at a terminal, Tab completes a name, Up recalls a line and Ctrl-D ends" with scenarios {
  at_terminal(app => {
    press(app, "wtr\t", "fox> Water Tower")
    press(app, "0 2\r", "#1 Water Tower 0.0° ±2.0°")
    press(app, "north 90 1\r", "Fix: 2000 E, 2000 N, from 2 of 2 bearings")
    press(app, "\u{1b}[A\r", "#3 North Car Park 90.0° ±1.0°")
    app.type_text("\u{4}")
    expect app.wait_for_exit(1s) == 0
  })
}

test "Tab lists the names that fit, and keeps what was typed" with scenarios {
  at_terminal(app => {
    press(app, "park\t", "South Car Park")
    expect screen(app).contains("North Car Park") and screen(app).contains("fox> park")
  })
}

test "Tab doesn't trade a fragment for the start that its matches share" with scenarios {
  at_terminal(app => {
    press(app, "ld\t", "Old Forge")
    expect screen(app).contains("fox> ld")
  })
}

test "at a terminal, Tab completes a numbered name" with scenarios {
  with_tool(() => {
    write_file("example.csv", "{example}\nCheckpoint 2,0,0\nCheckpoint 12,1,1\nHill 305,2,2")
    app = start_command("example.csv", has_terminal: true)
    press(app, "", "fox>")
    press(app, "check 2\t4", "fox> Checkpoint 2 4")
    press(app, "\u{3}hill 30\t4", "fox> Hill 305 4")
  })
}

test "at a terminal, a mistake or Ctrl-C loses only its own line" with scenarios {
  at_terminal(app => {
    press(app, "tower 0 2\r", "#1 Water Tower")
    press(app, "park 90 1\r", "Not logged: \"park\" could be North Car Park or South Car Park")
    press(app, "mill 1\u{3}north 90 1\r", "#2 North Car Park")
  })
}

test "each line of a paste is logged" with scenarios {
  at_terminal(app => {
    press(app, "\u{1b}[200~tower 0 2\rnorth 90 1\u{1b}[201~\r", "from 2 of 2 bearings")
  })
}

test "with only the output piped, typing is plain, and mistakes stay off the copy" with scenarios {
  expected = """
    Fox Hunt Log, with 5 landmarks.
    Enter LANDMARK BEARING ACCURACY, as in: tower 47.5 3
    Or enter list, reload, strike NUMBER, or correct NUMBER LANDMARK BEARING ACCURACY.
    undo takes back the last change, and Ctrl-D ends.

    #1 Water Tower 0.0° ±2.0°
    No fix: it takes at least two bearings.


    """
  with_tool(() => {
    app = start_command("places.csv", has_piped_output: true, has_terminal: true)
    press(app, "tower 0 2\rpark 90 1\r", "Not logged: \"park\" could be")
    app.close_input()
    expect app.wait_for_exit(1s) == 0
    expect app.stdout() == expected
  })
}
