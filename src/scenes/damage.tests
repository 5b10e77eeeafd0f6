// The whole program, with a disk that fails, or a hunt's file that's torn or meddled with.
import server/scenarios {
  CommandResult, becomes_true, check_all_or_nothing, main_host, power_loss, read_file,
  read_file_bytes, run_command, set_disk_fault, start_command, write_file,
}
import ../fixtures { example }
import ../main {
  files_now, four_listed, kept, main_without_notice, pipe_in, refusal_to_start, resume, saved_hunt,
  start_with, the_four, the_three, the_two, with_tool,
}
import ../records
import ../torn_ends

// What a run prints as it resumes a hunt that had these lines typed in.
fn resumed_after(lines: [Str]) -> Text {
  answers = run_command("example.csv", input: "{lines.join("\n")}\nlist\n").stdout
  list = answers.trim_end().split_text("\n\n").last() else panic("list is answered")
  if list.starts_with("The log is empty.") { "" } else { "Resumed:\n{list}\n\n" }
}

// Standard error has to have the notice if the file's end is torn, and nothing else.
fn resume_after_faults() -> Text {
  found = read_file_bytes("hunt.log") else []
  size = torn_ends.intact_size(found)
  notice = "foxlog: hunt.log: {torn_ends.torn_notice(found[..size], found[size..])}\n"
  result = run_command(kept)
  expect result.exit_code == 0 and result.stderr == if size < found.size { notice } else { "" }
  result.stdout
}

// Writes in place, as cp and >> do.
fn overwrite_hunt(contents: [u8]) {
  main_host().edit_disk(disk => disk.files["hunt.log"] = copy contents)
}

// A disk that fails.

test "a new hunt that can't be written leaves the folder as it was" with scenarios {
  with_tool(() => {
    if each(false, true) { write_file("hunt.log", "") }
    set_disk_fault(each(:full, :error))
    expect refusal_to_start(kept).starts_with("foxlog: \"hunt.log\": ")
  })
}

test "a change that can't be saved is refused, and the hunt goes on once it can" with scenarios {
  with_tool(() => {
    app = start_command(kept)
    app.type_text(the_four)
    expect becomes_true(1s, () => app.stdout().contains("#4 "))

    set_disk_fault(each(:full, :error))
    app.type_text("{each("mast 211 3", "strike 2", "correct 4 mill 249 2", "undo")}\n")
    expect becomes_true(1s, () => app.stderr().contains("line 5: the change couldn't be saved: "))

    set_disk_fault(:ok)
    app.type_text("south 350 5\nlist\n")
    app.close_input()
    expect app.wait_for_exit(1s) == 1
    five_listed = "{four_listed}\n#5 South Car Park 350.0° ±5.0°\nFix: "
    expect app.stdout().contains(five_listed)

    power_loss()
    expect resume().starts_with("Resumed:\n{five_listed}")
  })
}

test "a change that can be neither saved nor taken back stops the run, unanswered" with scenarios {
  torn = "foxlog hunt, format 1\n\{\"change\":\"ad"
  input = "{the_four}undo\n"
  with_tool(() => {
    // A fault is replayed by the number of its call, so a rehearsal counts the calls. The last two
    // stats are the checks that follow the last line's write and its sync.
    write_file("hunt.log", torn)
    _ = run_command(kept, input: input)
    (stats, sizes) = (FileInfo.stat.calls.size, Disk.size.calls.size)
    faults = [
      // The line is written, and its check fails.
      "error(FileInfo.stat, {stats - 1}, failed(other))",
      "error(Disk.size, {sizes + 1}, failed(other))",  // The Appender can't take it back.
      "error(FileInfo.stat, {stats}, failed(other))",  // Nor can `drop_unsaved`.
    ]

    write_file("hunt.log", torn)
    result = simulate(replay: faults.join(", "), () => run_command(kept, input: input))
    expect result.exit_code == 2 and result.stdout.count("\n\n") == 4
    expect result.stderr.ends_with(
      "may or may not have been saved, so start again and check the list\n"
    )
    expect not result.stderr.contains("line 5")
    expect resume() == resumed_after(the_four.lines()[..3])
  })
}

test "whatever fails, a hunt reopens with each answered change and no refused one" with scenarios {
  lines: List<Str> = ["tower 22.5 2", "mill 290 2", "strike 1", "correct 2 mast 211 3", "undo"]
  with_tool(() => {
    // A long name makes a line span the disk's sectors, so that a power cut can tear it.
    write_file("example.csv", example.replace("Radio Mast", "Radio Mast {"x".repeat(600)}"))
    if each(false, true) {
      write_file("hunt.log", "foxlog hunt, format 1\n\{\"change\":\"ad")
    }

    result = simulate(() => run_command(kept, input: lines.join("\n")))
    if each(false, true) { power_loss() }

    accepted = List
      .filled_by(lines.size, index => index)
      .filter(index => not result.stderr.contains("line {index + 1}: "))
      .map(index => lines[index])
    answered = result.stdout.count("\n\n")
    reopened = resume_after_faults()
    is_cut_short =
      result.exit_code is 137 | 143 or result.stderr.contains("may or may not have been")
    if is_cut_short and reopened != resumed_after(accepted[..answered]) {
      expect reopened == resumed_after(accepted[..answered + 1])
    } else {
      expect reopened == resumed_after(accepted[..answered])
    }

    // What was resumed lasts, and the hunt can go on.
    expect resume("south 350 5\nundo\n").starts_with(reopened)
    power_loss()
    expect resume() == reopened
  })
}

test "a change is made whole or not at all, even if the recovery is cut short too" with scenarios {
  scenarios.run(
    main_without_notice,
    autostart: false,
    files: [("example.csv", example.bytes)],
    () => {
      _ = resume(the_four)
      check_all_or_nothing(kept, input: "correct 4 mill 249 2\n", reads: [kept])
    },
  )
}

// A torn end.

test "the hunt carries on after a torn or unended last line" with scenarios {
  with_tool(() => {
    _ = resume(the_four)
    saved = saved_hunt()
    (contents, notice) = each<(Text, Str)>(
      ("{saved}\{\"cha", "foxlog: hunt.log: line 6 is torn, so dropping 5 bytes: \{\"cha\n"),
      ("{saved}\u{0}\u{0}\"}\n", "foxlog: hunt.log: line 6 is torn, so dropping 5 bytes: \"}\n"),
      (saved.trim_end(), ""),
    )
    write_file("hunt.log", contents)
    result = run_command(kept, input: "mast 211 3\n")
    expect result.exit_code == 0 and result.stderr == notice
    expect resume().starts_with("Resumed:\n{four_listed}\n#5 Radio Mast 211.0° ±3.0°\nFix: ")
  })
}

test "a torn end is shown as it's dropped, and only that once" with scenarios {
  with_tool(() => {
    _ = resume(the_three)
    saved = saved_hunt()
    (torn, notice, lines_left) = each<(Text, Str, Str)>(
      (
        saved[..260],
        `line 4 is torn, so dropping 68 bytes: {"change":"add","number":3,"landmark":"St Anne's Church","bearing":7`,
        the_two,
      ),
      (
        "{saved[..60]}{"\u{0}".repeat(220)}",
        `line 2 is torn, so dropping 258 bytes: {"change":"add","number":1,"landmark":`,
        "",
      ),
      ("{saved}\u{0}", "line 5 is torn, so dropping 1 byte", the_three),
      ("foxlog hu", "line 1 is torn, so dropping 9 bytes: foxlog hu", ""),
    )
    write_file("hunt.log", torn)
    resumed = resumed_after(lines_left.lines())
    expect run_command(kept)
      == CommandResult { stdout: resumed, stderr: "foxlog: hunt.log: {notice}\n" }
    expect resume() == resumed
  })
}

test "an edited last line that lacks its newline is accepted, or refuses the start" with scenarios {
  with_tool(() => {
    _ = resume(the_three)
    unended = Text(saved_hunt().trim_end())
    write_file("hunt.log", unended.replace("74.0", "74.25"))
    expect refusal_to_start(kept) == "foxlog: hunt.log: line 4 makes no sense\n"

    write_file("hunt.log", unended.replace("74.0", "75.0"))
    expect resume().contains("\nFix: 432069 E, 5620499 N, from 3 of 3 bearings\n")
  })
}

test "however its end is damaged, a hunt loses no byte that it doesn't tell of" (
  cut: u8,
  junk: List<u8>,
) with scenarios {
  with_tool(() => {
    _ = resume(the_two)
    damaged = concat([saved_hunt().first_bytes(cut), junk])
    write_file("hunt.log", damaged)
    result = run_command(kept)
    left = read_file_bytes("hunt.log") else panic("the file is still there")
    if result.exit_code != 0 {
      expect result.exit_code == 2 and left == damaged
    } else if result.stderr.is_empty() {
      expect left.starts_with(damaged)
    } else {
      // A torn heading is written afresh.
      intact = if damaged.starts_with(records.heading) { left } else { [] }
      lost = "{damaged.size - intact.size} byte"
      told = "line {intact.count(byte => byte == '\n') + 1} is torn, so dropping {lost}"
      expect damaged.starts_with(intact) and result.stderr.starts_with("foxlog: hunt.log: {told}")
      expect result.stderr.count("\n") == 1
      expect not result.stderr.trim_suffix("\n").char_list().any(c => c.is_unsafe_to_print())
    }
  })
}

// Another program's writes.

test "once the hunt's file holds anything else, changes are refused, and the run goes on"
    with scenarios {
  with_tool(() => {
    _ = run_command("example.csv --log other.log", input: "tower 80 2\nnorth 150 3\n")
    app = start_with(kept, the_two)
    mine = saved_hunt()
    overwrite_hunt(
      each<Text>(
        read_file("other.log") else panic("the other hunt was saved"),
        mine.replace("22.5", "32.5"),
        "{mine}\n",
        "",
        "{mine.lines()[..2].join("\n")}\n",
      )
    )

    before = files_now()
    for index, line in ["church 74 3", "strike 1", "undo"] {
      why = "the change couldn't be saved: \"hunt.log\": it has changed since it was read"
      expect pipe_in(app, line) == "foxlog: line {index + 3}: {why}\n"
    }

    expect pipe_in(app, "list").starts_with("""
      #1 Water Tower 22.5° ±2.0°
      #2 North Car Park 132.5° ±3.0°
      Fix: 432068 E, 5620496 N
      """)
    app.close_input()
    expect app.wait_for_exit(1s) == 1 and files_now() == before
  })
}
