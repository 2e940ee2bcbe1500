// These tests run the real main on a simulated machine, with a terminal.
import sockets { FakeSignals }
import system { FakeDisk, FakeEnv, FakeLog, FakeStdin, FakeStdout }
import tasks
import unix { FakeTerminal }
import extra/tui
import server/scenarios {
  HostProcess, becomes_true, main_host, read_file, run_command, start_command, write_file,
}
import ./key

fn on_machine(scene: fn()) { scenarios.run(main, autostart: false, scene) }

fn screen(editor: HostProcess) -> Text {
  var pane = tui.Pane.new(80, 24, 0)
  _ = pane.push(editor.terminal_output().bytes)
  pane.frame(0).text()
}

// Types the keys, and waits for the screen to show the text.
fn press(editor: HostProcess, keys: Str, expected: Str) {
  editor.type_text(keys)
  expect becomes_true(5s, () => screen(editor).contains(expected))
}

fn start_editor(file: Str, expected: Str) -> HostProcess {
  editor = start_command(file, has_terminal: true)
  press(editor, "", expected)
  editor
}

// Starts a listing that has a simple sum and one line.
fn start_new() -> HostProcess {
  editor = start_editor("game.json", "How does the magazine add up a line?")
  press(editor, "\r10 END\r56\r", "1 line: 1 verified")
  editor
}

fn quit(editor: HostProcess) -> Int? {
  editor.type_text(key.quit)
  editor.wait_for_exit(10s)
}

fn set_free_bytes(count: Size) { main_host().edit_disk(disk => disk.free_bytes = count) }

test "work carries on in the next session" with scenarios {
  on_machine(() => {
    editor = start_new()
    press(editor, "20 EN{key.smudge}\r57\r{key.readings}{key.down}\r", "1 deduced")
    expect quit(editor) == 0
    _ = start_editor("game.json", "2 lines: 1 verified, 1 deduced")
  })
}

test "clues, and a choice that goes against them, carry on in the next session" with scenarios {
  on_machine(() => {
    editor = start_new()
    press(
      editor,
      "900 DATA 1{key.smudge}{key.smudge}\r79\r{key.clues}38\t0-9\r{key.readings}{key.down}\r",
      "1 deduced",
    )
    press(editor, "{key.clues}{key.clear}8\r", "goes against a clue")
    before = screen(editor)
    expect quit(editor) == 0
    expect screen(start_editor("game.json", "Clues: “8”, “0-9”")) == before
    expect run_command("game.json --print listing").stdout == "10 END\n900 DATA 138\n"
    expect run_command("game.json --print record").stdout.contains("under:      clues “38”, “0-9”")
  })
}

test "a needless repair is still in doubt in the next session, and in the printouts"
    with scenarios {
  on_machine(() => {
    warning = "it passes as it was typed, so the repair may be needless"
    editor = start_editor("game.json", "How does the magazine add up a line?")
    press(
      editor,
      "{key.right}\r130 PRINT A;B\r223\r{key.readings}{key.down}\r",
      "1 line: 1 verified",
    )
    expect run_command("game.json --print listing").stderr.is_empty()

    press(editor, "{key.sum}{key.left}\r", "by simple sum")
    expect quit(editor) == 0
    result = run_command("game.json --print listing")
    expect result.stdout == "130 PRINT AB;\n" and result.stderr.contains("some lines are in doubt")
    expect run_command("game.json --print record").stdout.contains("warning:    {warning}")
    _ = start_editor("game.json", "! {warning}")
  })
}

test "Capitals only is still ticked in the next session, and the record says so" with scenarios {
  on_machine(() => {
    editor = start_new()
    press(editor, key.toggle_capitals, "capitals only")
    expect quit(editor) == 0
    press(start_editor("game.json", "capitals only"), key.sum, "[x] Capitals only")
    expect run_command("game.json --print record").stdout
      .starts_with("Checked by simple sum modulo 256, ignoring spaces, capitals only\n")
  })
}

test "a line that's on the screen survives a kill or a signal" with scenarios {
  on_machine(() => {
    editor = start_new()
    editor.signal(each(:kill, :term, :hup))
    _ = editor.wait_for_exit(10s)
    _ = start_editor("game.json", "1 line: 1 verified")
  })
}

test "Ctrl-C isn't a success, and prints the line that was being typed" with scenarios {
  on_machine(() => {
    editor = start_new()
    editor.type_text("20 PRI{key.interrupt}")
    expect editor.wait_for_exit(10s) == 130
    expect editor.terminal_output().contains("wasn't entered: 20 PRI")
  })
}

test "the line that Ctrl-C prints is just as it was typed" with scenarios {
  on_machine(() => {
    editor = start_new()
    line = `20 PRINT "A\B";"£▒"` + ";X".repeat(each(0, 500))
    editor.type_text("{line}{key.interrupt}")
    _ = editor.wait_for_exit(10s)
    expect editor.terminal_output().contains("wasn't entered: {line}")
  })
}

test "a full disk is reported until there's room" with scenarios {
  on_machine(() => {
    editor = start_new()
    set_free_bytes(0)
    press(editor, "20 END\r57\r", "Not saved")
    set_free_bytes(1 << 20)
    _ = tasks.sleep(3s)
    expect not screen(editor).contains("Not saved")
    _ = start_editor("game.json", "2 lines: 2 verified")
  })
}

test "a short window shows a failed save, and the line and check value being typed" with scenarios {
  on_machine(() => {
    editor = start_editor("game.json", "How does the magazine add up a line?")
    press(editor, "\r10 GOTO 50\r255\r", "1 line: 1 verified")
    (columns, rows) = each((80, 12), (80, 15), (40, 10))
    editor.resize(columns, rows)
    write_file("game.json", ((read_file("game.json") else panic("it wasn't saved")).bytes) + " ")
    press(editor, "20 END\r57\r", "Not saved")
    press(editor, "30 END\r58", "Check  58")
    expect screen(editor).contains("Line   30 END") and screen(editor).contains("Not saved")
  })
}

test "a listing that can't be saved anywhere is printed" with scenarios {
  on_machine(() => {
    editor = start_new()
    set_free_bytes(0)
    press(editor, "20 END\r57\r", "Not saved")
    expect quit(editor) == 1 and editor.terminal_output().contains(`"typed": "20 END"`)
  })
}

test "of two editors that save at once, one keeps the file and the other is rescued"
    with scenarios {
  on_machine(() => {
    editors = [start_new(), start_editor("game.json", "1 verified")]
    for at, editor in editors { editor.type_text("20 EDITOR {at}\r\r") }
    exit_codes = editors.map(editor => quit(editor))
    expect exit_codes.has(0) and exit_codes.has(1)

    for at, editor in editors {
      rescued = editor.terminal_output().cut_text("it's in ").1.map(rest => copy rest.cut(':').0)
      expect (rescued is none) == (exit_codes[at] == 0)
      expect (read_file(rescued else "game.json") else "").contains("20 EDITOR {at}")
    }
  })
}

test "the listing and its record can be printed" with scenarios {
  on_machine(() => {
    expect run_command("game.json --print listing").exit_code == 1
    editor = start_new()
    expect run_command("game.json --print listing")
      == scenarios.CommandResult { stdout: "10 END\n" }

    press(editor, "20 EN{key.smudge}\r57\r", "1 unreadable")
    result = run_command("game.json --print listing")
    expect result.stdout == "10 END\n20 EN▒\n" and result.stderr.contains("in doubt")
    expect run_command("game.json --print record").stdout.contains("could be:   20 END")

    unread = start_command("game.json --print listing")
    unread.close_output()
    expect unread.wait_for_exit(10s) == 141 and unread.stderr().is_empty()
  })
}

test "README.md's first listing prints as it shows" with scenarios {
  on_machine(() => {
    editor = start_editor("game.json", "How does the magazine add up a line?")
    choose = "{key.readings}{key.down}\r"
    press(editor, "\r10 PRINT X\r70\r20 X=O+O\r161\r", "2 readings pass")
    press(editor, "{choose}30 GOTO 5{key.smudge}\r1\r", "1 reading passes")
    press(editor, "{choose}40 DATA 1{key.smudge}{key.smudge}\r26\r", "44 readings pass")
    press(editor, "{key.clues}38\t0-9\r", "Clues: “38”, “0-9”")
    expect quit(editor) == 0
    expect run_command("game.json --print listing") == scenarios.CommandResult {
      stdout: "10 PRINT X\n20 X=0+O\n30 GOTO 50\n40 DATA 1▒▒\n",
      stderr: "typist: some lines are in doubt, and --print record lists them\n",
    }

    expect run_command("game.json --print record").stdout == """
      Checked by simple sum modulo 256, ignoring spaces
      4 lines: 2 verified, 1 deduced, 1 unreadable

      20 X=0+O
        verified:   adds up to 161, as printed
        typed:      20 X=O+O   (check 161)
        chosen:     20 X=0+O   (letter O → digit 0)
        not chosen: 20 X=O+0   (letter O → digit 0)

      30 GOTO 50
        deduced:    adds up to 1, but only by a guess at what's unreadable
        warning:    line 50 isn't entered yet
        typed:      30 GOTO 5▒   (check 1)
        chosen:     30 GOTO 50   (▒ → digit 0)

      40 DATA 1▒▒
        unreadable: has 2 unreadable characters
        clues:      “38”, “0-9”
        search:     2 readings pass.
        could be:   40 DATA 138   ([▒▒] → [38])
        could be:   40 DATA 183   ([▒▒] → [83])

      """
  })
}

test "a corrected line isn't in doubt, and the record has its earlier forms, latest first"
    with scenarios {
  on_machine(() => {
    editor = start_editor("game.json", "How does the magazine add up a line?")
    press(
      editor,
      "\r10 EMD\r56\r{key.correct}{key.clear}10 ENF\r\r{key.correct}{key.clear}10 END\r\r",
      "1 line: 1 verified",
    )
    expect run_command("game.json --print record").stdout.ends_with("""
      10 END
        verified:   adds up to 56, as printed
        earlier:    10 ENF   (check 56)
        earlier:    10 EMD   (check 56)

      """)
    expect run_command("game.json --print listing")
      == scenarios.CommandResult { stdout: "10 END\n" }
  })
}

test "a file that isn't a listing is left alone" with scenarios {
  on_machine(() => {
    write_file("game.bas", "10 END")
    result = run_command("game.bas")
    expect result.exit_code == 1 and result.stderr.contains("can't open the listing")
    expect read_file("game.bas") == "10 END"
  })
}

test "it says so if there's no terminal" with scenarios {
  on_machine(() => {
    result = run_command("game.json")
    expect result.exit_code == 1 and result.stderr.contains("can't use the terminal")
    expect read_file("game.json") is none
  })
}

test "the terminal is put back after a quit or SIGTERM"
    with Env = FakeEnv { vars: Map(), arguments: ["game.json"] },
      Fs, Disk, FileInfo, FileControl = FakeDisk.new(),
      Log = FakeLog.new(),
      Signals = FakeSignals.new(),
      Stdin = FakeStdin { input: [], stays_open: true },
      Stdout, Console = FakeStdout.new(),
      Terminal = FakeTerminal.new() {
  run_as_written()  // If the key or the signal were lost, the program would rightly keep running.
  is_signaled = each(false, true)
  if is_signaled { Signals.after(1s, :term) } else { Stdin.after(1s, "\r{key.quit}") }
  exit_code = main()
  expect Terminal.mode is :normal
  expect if is_signaled { Signals.exit_signal == :term } else { exit_code == 0 }
}
