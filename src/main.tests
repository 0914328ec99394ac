// These tests run the real main on a simulated machine, with a terminal of 80 by 24.
import extra/tui
import server/scenarios { HostProcess, becomes_true, run_command, start_command, write_file }

fn screen(cave: HostProcess) -> Text {
  var pane = tui.Pane.new(80, 24, 0)
  _ = pane.push(cave.terminal_output().bytes)
  pane.frame(0).text()
}

// Types the keys, and waits for the screen to show the text.
fn press(cave: HostProcess, keys: Str, expected: Str) {
  cave.type_text(keys)
  expect becomes_true(5s, () => screen(cave).contains(expected))
}

fn start(arguments: Str) -> HostProcess {
  cave = start_command(arguments, has_terminal: true)
  expect becomes_true(5s, () => screen(cave).contains("Readings"))
  cave
}

test "it shows the file until q or Ctrl-C" with scenarios {
  (key, exit_code) = each(("q", 0), ("\x03", 130))
  scenarios.run(main, autostart: false, () => {
    write_file("pot.cave", "A0 A1 45 -5 12.3\n")
    cave = start("pot.cave")
    press(cave, "", "12.3")
    cave.type_text(key)
    expect cave.wait_for_exit(5s) == exit_code
  })
}

test "with no file, it shows the made-up cave" with scenarios {
  scenarios.run(main, autostart: false, () => {
    cave = start("")
    press(cave, "", "Lantern Pot")
    cave.type_text("q")
    expect cave.wait_for_exit(5s) == 0
  })
}

test "it says which line of a file it can't read" with scenarios {
  scenarios.run(main, autostart: false, () => {
    write_file("pot.cave", "A0 A1 45 -5 12.3\nA1 A2 45 -95 3\n")
    outcome = run_command("pot.cave")
    expect outcome.exit_code == 1
    expect outcome.stderr == "cave: line 2: the slope is -90 to 90 degrees\n"
  })
}

test "it says so if there's no terminal" with scenarios {
  scenarios.run(main, autostart: false, () => {
    write_file("pot.cave", "")
    outcome = run_command("pot.cave")
    expect outcome.exit_code == 1 and outcome.stderr.contains("can't use the terminal")
  })
}
