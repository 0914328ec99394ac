// These tests run the real main on a simulated machine, with a terminal of 80 by 24.
import extra/tui
import server/scenarios {
  HostProcess, becomes_true, power_loss, read_file, remove_file, set_disk_fault, run_command,
  start_command, wait, write_file,
}

fn screen(cave: HostProcess) -> Text {
  var pane = tui.Pane.new(80, 24, 0)
  _ = pane.push(cave.terminal_output().bytes)
  pane.frame(0).text()
}

// Types the keys, and waits for the screen to show the text.
fn press(cave: HostProcess, keys: Str, expected: Str) {
  cave.type_text(keys)
  expect becomes_true(5s, () => screen(cave).contains(expected))
}

fn start(arguments: Str) -> HostProcess {
  cave = start_command(arguments, has_terminal: true)
  expect becomes_true(5s, () => screen(cave).contains("Readings"))
  cave
}

fn quit(cave: HostProcess, exit_code: Int = 0) {
  cave.type_text("q")
  expect cave.wait_for_exit(5s) == exit_code
}

table Stop  | usual_exit_code: Int {
  q         | 0
  ctrl_c    | 130
  hang_up   | 129
  interrupt | 130
  terminate | 143
}

fn Stop.send(self, cave: HostProcess) {
  match self {
    :q => cave.type_text("q")
    :ctrl_c => cave.type_text("\x03")
    :hang_up => cave.signal(:hup)
    :interrupt => cave.signal(:int)
    :terminate => cave.signal(:term)
  }
}

test "the program shows the file until q or Ctrl-C" with scenarios {
  stop = each(Stop.q, :ctrl_c)
  scenarios.run(main, autostart: false, () => {
    write_file("pot.cave", "A0 A1 45 -5 12.3\n")
    cave = start("pot.cave")
    press(cave, "", "12.3")
    stop.send(cave)
    expect cave.wait_for_exit(5s) == stop.usual_exit_code
  })
}

test "with no file, the program shows the made-up cave, and says that edits aren't saved"
    with scenarios {
  scenarios.run(main, autostart: false, () => {
    cave = start("")
    press(cave, "", "Lantern Pot")
    press(cave, "a# mine\r\r", "# mine")
    expect screen(cave).contains("Demo, not saved")
    quit(cave)
  })
}

test "the program says which line of a file it can't read" with scenarios {
  scenarios.run(main, autostart: false, () => {
    write_file("pot.cave", "A0 A1 45 -5 12.3\nA1 A2 45 -95 3\n")
    outcome = run_command("pot.cave")
    expect outcome.exit_code == 1
    expect outcome.stderr == "cave: line 2: the slope is -90 to 90 degrees\n"
  })
}

test "a file that uses a reserved word as a station isn't opened" with scenarios {
  scenarios.run(main, autostart: false, () => {
    write_file("pot.cave", "A0 A1 90 0 10\nA1 Fix 0 0 5\n")
    outcome = run_command("pot.cave")
    expect outcome.exit_code == 1
    expect outcome.stderr == "cave: line 2: a station can't be called fix, trip or set\n"
  })
}

test "the program says so if there's no terminal" with scenarios {
  scenarios.run(main, autostart: false, () => {
    write_file("pot.cave", "")
    outcome = run_command("pot.cave")
    expect outcome.exit_code == 1 and outcome.stderr.contains("can't use the terminal")
  })
}

const first_trip = "trip one\nA0 A1 045 -5 12.30  # wet\n"

test "a survey is started, saved, and extended on the next trip" with scenarios {
  scenarios.run(main, autostart: false, () => {
    first = start("pot.cave")
    press(first, "none\rA0 A1 045 -5 12.30  # wet\r\r", "At A1")
    quit(first)
    expect read_file("pot.cave") == first_trip

    second = start("pot.cave")
    press(second, "ntwo\r\t90 0 7\r\r", "At A2")
    quit(second)
    expect read_file("pot.cave") == "{first_trip}trip two\nA1 A2 90 0 7\n"
  })
}

test "README.md's first survey goes from an empty file to an accepted correction" with scenarios {
  has_empty_file = each(false, true)
  scenarios.run(main, autostart: false, () => {
    if has_empty_file { write_file("pot.cave", "") }
    cave = start("pot.cave")
    press(cave, "aA B 350 40 14\rB C 280 15 11.3\rC A 226 -44 17.2\r", "1 bad loop")
    press(cave, "\x1b", "? help")
    press(cave, "\t", "1 C-A            21.86 m  28.5× bad")
    for row in [
      "3 shots, 43 m. Ordinary errors would",
      "leave a gap of 0.77 m.",
      "Likely blunder:",
      "> B-C compass read backward",
      "  280 → 100.0 leaves 0.08 m",
    ] {
      expect screen(cave).contains(row)
    }

    press(cave, "c\r", "0.08 m   0.1× good")
    quit(cave)
    expect read_file("pot.cave")
      == "A B 350 40 14\nB C 100.0 15 11.3  # was 280 15 11.3\nC A 226 -44 17.2\n"
  })
}

test "looking at a survey doesn't touch its file" with scenarios {
  scenarios.run(main, autostart: false, () => {
    written = "a b 0 0 10\r\nb a 0 0 10"
    write_file("pot.cave", written)
    cave = start("pot.cave")
    press(cave, "\x1b[Ct+lv", "Section")
    quit(cave)
    expect read_file("pot.cave") == written
  })
}

test "entering a line just as it was doesn't touch the file" with scenarios {
  scenarios.run(main, autostart: false, () => {
    written = "a b 0 0 10\r\nb a 0 0 10"
    write_file("pot.cave", written)
    cave = start("pot.cave")
    press(cave, "e\rv", "Section")
    quit(cave)
    expect read_file("pot.cave") == written
  })
}

test "a rename is saved, as are its undo and redo, unless the name is the same" with scenarios {
  scenarios.run(main, autostart: false, () => {
    written = "a  b 0 0 10 # a\nb\ta 180 0 10"
    renamed = "c  b 0 0 10 # a\nb\tc 180 0 10\n"
    write_file("pot.cave", written)
    cave = start("pot.cave")
    press(cave, "Ra\rv", "Section")
    expect read_file("pot.cave") == written
    press(cave, "Rc\r", "Renamed a to c in 2 lines.")
    expect becomes_true(5s, () => read_file("pot.cave") == renamed)
    cave.type_text("u")
    expect becomes_true(5s, () => read_file("pot.cave") == "{written}\n")
    cave.type_text("r")
    expect becomes_true(5s, () => read_file("pot.cave") == renamed)
    quit(cave)
  })
}

test "a line that's shown as saved survives a power cut" with scenarios {
  scenarios.run(main, autostart: false, () => {
    cave = start("pot.cave")
    press(cave, "aa b 0 0 10\r", "10 m long")
    press(cave, "", "Saved")
    power_loss()
    expect read_file("pot.cave") == "a b 0 0 10\n"
  })
}

test "when two copies change one file, neither caver's work is lost" with scenarios {
  scenarios.run(main, autostart: false, () => {
    write_file("pot.cave", first_trip)
    write_file("unsaved-1.cave", "# from last week\n")
    (ann, bo) = (start("pot.cave"), start("pot.cave"))
    ann.type_text("a# Ann\r\rq")
    bo.type_text("a# Bo\r\rq")
    expect [ann.wait_for_exit(9s), bo.wait_for_exit(9s)].count(code => code == 0) == 1
    expect [read_file("pot.cave") else "", read_file("unsaved-2.cave") else ""].sorted()
      == ["{first_trip}# Ann\n", "{first_trip}# Bo\n"]
    expect read_file("unsaved-1.cave") == "# from last week\n"
  })
}

test "a version whose save was refused isn't later taken for this copy's own" with scenarios {
  scenarios.run(main, autostart: false, () => {
    write_file("pot.cave", first_trip)
    cave = start("pot.cave")
    write_file("pot.cave", "{first_trip}# Bo\n")
    press(cave, "x", "NOT SAVED")
    press(cave, "u", "Trip one")

    // Bo removes the line that Ann removed and put back.
    from_bo = "A0 A1 045 -5 12.30  # wet\n"
    write_file("pot.cave", from_bo)
    quit(cave, exit_code: 1)
    expect read_file("pot.cave") == from_bo and read_file("unsaved-1.cave") == first_trip
  })
}

test "a file that already holds just what's being saved counts as saved" with scenarios {
  scenarios.run(main, autostart: false, () => {
    cave = start("pot.cave")
    write_file("pot.cave", "# same\n")
    press(cave, "a# same\r# more\r\r", "# more")
    quit(cave)
    expect read_file("pot.cave") == "# same\n# more\n"
  })
}

test "a file with a byte-order mark and CR LF can be changed, undone and redone" with scenarios {
  scenarios.run(main, autostart: false, () => {
    write_file("pot.cave", "\u{feff}trip one\r\na b 0 0 10")
    cave = start("pot.cave")
    for (key, saved) in [("x", ""), ("u", "trip one\n"), ("r", "")] {
      cave.type_text(key)
      expect becomes_true(5s, () => read_file("pot.cave") == "{saved}a b 0 0 10\n")
    }

    quit(cave)
  })
}

test "work that isn't saved yet is kept, however the program is stopped" with scenarios {
  (stop, is_changed_elsewhere) = (each(Stop.all), each(false, true))
  scenarios.run(main, autostart: false, () => {
    write_file("pot.cave", first_trip)
    cave = start("pot.cave")
    set_disk_fault(:full)
    press(cave, "a# more\r\r", "NOT SAVED")
    set_disk_fault(:ok)
    if is_changed_elsewhere { write_file("pot.cave", "# Bo\n") }
    stop.send(cave)
    expect cave.wait_for_exit(9s) is not none
    mine = "{first_trip}# more\n"
    if is_changed_elsewhere {
      expect read_file("pot.cave") == "# Bo\n" and read_file("unsaved-1.cave") == mine
    } else {
      expect read_file("pot.cave") == mine and read_file("unsaved-1.cave") is none
    }
  })
}

test "a save that fails is shown, and is tried again" with scenarios {
  scenarios.run(main, autostart: false, () => {
    write_file("pot.cave", first_trip)
    cave = start("pot.cave")
    set_disk_fault(:full)
    press(cave, "a# more\r\r", "NOT SAVED")
    expect read_file("pot.cave") == first_trip
    set_disk_fault(:ok)
    press(cave, "", "Saved")
    quit(cave)
    expect read_file("pot.cave") == "{first_trip}# more\n"
  })
}

test "a notebook that can't be saved anywhere is printed at the end" with scenarios {
  scenarios.run(main, autostart: false, () => {
    cave = start("pot.cave")
    set_disk_fault(:full)
    press(cave, "aa b 0 0 10\r\r", "NOT SAVED")
    quit(cave, exit_code: 1)
    expect screen(cave).contains("a b 0 0 10") and screen(cave).contains("can't save")
  })
}

test "whatever fails during a save, the file has the old notebook or the new" with scenarios {
  scenarios.run(main, autostart: false, () => {
    write_file("pot.cave", first_trip)
    cave = start("pot.cave")
    simulate(() => {
      cave.type_text("a# more\r\rq")
      _ = cave.wait_for_exit(30s)
    })

    saved = read_file("pot.cave")
    expect saved == "{first_trip}# more\n" or (saved == first_trip and cave.exit_code() != 0)
  })
}

const one_shot = "A0 A1 90 0 10\n"
const two_shots = "A0 A1 90 0 10\nA1 A2 0 0 5\n"
const friends_copy = "A0 A1 90 0 10\nA1 B1 180 0 7\n"

fn add_second_shot() -> HostProcess {
  write_file("pot.cave", one_shot)
  cave = start("pot.cave")
  press(cave, "aA1 A2 0 0 5\r\r", "Saved  15 m long")
  cave
}

test "a saved notebook is rescued at exit if something has replaced its file" with scenarios {
  scenarios.run(main, autostart: false, () => {
    cave = add_second_shot()
    write_file("pot.cave", friends_copy)
    quit(cave, exit_code: 1)
    expect read_file("pot.cave") == friends_copy and read_file("unsaved-1.cave") == two_shots
    expect cave.terminal_output().contains(
      "can't save: something else has changed the file. Your notebook is in unsaved-1.cave instead."
    )
  })
}

test "a saved notebook is written again at exit if its file is gone" with scenarios {
  scenarios.run(main, autostart: false, () => {
    cave = add_second_shot()
    remove_file("pot.cave")
    quit(cave)
    expect read_file("pot.cave") == two_shots and read_file("unsaved-1.cave") is none
  })
}

test "if nothing was changed, nothing is written at exit" with scenarios {
  is_deleted = each(false, true)
  scenarios.run(main, autostart: false, () => {
    write_file("pot.cave", one_shot)
    cave = start("pot.cave")
    if is_deleted { remove_file("pot.cave") } else { write_file("pot.cave", friends_copy) }
    quit(cave)
    expect read_file("pot.cave") == if is_deleted { none } else { friends_copy }
    expect read_file("unsaved-1.cave") is none
  })
}

test "a file that holds just the notebook needs no write at exit" with scenarios {
  scenarios.run(main, autostart: false, () => {
    cave = add_second_shot()
    set_disk_fault(each(:full, :error), optional: true)
    quit(cave)
    expect read_file("pot.cave") == two_shots and read_file("unsaved-1.cave") is none
  })
}

test "a file needs no write at exit once a line that couldn't be saved is undone" with scenarios {
  scenarios.run(main, autostart: false, () => {
    cave = add_second_shot()
    set_disk_fault(:full)
    press(cave, "aA2 A3 0 0 1\r\r", "NOT SAVED")
    cave.type_text("u")
    quit(cave)
    expect read_file("pot.cave") == two_shots and read_file("unsaved-1.cave") is none
  })
}

test "a save that was written but not synced is made safe at exit" with scenarios {
  scenarios.run(main, autostart: false, () => {
    write_file("pot.cave", one_shot)
    cave = start("pot.cave")
    set_disk_fault(:error_after(1))
    press(cave, "aA1 A2 0 0 5\r\r", "NOT SAVED")
    expect read_file("pot.cave") == two_shots
    set_disk_fault(:ok)
    quit(cave)
    power_loss()
    expect read_file("pot.cave") == two_shots
  })
}

// The first two are the caver's, and the rest are what something else does to the file.
type Happening = add | undo | delete | empty | replace | append | restore_first | copy_mine
type Happenings = List<Happening> where it.size <= 6

// Has these things happen to an open survey, stops the program, and checks where the lines are.
fn check_exit_after(happenings: [Happening], stop: Stop) {
  write_file("pot.cave", one_shot)
  cave = start("pot.cave")
  var added = List<Text>(), has_changed = false
  for at, happening in happenings {
    found = read_file("pot.cave") else ""
    match happening {
      :add => {
        cave.type_text("a# Ann {at}\r\r")
        added.push("# Ann {at}\n")
        has_changed = true
      }
      :undo => {
        cave.type_text("u")
        _ = added.pop()
      }
      :delete => if read_file("pot.cave") is not none { remove_file("pot.cave") }
      :empty => write_file("pot.cave", "")
      :replace => write_file("pot.cave", "# Bo\n")
      :append => write_file("pot.cave", "{found}# Bo\n")
      :restore_first => write_file("pot.cave", one_shot)
      :copy_mine => write_file("pot.cave", one_shot + added.join(""))
    }

    wait(retry_interval + 1s)
    if happening is :add | :undo and found.contains("# Bo") {
      expect read_file("pot.cave") == found
    }
  }

  (mine, last_found) = (one_shot + added.join(""), read_file("pot.cave"))
  stop.send(cave)
  exit_code = cave.wait_for_exit(9s)
  if has_changed and last_found is some(theirs) and theirs != mine {
    expect read_file("pot.cave") == theirs and read_file("unsaved-1.cave") == mine
    expect cave.terminal_output().contains("Your notebook is in unsaved-1.cave")
    expect exit_code == if stop is :q | :ctrl_c { 1 } else { stop.usual_exit_code }
  } else {
    expect read_file("pot.cave") == if has_changed { mine } else { last_found }
    expect read_file("unsaved-1.cave") is none and exit_code == stop.usual_exit_code
  }
}

test "whatever last happens to the file, no way of stopping loses anyone's lines" with scenarios {
  (last, stop) = (each(Happening.all), each(Stop.all))
  scenarios.run(main, autostart: false, () => check_exit_after([:add, last], stop))
}

test "no order of edits by the caver and by others loses anyone's lines" (
  happenings: Happenings,
  stop: Stop,
) with scenarios {
  scenarios.run(main, autostart: false, () => check_exit_after(happenings, stop))
}

const passage = "A B 0 0 5\nB C 0 0 5\n"

test "Alt-Backspace rubs out a word, and the letters after it are still typed" with scenarios {
  scenarios.run(main, autostart: false, () => {
    write_file("pot.cave", passage)
    cave = start("pot.cave")
    cave.type_text("aC D 0 0 5 # tight\x1b\x7foxbow\r")
    wait(1s)
    expect read_file("pot.cave") == "{passage}C D 0 0 5 # oxbow\n"
  })
}

test "Alt and a letter do nothing, but Esc and a later letter are two keys" with scenarios {
  scenarios.run(main, autostart: false, () => {
    write_file("pot.cave", passage)
    cave = start("pot.cave")
    press(cave, "\x1bx\x1bqaC D\x1bx!", "Add: C D!")
    expect read_file("pot.cave") == passage
    press(cave, "\x1b", "? help")
    cave.type_text("x")
    quit(cave)
    expect read_file("pot.cave") == "B C 0 0 5\n"
  })
}

// A terminal sends Backspace as either of these.
const backspaces = "\x7f\x08"

// Every key but Backspace, in each way that a terminal may send it with Alt.
fn alt_keys() -> List<Text> {
  var keys = List.filled_by(128, code => "{Char(u8(code))}") + ["é", "洞", "\x1b[Z"]
  for letter in "ABCDFHP".chars {
    keys.extend(["\x1b[{letter}", "\x1bO{letter}", "[1;3{letter}", "[1;4{letter}", "[1;7{letter}"])
  }

  for number in 1..=6 { keys.extend(["\x1b[{number}~", "[{number};3~"]) }
  keys.filter(key => not backspaces.contains(key)).map(key => "\x1b{key}")
}

test "no key but Backspace does anything with Alt, wherever it's pressed" with scenarios {
  (keys, shown) = each(
    ("xxu", "? help"),
    ("\t", "fit equally well"),
    ("?", "Esc closes"),
    ("aC D 0 0 5\x1b[D\x1b[D", "Add: C D 0 0 5"),
    ("iC D 0 0 5", "New line 1: C D 0 0 5"),
    ("\tc", "# was"),
    ("RZ", "Rename A to: Z"),
    ("/C", "Go to station: C"),
  )
  scenarios.run(main, autostart: false, () => {
    write_file("pot.cave", "{passage}C B 180 0 9\n")
    cave = start("pot.cave")
    press(cave, keys, shown)
    wait(1s)
    before = (screen(cave), read_file("pot.cave"))

    // Keys that are pressed while the screen is frozen arrive together.
    for key in alt_keys() + ["\x1b\x1b\x1bx", "\x1bx\x1b\x1b", "\x1b\x1b\x1b\x1b", "\x1b\x1bx"] {
      cave.type_text(key)
      wait(100ms)
      expect (key, (screen(cave), read_file("pot.cave"))) == (key, before)
    }

    expect cave.exit_code() is none
  })
}

type Letters = List<u8> where it.size <= 20

test "Alt-Backspace rubs out just what Ctrl-W does, wherever the cursor is" (
  letters: Letters,
  back: u8,
) with scenarios {
  typed = letters.map(choice => ["a", "1", " ", ".", "-", "_", "é"][choice % 7]).join("")
  lefts = "\x1b[D".repeat(back % (letters.size + 1))
  scenarios.run(main, autostart: false, () => {
    cave = start("pot.cave")
    for key in ["\x17", "\x1b\x7f", "\x1b\x08"] {
      cave.type_text("a# wet {typed}{lefts}{key}!\r\r")
    }

    quit(cave)
    saved = read_file("pot.cave") else ""
    expect saved.lines() is [wanted, first, second] and first == wanted and second == wanted
  })
}

// A simulated survey takes no time, so it's a slow disk that holds the program up here.
test "however slow things are, and whenever it's stopped, every line is saved or rescued" (
  seconds_per_sync: u8,
  first: (u8, Stop),
  second: (u8, Stop)?,
  is_changed_elsewhere: Bool,
) with scenarios {
  scenarios.run(main, autostart: false, () => {
    write_file("pot.cave", one_shot)
    cave = start("pot.cave")
    if is_changed_elsewhere { write_file("pot.cave", friends_copy) }
    set_disk_fault(:full)
    press(cave, "a# earlier\r", "NOT SAVED")
    set_disk_fault(:slow(1s * Int(seconds_per_sync)), optional: true)
    cave.type_text("# last\r\r")
    for (seconds, stop) in [some(first), second].filter_map(one => one) {
      wait(100ms + 1s * Int(seconds))
      if cave.exit_code() is none { stop.send(cave) }
    }

    expect cave.wait_for_exit(24h) is not none
    mine = "{one_shot}# earlier\n# last\n"
    if is_changed_elsewhere {
      expect read_file("pot.cave") == friends_copy and read_file("unsaved-1.cave") == mine
      expect cave.terminal_output().contains("Your notebook is in unsaved-1.cave")
    } else {
      expect read_file("pot.cave") == mine and read_file("unsaved-1.cave") is none
    }
  })
}
