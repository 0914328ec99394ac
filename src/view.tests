// The view as a whole, whatever keys are pressed. Each feature has a view_*.tests of its own.
import ./demo
import ./editor { down, end, escape, fork, left, open, open_demo, right, up }

// The keys that only look at the cave. The correction is offered, but not accepted.
const looking_keys: [Str; 22] = [
  up,
  down,
  left,
  right,
  end,
  "\x1b[6~",
  "\t",
  "t",
  "h",
  "j",
  "k",
  "l",
  "+",
  "-",
  "0",
  "v",
  "[",
  "]",
  "c\x1b",
  "e\x1b",
  "/B3\r\x1b",
  "?\x1b",
]

const editing_keys: [Str; 18] = [
  "x",
  "u",
  "r",
  "c\r",
  "e0\r",
  "a\t10 5 7\r",
  "i\t0 0 0 1 1 1 1\r",
  "aB3 G1 0 0 9\r",
  "iB3 - 0 0 2 1 1 1 1\r",
  "f1 2 3\r",
  "n\r",
  "RCairn\r",
  "RB3\r",
  "R",
  "sunits feet\r",
  "iset slope 45\r",
  "a",
  escape,
]

const splayed = "A0 A1 90 0 10\nA0 - 0 0 2\nA0 - 180 0 3\n- A1 - -90 4\n"

test "the readings are listed" {
  var editor = open("trip Easter\nfix A0 1 2 3\nA0 A1 45 -5 12.3\n# muddy")
  screen = editor.press("")
  expect screen.contains(each("Trip Easter", "fix A0 1 2 3", "A0 A1 45 -5 12.3", "# muddy"))
}

test "splays are among the readings, and make no loop, length, depth or way on" {
  var editor = open(splayed)
  screen = editor.press("/A1\r")
  expect screen.contains("not saved 10 m long, 0 m deep")
  expect screen.contains("At A1 east 10.00 north 0.00 altitude 0.00 Ways on: [A0] ? help")
  expect splayed.lines().all(typed => screen.contains(typed))
  expect editor.press("\t").contains("No passages join into a loop yet.")
}

test "the top line sums up the cave" {
  var editor = open("{fork}\nc e - -90 7\ne c - 90 9")
  expect editor.press("").contains("2 stations unconnected 1 bad loop 58 m long, 8 m deep")
}

test "? lists the keys, which do nothing until it's closed" {
  var editor = open_demo()
  expect editor.press("?v").contains("undo and redo")
    and editor.press("").contains("the chosen loop")
  screen = editor.press("q")
  expect screen.contains("Plan")
    and not screen.contains("undo and redo")
    and not editor.session.has_quit()
}

test "the help has R, and fits the smallest screen" {
  var editor = open("", (80, 24))
  expect editor.press("?").contains(
    each("Keys (Esc closes)", "choose a line", "R rename this station", "the chosen loop")
  )
}

test "no amount of looking changes a reading" (choices: [u8; 30]) {
  var editor = open_demo()
  for choice in choices { editor.press(looking_keys[choice % looking_keys.size]) }
  expect editor.app.notebook.text() == demo.lantern_pot().text()
}

test "any keys work on a screen of any size, and can all be undone" (
  choices: [u8; 30],
  columns: u8,
  rows: u8,
  is_empty: Bool,
) {
  before = if is_empty { "" } else { demo.lantern_pot().text() }
  keys = (copy looking_keys[..]) + editing_keys
  var editor = open(before, (columns % 120, rows % 40))
  for choice in choices { editor.press(keys[choice % keys.size]) }
  editor.press(escape + escape + "u".repeat(choices.size * 2))
  expect editor.app.notebook.text() == before
}
