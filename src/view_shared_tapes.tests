// How a tape that several shots share is blamed, shown and corrected.
import ./editor { down, erase_line, escape, home, open, squeezed }

const long_tape_and_bad_backsight =
  "A B 90 0 12\nB A 262 0 12\nB C 0 0 10\nC D 270 0 2\nD A 180 0 10"

const copied_tape = "A B 90 0 18\nB A 270 0 18.0\n"
const other_sides = "B C 0 0 9\nC B 180 0 9\nC A 233.1 0 15\nA C 53.1 0 15\n"
const half_corrected = "A B 90 0 12.00  # was 90 0 18\nB A 270 0 18.0\n"

// What the left pane says of each loop with this title: its verdict, and then its suspects sorted.
fn blame_shown(text: Str, title: Str) -> List<List<Text>> {
  var editor = open(text, (80, 24)), found = List<List<Text>>()
  editor.press("\t")
  for rank in 0..editor.app.survey.loops.size {
    rows = editor.left_pane().map(row => squeezed(row))
    editor.press(down)
    if not rows.any(row => row.starts_with("{rank + 1} {title} ")) { continue }
    verdict =
      rows.first_where(row => ["Likely", "equally", "No one"].any(word => row.contains(word)))
    var suspects = List<Text>()
    for at, row in rows {
      if row.contains(" leaves ") { suspects.push("{rows[at - 1].trim_prefix("> ")}: {row}") }
    }

    found.push([verdict else panic("the loop is bad")] + suspects.sorted())
  }

  found
}

test "a shared tape is shown as one suspect, with how many lines it covers" {
  var editor = open("A B 90 0 15\nB A 270 0 15\nB C 0 0 10\nC D 270 0 10\nD A 180 0 10", (80, 24))
  expect editor.press("\t").contains(
    each(
      "1 D-A",
      "2 corrections fit equally well:",
      "> A-B tape misread in 2 lines",
      "15 → 10.00 leaves 0.00 m",
      "C-D tape misread │",
      "10 → 15.00 leaves 0.00 m",
    )
  )
}

test "a count that doesn't fit beside the mistake goes below it" {
  var editor = open("A B 90 0 120\nB A 270 0 120\n{other_sides}", (80, 24))
  expect editor.press("\t")
    .contains(each("> A-B tape's point misplaced │", "│ in 2 lines", "120 → 12.00 leaves 0.01 m"))
}

test "a shared tape is blamed for a way between fixes" {
  blame: List<Text> = ["Likely blunder:", "A-B tape misread in 2 lines: 15 → 10.00 leaves 0.00 m"]
  text = "fix A 0 0 0\nfix B 10 0 0\nA B 90 0 15\nB A 270 0 15"
  expect blame_shown(text, each("A to B", "B to A")) == [blame]
}

test "a shared tape is blamed for a loop of two shots, if one of them doesn't share it" {
  expect blame_shown("A B 90 0 15\nB A 270 0 15\nA B 90 0 10", "A-B") == [
    [
      "2 corrections fit equally well:",
      "A-B tape misread in 2 lines: 15 → 10.00 leaves 0.00 m",
      "A-B tape misread: 10 → 15.00 leaves 0.00 m",
    ],
  ]
}

test "a backsight with both angles off blames nothing" {
  text = "A B 90 10 10\nB A 240 15 10"
  var editor = open(text)
  expect editor.press("\t").contains(each("1 B-A 6.65 m", "1 bad loop"))
  expect blame_shown(text, "B-A") == [["No one reading explains it. Check the"]]
  expect editor.press("c").contains("Nothing is blamed for this loop.")
}

test "a backsight's wrong compass ties with its shot's, and not with their tape" {
  expect blame_shown("A B 90 0 10\nB A 240 0 10", "B-A") == [
    [
      "2 corrections fit equally well:",
      "A-B compass misread: 90 → 60.0 leaves 0.00 m",
      "B-A compass misread: 240 → 270.0 leaves 0.00 m",
    ],
  ]
}

test "a pitch whose sign was copied too is blamed on either sign, and not on its tape" {
  expect blame_shown("A B - -90 18\nB A - -90 18", "B-A") == [
    [
      "2 corrections fit equally well:",
      "A-B slope has the wrong sign: -90 → 90.0 leaves 0.00 m",
      "B-A slope has the wrong sign: -90 → 90.0 leaves 0.00 m",
    ],
  ]
}

test "two wrong angles in three shots aren't pushed out by the tape that they share" {
  text = "A B 90 0 10\nB A 240 0 10\nA B 90 20 10"
  expect blame_shown(text, "B-A")
    == [["Likely blunder:", "B-A compass misread: 240 → 270.0 leaves 0.00 m"]]
  expect blame_shown(text, "A-B")
    == [["Likely blunder:", "A-B slope misread: 20 → 0.0 leaves 0.00 m"]]
}

test "a tape that's a suspect for another loop isn't one for its own" {
  expect blame_shown(long_tape_and_bad_backsight, "B-A")
    == [["Likely blunder:", "B-A compass misread: 262 → 270.0 leaves 0.00 m"]]
}

test "mending its own loop doesn't put a shared tape ahead of a tape that fits as well" {
  expect blame_shown(long_tape_and_bad_backsight, "D-A") == [
    [
      "2 corrections fit equally well:",
      "A-B tape misread in 2 lines: 12 → 2.00 leaves 0.00 m",
      "C-D tape misread: 2 → 12.00 leaves 0.00 m",
    ],
  ]
}

test "a wrong backsight in a longer loop hides a rival to its shared tape, until it's corrected" {
  text = "B A 262 0 12\nA B 90 0 12\nB C 0 0 10\nC D 270 0 2\nD A 180 0 10"
  var editor = open(text, (80, 24))
  expect editor.press("\t").contains("D-A 10.02 m")
  expect blame_shown(text, "D-A")
    == [["Likely blunder:", "B-A tape misread in 2 lines: 12 → 1.98 leaves 0.28 m"]]
  expect editor.press("\t{home}e{erase_line}B A 270 0 12\r\t").contains("D-A 10.00 m")
  expect blame_shown(editor.app.notebook.text(), "D-A") == [
    [
      "2 corrections fit equally well:",
      "B-A tape misread in 2 lines: 12 → 2.00 leaves 0.00 m",
      "C-D tape misread: 2 → 12.00 leaves 0.00 m",
    ],
  ]
}

test "c types in each line of a shared tape in turn, and each is an edit of its own" {
  var editor = open(copied_tape + other_sides, (80, 24))
  screen = editor.press("\t")
  expect screen.contains(each("1 C-A 6.00 m", "Likely blunder:", "18 → 12.00 leaves 0.01 m"))
  expect editor.app.survey.is_suspect(0) and editor.app.survey.is_suspect(1)
  expect editor.press("c").contains("Line 1: A B 90 0 12.00 # was 90 0 18")
  expect editor.press("\r").contains("Line 2: B A 270 0 12.00 # was 270 0 18.0")
  expect editor.press("\r").contains("C-A 0.01 m") and editor.app.prompt is none
  expect editor.app.survey.loops.count(one => one.closure.grade() == :good) == 4
  expect editor.app.notebook.text()
    == "A B 90 0 12.00  # was 90 0 18\nB A 270 0 12.00  # was 270 0 18.0\n{other_sides}"
  editor.press("u")
  expect editor.app.notebook.text() == half_corrected + other_sides
  editor.press("u")
  expect editor.app.notebook.text() == copied_tape + other_sides
}

test "Esc leaves the rest of a shared tape's lines, and no later edit brings them back" {
  var editor = open(copied_tape + other_sides, (80, 24))
  expect editor.press("\tc\r{escape}").contains(
    each(
      "1 bad loop",
      "1 B-A",
      "Likely blunder:",
      "> B-A tape misread │",
      "18.0 → 12.00 leaves 0.00 m",
    )
  )
  editor.press("e\r")
  expect editor.app.prompt is none and editor.app.notebook.text() == half_corrected + other_sides
}

test "a shared tape's next line follows after a refusal, a changed line or a move to another loop" {
  var editor = open("{copied_tape}{other_sides}trip\nB A 271 1 18 1 2 3 4 # again", (80, 24))
  expect editor.press("\tc{erase_line}A B\r").contains("Line 1: A B Not accepted")
  expect editor.press(" 90 0 12.1{down}\r").contains("Line 2: B A 270 0 11.99")
  expect editor.press("\r!").contains("Line 8: B A 271 1 11.99 1 2 3 4 # was 271 1 18; again!")
  editor.press("\r")
  expect editor.app.prompt is none and editor.app.notebook.lines[0].text == "A B 90 0 12.1"
}
