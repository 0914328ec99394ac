// The loops, their suspects, and accepting a correction.
import ./editor { down, escape, left, long_loop, open, open_demo, right, squeezed }
import ./line { format }

test "the loops are ranked, and the worst one's blunder is pointed out" {
  var editor = open_demo()
  screen = editor.press("\t")
  expect screen.contains(
    each("1 D8-B1", "2 E6-E1", "Likely blunder:", "> D3-D4 compass read backward", "340.5 → 160.5")
  )
  expect editor.press("{down}{down}").contains("It closes, so nothing is blamed.")
  expect editor.press("c").contains("Nothing is blamed for this loop.")
}

test "a backsight counts once in the cave's length, and twice in its loop's" {
  var editor = open("A0 A1 90 0 10\nA1 A0 270 0 14\nA1 A2 0 0 5")
  screen = editor.press("\t")
  expect screen.contains("1 bad loop 17 m long")
  expect screen.contains("1 A1-A0 4.00 m") and screen.contains("2 shots, 24 m.")
  mended = editor.press("\t/A0\r{down}e\x7f0\r\t")
  expect mended.contains("not saved 15 m long") and mended.contains("1 A1-A0 0.00 m 0.0× good")
}

test "a loop that isn't tied in is called unconnected, and a fair one blames nothing" {
  var editor = open("fix A 0 0 0\nX Y 0 0 10\nY X 180 0 10.9", (80, 24))
  screen = editor.press("\t")
  expect editor.has_row(["1 Y-X", "0.90 m", "fair"])
  expect screen.contains(each("2 shots, 21 m, unconnected.", "It closes, so nothing is blamed."))
}

test "the loops pane says when it has nothing to offer" {
  var editor = open("a b 0 0 10\nb c 90 0 10")
  expect editor.press("\t{right}c").contains("No passages join into a loop yet.")
  expect editor.press("\tac a 300 40 25\r\r\t").contains("No one reading explains it.")
}

test "a way between fixes that nothing explains has the caver check the fixes too" {
  var editor = open("fix A 0 0 0\nfix B 20 0 5\nA B 0 0 10", (80, 24))
  editor.press("\t")
  expect editor.has_row(["1 A to B", "22.91 m", "bad"])
  expect squeezed(editor.left_pane().join(" ")).contains(
    each(
      "1 shot, 10 m between fixes.",
      "No one reading explains it. Check the station names and fixes, or look for two mistakes.",
    )
  )
}

test "corrections that fit equally well are all shown" {
  var editor = open_demo()
  screen = editor.press("\t{down}")
  expect screen.contains("4 corrections fit equally well:") and not screen.contains("for the rest")
  shot = each("E1-E2", "E2-E3", "E3-E4", "E4-E5")
  expect screen.contains(shot)
  expect [right, right, right, right].any(key => editor.press(key).contains("> {shot}"))
}

test "however many corrections fit equally well, the arrows show each in turn" {
  // Other loops leave less room for the suspects.
  (size, other_loops) = each(((80, 24), 0), ((80, 24), 9), ((80, 25), 9), ((90, 41), 9))
  var editor = open(long_loop("s") + "x y 0 0 1\n".repeat(other_loops), size)
  var screen = editor.press("\t")
  suspects = copy editor.app.survey.suspects[0]
  expect Set.of(suspects.map(suspect => suspect.first_leg())).size >= 50
  for suspect in suspects {
    (shot, mistake) = (suspect.correction.shot, suspect.correction.mistake)
    expect screen.contains("{suspects.size} corrections fit equally well:")
    expect screen.contains("of {suspects.size}, ←→ for the rest")

    // The row below the chosen one has its new reading.
    reading = if mistake.reading is :tape {
      format(shot.tape, 2)
    } else {
      format(shot.compass else 0, 1)
    }

    below = screen.cut_text("> {shot.from}-{shot.to} {mistake.description} ").1 else ""
    expect (below.cut_text("→ ").1 else "").starts_with("{reading} leaves")
    screen = editor.press(right)
  }

  expect screen.contains("1 to ") and editor.press(left).contains("to {suspects.size} of")
}

test "the correction that's offered is the chosen one, on any page" {
  var editor = open(long_loop("s"), (80, 24))
  at = each(1, 5, 40)
  suspect = copy editor.app.survey.suspects[0][at]
  editor.press("\t{right.repeat(at)}c\r")
  expect editor.app.notebook.lines[suspect.first_leg()].entry == :shot(suspect.correction.shot)
}

test "a correction is made only when the caver accepts it, and keeps the old readings" {
  var editor = open_demo()
  before = editor.app.notebook.text()
  expect editor.press("\tc")
    .contains("D3 D4 160.5 -8.0 14.07 2.6 3.4 3.5 1.5 # was 340.5 -8.0 14.07")
  editor.press(escape)
  expect editor.app.notebook.text() == before
  screen = editor.press("c\r")
  expect screen.contains("1 bad loop") and screen.contains("It closes, so nothing is blamed.")
  expect editor.press("u").contains("2 bad loops") and editor.app.notebook.text() == before
}
