// Fitting long station names on the screen.
import extra/tui
import ./editor { long_loop, open }

// Either slope may have the wrong sign.
fn sloping_loop(a: Str, b: Str, c: Str) -> Text {
  "{a} {b} 90 30 10\n{b} {c} 0 30 10\n{c} {a} 225 0 12.25\n"
}

test "long names keep their ends, and are whole on a wide screen" {
  (columns, start) = each((80, "age"), (160, "mainpassage"))
  var editor = open(sloping_loop("mainpassage1", "mainpassage2", "mainpassage3"), (columns, 24))
  for (from, to) in [(1, 2), (2, 3), (3, 1)] {
    expect editor.has_row(["{start}{from} ", "{start}{to} "])
  }

  expect editor.press("").contains("…sage3 …ssage1 225 0 12.25") == (columns == 80)
  editor.press("\t")
  expect editor.has_row(["{start}3-", "{start}1 ", "10.00 m", "bad"])
  expect editor.has_row(["{start}1-", "{start}2 slope has the wrong sign"])
  expect editor.has_row(["{start}2-", "{start}3 slope has the wrong sign"])
}

test "any names keep their last four characters, in a pane of up to half the screen" (
  lengths: [u8; 3],
  extra_columns: u8,
  script: u8,
) {
  letter = ["x", "é", "e\u{301}", "洞", "🦇"][script % 5]
  ends = List.filled_by(3, n => "{letter.repeat(3)}{n}")
  names = List.filled_by(3, n => letter.repeat(lengths[n] % 30) + ends[n])
  (text, columns) = (sloping_loop(names[0], names[1], names[2]), 80 + Int(extra_columns))
  var editor = open(text, (columns, 24))
  for (from, to, tape) in [(0, 1, " 10 "), (1, 2, " 10 "), (2, 0, " 12.25 ")] {
    expect editor.has_row(["{ends[from]} ", "{ends[to]} ", tape])
  }

  for keys in ["", "\t"] {
    screen = editor.press(keys)
    width = tui.display_width(editor.left_pane()[0]) + 2
    limit = if columns == 80 { 39 } else { columns / 2 }
    expect 39 <= width <= limit and (width == limit or not editor.has_row(["…"]))
    expect screen.contains("Plan")
  }

  expect editor.has_row(["{ends[2]}-", "{ends[0]} ", "10.00 m"])
  expect editor.has_row(["{ends[0]}-", "{ends[1]} slope"])
  expect editor.has_row(["{ends[1]}-", "{ends[2]} slope"])

  var fixed = open("fix {names[0]} 0 0 0\nfix {names[1]} 8.66 0 5\n{text}", (columns, 24))
  fixed.press("\t")
  expect fixed.has_row(["{ends[0]} to ", "{ends[1]} ", "0.00 m"])
}

test "the pane grows no further than its names need" {
  (text, keys, width) = each(
    ("abcdef abcdefg 0 0 1", "", 39),
    ("abcdefg abcdefh 0 0 1", "", 40),
    ("a b 0 0 1 # with a long, long, long comment\nabcdefghijklmn - 0 0 1", "", 41),
    ("abcdef abcde 0 0 1\nabcdef abcde 0 0 1", "\t", 39),
    ("abcdef abcdeg 0 0 1\nabcdef abcdeg 0 0 1", "\t", 40),
    ("abcdef abcdeg 0 30 10\nabcdef abcdeg 0 -30 10.1", "\t", 42),
  )
  var editor = open(text, (200, 24))
  editor.press(keys)
  expect editor.left_pane()[0].size + 2 == width and not editor.has_row(["…"])
}

test "long station names don't hide what the mistake is" {
  var editor = open(long_loop("entrance_series.upper."), (80, 24))
  screen = editor.press("\t")
  expect screen.contains("> …er.0-…per.1 tape's point misplaced")
  expect screen.contains("At entrance_series.upper.0 ")
    and screen.contains("[entrance_series.upper.1]")
}

test "a long name leaves room to type the new one" {
  var editor = open("{"entrance_series.".repeat(each(2, 5))}1 b 0 0 1", (80, 24))
  expect editor.press("RCairn").contains(each("Rename entrance_series.", " to: Cairn"))
}
