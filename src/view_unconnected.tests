// Passages that aren't tied in.
import ./editor { down, escape, fork, open, right, up }

// With so few names, passages often join up.
type Name = Int where 0 <= it < 7
type Typing = shot(Name, Name) | splay(Name) | fix(Name) | remove(u8) | undo
type Typings = List<Typing> where it.size <= 12

// Works from the saved text alone. It returns each station's name, and whether it's tied in.
fn flood(text: Str) -> Map<Text, Bool> {
  rows = text.lines().map(row => row.words().list()).filter(row => row[0] != "-" and row[1] != "-")
  fixes = rows.filter(row => row[0].lower_ascii() == "fix")
  shots = rows.filter(row => row[0].lower_ascii() != "fix")
  var is_tied = Map<Text, Bool>()
  for shot in shots {
    for name in shot[..2] { is_tied[name] = fixes.is_empty() and name == shots[0][0] }
  }

  for fix in fixes { is_tied[fix[1]] = true }
  for _ in shots {
    for shot in shots {
      if is_tied[shot[0]] or is_tied[shot[1]] {
        (is_tied[shot[0]], is_tied[shot[1]]) = (true, true)
      }
    }
  }

  is_tied
}

// Whether the map has a long, unbroken line from left to right.
fn has_solid_line(screen: Str) -> Bool {
  ["⠉", "⠒", "⠤", "⣀"].any(dots => screen.contains(dots.repeat(4)))
}

test "an unconnected station is given no position" {
  var editor = open(fork)
  screen = editor.press(down.repeat(4))
  expect screen.contains("At x unconnected, so its position isn't known")
    and not screen.contains("east")
}

test "an unconnected shot is dashed even when it's chosen, in a bad loop or a suspect" {
  keys = each("", down, "\t", "\t{right}")
  text = "a b 0 0 10\nx y 90 0 10\nx y 90 0 14\n"
  var apart = open(text), joined = open("{text}a x 0 0 1")
  expect not has_solid_line(apart.press(keys)) and has_solid_line(joined.press(keys))
}

test "tying a passage in connects it" {
  var editor = open(fork)
  expect editor.press("").contains("unconnected")
  expect not editor.press("ac x 0 0 1\r").contains("unconnected")
}

test "a splay doesn't anchor the cave, or tie a passage in" {
  var editor = open("B0 - 180 0 2\nA0 A1 90 0 10\nA1 - 0 0 2\nB0 B1 90 0 6")
  expect editor.press("").contains("2 stations unconnected 16 m long")
  expect editor.press("/A0\r").contains("At A0 east 0.00 north 0.00 altitude 0.00")
  name = each("B0", "B1")
  expect editor.press("/{name}\r").contains("At {name} unconnected")
}

test "a no-break space is part of a station's name" {
  var editor = open("A C\u{a0} 0 0 5\nC D 0 0 5", (80, 24))
  expect editor.press("").contains("2 stations unconnected")
}

test "after any edits, the screen calls just the right stations unconnected" (typings: Typings) {
  var editor = open("", (80, 24))
  for typing in typings {
    screen = editor.press(match typing {
      :shot(from, to) => "as{from} s{to} {from * 50} 0 {to + 1}\r{escape}"
      :splay(name) => "as{name} - 0 0 2\r{escape}"
      :fix(name) => "a{["fix", "Fix", "FIX"][name % 3]} s{name} {name} 0 0\r{escape}"
      :remove(above) => "{up.repeat(above % 4)}x"
      :undo => "u"
    })

    count = flood(editor.app.notebook.text()).count((_, is_tied) => not is_tied)
    expect screen.contains("unconnected") == (count > 0)
    expect count == 0 or screen.contains(" {count.with_noun("station", "stations")} unconnected")
  }

  for name, is_tied in flood(editor.app.notebook.text()) {
    expect editor.press("/{name}\r")
      .contains("At {name} {if is_tied { "east" } else { "unconnected" }}")
  }
}
