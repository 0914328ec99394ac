// Stands between the terminal and the widgets, for two keys that they can't be made to read as we
// need. They take Alt-Esc for Esc twice, and their Alt-Backspace stops at the point in a reading.
import screen_io { ScreenIo }

pub data Keyboard {}

pub Keyboard is ScreenIo {
  forward size, palette, is_full_screen, hold, release, draw, write, wait_for_resize, suspend

  fn read(self, max_bytes: Size) -> ScreenIo.read {
    answer = ScreenIo.read(max_bytes)
    if answer is :bytes(bytes) { :bytes(respelled(bytes)) } else { answer }
  }
}

const escape = "\x1b"
const ctrl_w = "\x17"

// As kitty's keyboard protocol has it, which the widgets read from any terminal.
const alt_escape = "\x1b[27;3u"

// Alt is sent as an Esc before the key. After several, there's no telling which were keys of their
// own, so none is taken to be.
fn respelled(bytes: [u8]) -> List<u8> {
  var spelled = List<u8>(), at = 0
  while at < bytes.size {
    end = bytes.skip(at, escape)
    next = min(end + 1, bytes.size)
    match (end - at, bytes.get(end)) {
      (1.., some('\x7f' | '\x08')) => spelled.extend(ctrl_w)
      (2.., none) => spelled.extend(alt_escape)
      // A key such as an arrow begins with an Esc itself.
      (2.., some('[' | 'O')) if next < bytes.size => spelled.extend(bytes[end - 2..next])
      (2.., _) => spelled.extend(bytes[end - 1..next])
      else => spelled.extend(bytes[at..next])
    }

    at = next
  }

  spelled
}
