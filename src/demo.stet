// The made-up cave that comes with the program.
import ./notebook { Notebook }

const saved: [u8] = embed "demo.cave"

pub fn lantern_pot() -> Notebook {
  text = saved.utf8() else panic("the made-up cave is text")
  Notebook.parse(text) catch bad { panic("line {bad.number} of the made-up cave can't be read") }
}
