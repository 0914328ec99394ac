// The state of the editor, and what the caver can do to it. There are no ports here.
import ./notebook { Notebook }

pub data App {
  notebook: Notebook,
  // A line of the notebook, or 0 if it has none.
  selected: Size = 0,
}

pub fn App.new(take notebook: Notebook) -> App { App { notebook } }
