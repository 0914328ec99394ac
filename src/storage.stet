// Reading and saving a notebook's file, which another program may change meanwhile.
import io
import sha256
import ./notebook { Notebook }

pub type SurveyFile {
  pub readonly path: Path,
  // Digests of what the file may hold without anyone else's work being in it. There are several
  // after a failed save, since that may have been written anyway.
  own_versions: List<[u8; 32]>,
}
  claim every method { @path == old @path }

pub data ChangedElsewhere {}

ChangedElsewhere is Shown {
  fn text(self) -> LogLine { "something else has changed the file" }
}

// How long the screen may freeze while another copy of the program saves the same file.
const max_wait = 2s

// A file that isn't there yet is an empty notebook.
pub fn open(path: Path) -> (Notebook, SurveyFile) {
  claim if succeeds { result.1.path == path }

  text = io.read_text(path) catch io.Error { reason: :missing, .. } { "" }
  (Notebook.parse(text), SurveyFile { path, own_versions: [sha256.sha256(text)] })
}

pub fn SurveyFile.save(edit self, notebook: Notebook) {
  claim if succeeds {
    any io.update(to) returned _ { to == @path }
  }

  text = notebook.text()
  digest = sha256.sha256(text)
  io.update(@path, wait: max_wait, found => {
    if found is some(bytes)
        and bytes != text.bytes
        and not @own_versions.has(sha256.sha256(bytes)) {
      fail ChangedElsewhere {}
    }

    // A version that was refused was never written, so it would be someone else's if it turned up.
    @own_versions.push_unique(digest)
    copy text.bytes
  })

  @own_versions = [digest]
}

// Whether the file is known to hold just this notebook. It isn't if the file can't be read, or if a
// failed save may have left something there that a power cut would lose.
pub fn SurveyFile.holds(self, notebook: Notebook) -> Bool {
  claim never uses files except [files.read]
  claim if result {
    any io.read(from, _) returned found { from == @path and found == notebook.text().bytes }
  }

  // Reading a pipe or a device could wait for ever.
  stat = io.stat(@path) catch _ { return false }
  if stat?.kind is not some(:file) { return false }

  text = notebook.text()
  found = io.read(@path) catch _ { return false }
  found == text.bytes and @own_versions == [sha256.sha256(text)]
}

// Saves the notebook under a new name in the working folder, and returns the name.
pub fn rescue(notebook: Notebook) -> Text {
  claim never uses files except [io.save_new]
  claim if succeeds {
    any io.save_new(_, bytes) returned _ { bytes == notebook.text().bytes }
  }

  var number = 1
  loop {
    io.save_new("./unsaved-{number}.cave", notebook.text()) catch io.Error { reason: :exists, .. } {
      number += 1
      continue
    }

    return "unsaved-{number}.cave"
  }
}
