// The file that a dig is kept in. The lock keeps out a second window, but while the game is open
// the folder can still be moved, or the file replaced. So each save looks at what it would replace.
import file_changes { Snapshot }
import io
import ./app { App }
import ./save

// `own` lists what the file can hold if nothing but this window has written to it.
pub type DigFile { own: List<List<u8>> = [] }
  claim every contents in @own { save.decode(contents) is not none }

pub fn DigFile.new() -> DigFile {
  claim result.own.is_empty()

  DigFile {}
}

fn path_in(folder: Path) -> Path { "{folder}/dig" }

// Returns none if the file is damaged.
pub fn DigFile.open(edit self, folder: Path) -> App? {
  claim never uses files except [files.read]

  // What's opened is just what the file holds.
  claim if succeeds {
    every io.read(_, _) returned saved {
      save.decode(saved) == result and @own == if result is none { old @own } else { [saved] }
    }
  }

  claim if fails { @own == old @own }

  saved = io.read(path_in(folder))
  app = try save.decode(saved)
  @own = [saved]
  app
}

// Fails with :changed if something else has put a file there.
pub fn DigFile.write(edit self, folder: Path, app: App) {
  claim never uses files except [files.read, Snapshot.replace_if_unchanged]

  // It replaces only a dig that this window has opened or saved.
  claim before Snapshot.replace_if_unchanged(seen, _, _, _) {
    if seen.bytes is some(held) { (old @own).has(held) and save.decode(held) is not none }
  }

  claim every contents in @own { (old @own).has(contents) or save.decode(contents) == app }
  claim if succeeds {
    any Snapshot.replace_if_unchanged(_, _, saved, _) returned _ { save.decode(saved) == app }
  }

  path = path_in(folder)
  seen = file_changes.snapshot(path)
  if seen.bytes is some(held) and not @own.has(held) { fail io.error(path, :changed) }

  // A save that fails may have been written all the same.
  saved = save.encode(app)
  @own = if seen.bytes is some(held) { [held, saved] } else { [saved] }
  seen.replace_if_unchanged(path, saved)
  @own = [saved]
}
