// The file that a dig is kept in. The lock keeps out a second window, but while the game is open
// the folder can still be moved, or the file replaced. So each save looks at what it would replace.
import file_changes { PendingFile, SaveOptions }
import file_details
import io { Folder }
import ./app { App }
import ./save

const file_name = "dig"

// `own` lists what the file can hold if nothing but this window has written to it. The last save
// that succeeded comes first, and then any that failed and may have been put in place all the same.
pub type DigFile { own: List<List<u8>> = [] }
  claim every contents in @own { save.decode(contents) is not none }

pub fn DigFile.new() -> DigFile {
  claim result.own.is_empty()

  DigFile {}
}

// Returns none if the file is damaged.
pub fn DigFile.open(edit self, folder: Path) -> App? {
  claim never uses files except [files.read]

  // What's opened is just what the file holds.
  claim if succeeds {
    every io.read(_, _) returned saved {
      save.decode(saved) == result and @own == if result is none { old @own } else { [saved] }
    }
  }

  claim if fails { @own == old @own }

  saved = io.read("{folder}/{file_name}")
  app = try save.decode(saved)
  @own = [saved]
  app
}

// Fails with :changed if something else has put a file there.
fn DigFile.check_is_own(self, folder: Folder, name: Str) {
  claim if succeeds {
    (Folder.read returned _ or Folder.read failed io.Error { reason: :missing, .. })
      and every Folder.read(_, _, _) returned held {
        @own.has(held) and save.decode(held) is not none
      }
  }

  held = folder.read(name) catch io.Error { reason: :missing, .. } { return }
  if not @own.has(held) { fail folder.error(name, :changed) }
}

pub fn DigFile.write(edit self, path: Path, app: App) {
  claim never uses files except [
    files.read,
    Folder.open_to_edit,
    file_changes.with_uncommitted_file_in,
    fill,
    PendingFile.commit_unsynced,
    Folder.sync,
  ]

  // It replaces only a dig that this window has opened or saved.
  claim before PendingFile.commit_unsynced(_) {
    any DigFile.check_is_own(checker, _, _) returned _ { checker.own == old @own }
  }

  claim every contents in @own { (old @own).has(contents) or save.decode(contents) == app }
  claim if fails and not (old @own).is_empty() { @own.first() == (old @own).first() }
  claim if succeeds {
    PendingFile.commit_unsynced returned _
      and any fill(_, saved) returned _ { save.decode(saved) == app }
  }

  folder = Folder.open_to_edit(path)
  name = real_name(path)
  @check_is_own(folder, name)

  saved = save.encode(app)
  file_changes.with_uncommitted_file_in(folder, name, SaveOptions { mode: 0o666 }, draft => {
    fill(draft, saved) catch reason { fail folder.error(name, reason) }

    // That may have been slow, so look again.
    @check_is_own(folder, name)
    @own.push_unique(saved)
    draft.commit_unsynced()
  })

  // This is in place now, so the earlier saves that failed needn't pile up.
  @own.truncate(1)
  @own.push_unique(saved)
  folder.sync()
  @own = [saved]
}

fn fill(draft: PendingFile, contents: [u8]) {
  draft.file.write_at(0, contents)
  draft.file.sync()
}

// The dig may be a link to another file in its folder, even one that has been deleted.
fn real_name(folder: Path) -> Text {
  file_details.resolve_inside_text(
    folder, file_name, :follow,
  ) catch io.Error { reason: :missing, .. } {
    file_details.link_target("{folder}/{file_name}").utf8_lossy()
  }
}
