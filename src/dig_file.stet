// The file that a dig is kept in. A lock on its folder keeps out a second window. But while the
// game is open, another folder can take that one's name, and the file can be replaced. So each save
// opens the folder that has the name, and locks, checks and writes through that one handle.
import file_changes { PendingFile, SaveOptions }
import file_details
import io { Folder }
import system { OpenFile }
import ./app { App }
import ./home { Home }
import ./save

const file_name = "dig"

// `own` lists what the file can hold if nothing but this window has written to it. The last save
// that succeeded comes first, and then any that failed and may have been put in place all the same.
pub type DigFile { own: List<List<u8>> = [] }
  claim every contents in @own { save.decode(contents) is not none }

pub fn DigFile.new() -> DigFile {
  claim result.own.is_empty()

  DigFile {}
}

// Returns none if the file is damaged.
pub fn DigFile.open(edit self, folder: Path) -> App? {
  claim never uses files except [files.read]

  // What's opened is just what the file holds.
  claim if succeeds {
    every io.read(_, _) returned saved {
      save.decode(saved) == result and @own == if result is none { old @own } else { [saved] }
    }
  }

  claim if fails { @own == old @own }

  saved = io.read("{folder}/{file_name}")
  app = try save.decode(saved)
  @own = [saved]
  app
}

// Fails with :changed if something else has put a file there.
fn DigFile.check_is_own(self, folder: Folder, name: Str) {
  claim if succeeds {
    (Folder.read returned _ or Folder.read failed io.Error { reason: :missing, .. })
      and every Folder.read(_, _, _) returned held {
        @own.has(held) and save.decode(held) is not none
      }
  }

  held = folder.read(name) catch io.Error { reason: :missing, .. } { return }
  if not @own.has(held) { fail folder.error(name, :changed) }
}

pub fn DigFile.write(edit self, path: Path, app: App) {
  claim never uses files except [
    files.read,
    Folder.open_to_edit,
    Folder.lock,
    file_changes.with_uncommitted_file_in,
    fill,
    PendingFile.commit_unsynced,
    Folder.sync,
  ]

  // It writes only in a folder that it has locked.
  claim before file_changes.with_uncommitted_file_in(written, _, _, _) {
    any home.lock(locked) returned _ { identical(locked, written) }
  }

  // It replaces only a dig that this window has opened or saved, and looks at that under the lock.
  claim before PendingFile.commit_unsynced(_) {
    home.lock returned _ and after home.lock(_) returned _ {
      any DigFile.check_is_own(checker, _, _) returned _ { checker.own == old @own }
    }
  }

  claim every contents in @own { (old @own).has(contents) or save.decode(contents) == app }
  claim if fails and not (old @own).is_empty() { @own.first() == (old @own).first() }
  claim if succeeds {
    PendingFile.commit_unsynced returned _
      and any fill(_, saved) returned _ { save.decode(saved) == app }
  }

  folder = Folder.open_to_edit(path)
  name = real_name(path)

  // This comes before the lock, which would keep a window out of a dig that isn't this one's.
  @check_is_own(folder, name)
  lock = home.lock(folder)

  saved = save.encode(app)
  file_changes.with_uncommitted_file_in(folder, name, SaveOptions { mode: 0o666 }, draft => {
    fill(draft, saved) catch reason { fail folder.error(name, reason) }

    // Look again, now that the folder is locked and the slow part is over.
    @check_is_own(folder, name)
    @own.push_unique(saved)
    draft.commit_unsynced()
  })

  // The save is in place, so the dig is in this folder, and earlier failures needn't pile up.
  if take lock is some(new_lock) { Home.move_to(new_lock) }
  @own.truncate(1)
  @own.push_unique(saved)
  folder.sync()
  @own = [saved]
}

fn fill(draft: PendingFile, contents: [u8]) {
  claim before OpenFile.write_at(_, at, written) { at == 0 and written == contents }
  claim if succeeds { OpenFile.write_at returned _ and OpenFile.sync returned _ }

  draft.file.write_at(0, contents)
  draft.file.sync()
}

// The dig may be a link to another file in its folder, even one that has been deleted.
fn real_name(folder: Path) -> Text {
  file_details.resolve_inside_text(
    folder, file_name, :follow,
  ) catch io.Error { reason: :missing, .. } {
    file_details.link_target("{folder}/{file_name}").utf8_lossy()
  }
}
