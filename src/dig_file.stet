// The file that a dig is kept in. A lock on its folder keeps out a second window. But while the
// game is open, another folder can take that one's name, and the file can be replaced. So each save
// opens the folder that has the name, and locks, checks and writes through that one handle.
// Only `real_name` goes by the path, and it says why.
import file_changes { PendingFile, SaveOptions }
import file_details
import io { Folder }
import system { OpenFile }
import ./app { App }
import ./home { Home }
import ./save

const file_name = "dig"

// What the file can hold, if nothing but this window has written to it.
pub type DigFile {
  // The dig that was opened, or the last save that succeeded.
  last_good: List<u8>? = none,
  // The saves since then that failed, but may have been put in place all the same.
  doubtful: List<List<u8>> = [],
}
  claim if @last_good is some(contents) { save.decode(contents) is not none }
  claim every contents in @doubtful { save.decode(contents) is not none }

pub fn DigFile.new() -> DigFile {
  claim result.last_good is none and result.doubtful.is_empty()

  DigFile {}
}

// Returns none if the file is damaged.
pub fn DigFile.open(edit self, folder: Path) -> App? {
  claim never uses files except [files.read]

  // What's opened is just what the file holds.
  claim if succeeds {
    every io.read(_, _) returned saved {
      save.decode(saved) == result
        and self == if result is none { old self } else { DigFile { last_good: saved } }
    }
  }

  claim if fails { self == old self }

  saved = io.read("{folder}/{file_name}")
  app = try save.decode(saved)
  self = DigFile { last_good: saved }
  app
}

spec fn DigFile.owns(self, contents: [u8]) -> Bool {
  (@last_good is some(good) and good == contents) or any saved in @doubtful { saved == contents }
}

// Fails with :changed if something else has put a file there.
fn DigFile.check_is_own(self, folder: Folder, name: Str) {
  claim if succeeds {
    (Folder.read returned _ or Folder.read failed io.Error { reason: :missing, .. })
      and every Folder.read(_, _, _) returned held { @owns(held) and save.decode(held) is not none }
  }

  held = folder.read(name) catch io.Error { reason: :missing, .. } { return }
  if @last_good != held and not @doubtful.has(held) { fail folder.error(name, :changed) }
}

pub fn DigFile.write(edit self, path: Path, app: App) {
  claim never uses files except [
    files.read,
    Folder.open_to_edit,
    Folder.lock,
    file_changes.with_uncommitted_file_in,
    fill,
    PendingFile.commit_unsynced,
    Folder.sync,
  ]

  // It writes only in a folder that it has locked.
  claim before file_changes.with_uncommitted_file_in(written, _, _, _) {
    any home.lock(locked) returned _ { identical(locked, written) }
  }

  // It replaces only a dig that this window has opened or saved, and looks at that under the lock.
  claim before PendingFile.commit_unsynced(_) {
    home.lock returned _ and after home.lock(_) returned _ {
      any DigFile.check_is_own(checker, _, _) returned _ { checker == old self }
    }
  }

  // It comes to own nothing but this game, and a failure never costs it the last good save.
  claim every contents in @doubtful { (old self).owns(contents) or save.decode(contents) == app }
  claim if fails { @last_good == old @last_good }
  claim if succeeds {
    @last_good is some(contents) and save.decode(contents) == app and @doubtful.is_empty()
  }

  claim if succeeds {
    PendingFile.commit_unsynced returned _
      and any fill(_, saved) returned _ { save.decode(saved) == app }
  }

  folder = Folder.open_to_edit(path)
  name = real_name(path)

  // This comes before the lock, which would keep a window out of a dig that isn't this one's.
  @check_is_own(folder, name)
  lock = home.lock(folder)

  saved = save.encode(app)
  @put_in_place(folder, name, saved)
  if take lock is some(new_lock) { Home.move_to(new_lock) }

  // It's good only once it would outlast a power cut.
  folder.sync()
  self = DigFile { last_good: saved }
}

// Replaces the file. That can fail and still have happened, so the save is doubtful from then on.
fn DigFile.put_in_place(edit self, folder: Folder, name: Str, saved: List<u8>) {
  proved require save.decode(saved) is not none

  file_changes.with_uncommitted_file_in(folder, name, SaveOptions { mode: 0o666 }, draft => {
    fill(draft, saved) catch reason { fail folder.error(name, reason) }

    // Look again, now that the folder is locked and the slow part is over.
    @check_is_own(folder, name)
    @doubtful.push_unique(saved)
    draft.commit_unsynced()
  })

  // Whichever of the earlier ones was there has been replaced.
  @doubtful = [saved]
}

fn fill(draft: PendingFile, contents: [u8]) {
  claim before OpenFile.write_at(_, at, written) { at == 0 and written == contents }
  claim if succeeds { OpenFile.write_at returned _ and OpenFile.sync returned _ }

  draft.file.write_at(0, contents)
  draft.file.sync()
}

// The dig may be a link to another file in its folder, even one that has been deleted. A Folder
// follows no links, and the library resolves a chain of them only from a path. This chooses just a
// name, so whatever has that name in the locked folder is still checked before it's replaced.
fn real_name(folder: Path) -> Text {
  file_details.resolve_inside_text(
    folder, file_name, :follow,
  ) catch io.Error { reason: :missing, .. } {
    file_details.link_target("{folder}/{file_name}").utf8_lossy()
  }
}
