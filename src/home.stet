// The folder that this window has open, and the lock that keeps other windows out of it. A lock
// stays with its folder, and not with the name.
import io { Folder }

// While the lock is held, no other folder can get this one's identity, even if it's deleted.
pub type FolderLock { identity: io.Stat, lock: io.Lock }

// The lock that this window holds. It's behind a port because the view's state is copied for each
// key, and a lock can't be.
pub shared port Home = FolderLock { is_at, move_to }

fn identity_of(folder: Folder) -> io.Stat { folder.stat() else fail folder.error("", :missing) }

fn FolderLock.new(folder: Folder) -> FolderLock {
  FolderLock { identity: identity_of(folder), lock: folder.lock(0s) }
}

pub fn FolderLock.is_at(self, identity: io.Stat) -> Bool { @identity.is_same_file(identity) }

// This lets go of the folder before it.
pub fn FolderLock.move_to(edit self, take lock: FolderLock) { self = lock }

// Makes the folder if it's missing, and locks it. The result is what provides Home.
pub fn open(path: Path) -> FolderLock {
  claim if succeeds { Folder.lock returned _ }

  io.make_folders(path)
  FolderLock.new(Folder.open_to_edit(path))
}

// Returns none if this window has the folder already, and fails with :busy if another has.
pub fn lock(folder: Folder) -> FolderLock? {
  claim if succeeds { Home.is_at returned true or Folder.lock returned _ }

  if Home.is_at(identity_of(folder)) { none } else { FolderLock.new(folder) }
}
