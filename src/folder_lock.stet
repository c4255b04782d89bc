// The lock that lets one game at a time save in a folder. It goes with the folder and not with its
// path, so it keeps no other game out once that folder has been moved or deleted.
import file_details
import io
import unix { Metadata }

// A game that has just been stopped may take a moment to let go of the folder.
const lock_wait = 200ms

// The view's state is copied at each event, and a lock can't be, so it's kept behind this port.
pub port FolderLock {
  keep(take lock: io.Lock, folder: Metadata)
  is_on(folder: Metadata) readonly -> Bool
}

// It holds one lock, until it's given another or is dropped.
pub shared type LockHolder { held: (io.Lock, Metadata)? }

pub fn LockHolder.new() -> LockHolder { LockHolder { held: none } }

pub LockHolder is FolderLock {
  fn keep(edit self, take lock: io.Lock, folder: Metadata) { @held = (lock, folder) }

  fn is_on(self, folder: Metadata) -> Bool {
    @held is some((_, locked)) and locked.is_same_file(folder)
  }
}

// Locks the folder that's at this path now, unless this game already has. Fails with :busy if
// another game has.
pub fn hold(folder: Path) {
  claim if succeeds { FolderLock.is_on returned true or FolderLock.keep called }

  if file_details.metadata(folder, true) is some(present) and FolderLock.is_on(present) { return }
  lock = io.lock("{folder}/", lock_wait)
  locked = file_details.metadata_of(lock.file)
  FolderLock.keep(lock, locked)
}
