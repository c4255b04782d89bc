// Keeps the catalog on the disk, and says what's wrong when it can't.
import file_details
import io
import settings
import system { FsError }
import ./catalog { Catalog }
import ./save_format

// A game that has just been stopped may take a moment to let go of the folder.
const lock_wait = 200ms

// Only the game that holds the folder's lock, and has read what's there, is given the folder.
type Access = folder(Path) | refused(why: Text)

// What was found at the start. A damaged file is moved aside before anything takes its place.
type Found = good | unreadable | damaged | moved_aside(number: Int)

pub type Keeper {
  pub readonly latest: Catalog = Catalog.new(),  // what was loaded, or last given to `save`
  access: Access,
  found: Found = :good,
  failure: FsError? = none,  // why `latest` isn't on the disk
}

// Loads what was saved. The caller has to hold the lock for as long as it uses the Keeper.
pub fn open() -> (Keeper, io.Lock?) {
  claim if result.0.access is :folder(_) {
    result.1 is not none and result.0.found is not :unreadable
  }

  folder = (settings.path("HOME/.local/share/laps") catch _ { none })
    else return (Keeper { access: :refused("HOME isn't set") }, none)

  // The lock comes first, so that no other game can save between this one's read and its saves.
  lock = lock_folder(folder) catch e {
    why = if e.reason is :busy { "another game is running" } else { explain(e.reason) }
    return (Keeper { ..load(folder), access: :refused(why) }, none)
  }

  (load(folder), lock)
}

fn lock_folder(folder: Path) -> io.Lock {
  io.make_folders(folder)
  io.lock("{folder}/", lock_wait)
}

fn load(folder: Path) -> Keeper {
  saved = file_details.open_regular_file("{folder}/houses").read_all() catch e {
    if e.reason is :missing { return Keeper { access: :folder(folder) } }

    // It may be perfectly good, so it's left for a later game to read.
    return Keeper { access: :refused(explain(e.reason)), found: :unreadable }
  }

  latest = save_format.decode(saved) else return Keeper { access: :folder(folder), found: :damaged }
  Keeper { latest, access: :folder(folder) }
}

pub fn Keeper.has_failed(self) -> Bool { @failure is not none }

// A failure is kept for `warning`, and leaves the last good save whole.
pub fn Keeper.save(edit self, houses: Catalog) {
  // A game that was refused the folder never touches it.
  claim if old @access is :refused(_) { io.save never called and move_aside never called }
  claim (@access is :refused(_)) == (old @access is :refused(_))

  // A damaged file is out of the way before anything is written.
  claim before io.save(_, _, _) { old @found is not :damaged or move_aside returned _ }

  // It reports no failure only if it has written these houses.
  claim if @access is :folder(_) and @failure is none { io.save returned _ }
  claim before io.save(_, contents, _) { save_format.decode(contents) == houses }

  @latest = houses
  :folder(folder) = @access else return
  @failure = none
  {
    if @found is :damaged { @found = move_aside(folder) }
    io.save("{folder}/houses", save_format.encode(houses))
  } catch e {
    @failure = e.reason
  }
}

// Takes the first free number, so that it never replaces an earlier damaged file.
fn move_aside(folder: Path) -> Found {
  var number = 1
  loop {
    io.rename_new("{folder}/houses", "{folder}/houses.damaged-{number}") catch e {
      // The player has moved it, or an earlier try did before it failed.
      if e.reason is :missing { return :good }
      if e.reason is not :exists { fail e }
      number += 1
      continue
    }

    return :moved_aside(number)
  }
}

// Returns one line for the screen, which is empty if all is well.
pub fn Keeper.warning(self) -> Text {
  unread = if @found is :good { "" } else { "Couldn't read what was saved. " }
  if @access is :refused(why) { return "{unread}Nothing is saved: {why}." }
  if @failure is some(reason) { return "{unread}Saving failed: {explain(reason)}." }
  match @found {
    :good | :unreadable => unread
    :damaged => "{unread}It's damaged, and will be kept aside."
    :moved_aside(number) => "{unread}It's kept as houses.damaged-{number}."
  }
}

table explain(reason: FsError) -> Text {
  :full                 => "the disk is full"
  :denied or :read_only => "permission is denied"
  :missing              => "the folder is gone"
  :not_folder           => "a file is in the way"
  :is_folder            => "a folder is in the way"
  :not_file             => "it isn't an ordinary file"
  else                  => "the disk gave an error"
}
