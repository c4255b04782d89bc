// Keeps the catalog on the disk, and says what's wrong when it can't.
import file_details
import io
import settings
import system { FsError }
import ./catalog { Catalog }
import ./folder_lock
import ./save_format

const other_game = "another game is running"

// Only the game that holds the folder's lock, and has read what's there, is given the folder.
type Access = folder(Path) | refused(why: Text)

// What was found in the folder. A damaged file is moved aside before anything takes its place.
type Found = good | unreadable | damaged | moved_aside(number: Int)

pub type Keeper {
  pub readonly latest: Catalog = Catalog.new(),  // what was loaded, or last given to `save`
  access: Access,
  found: Found = :good,
  failure: FsError? = none,  // why `latest` isn't on the disk
  known: List<u8>? = none,   // the good save that this game last read or wrote
  tried: List<u8>? = none,   // a later one whose write failed, but may have reached the disk
}

// Loads what was saved. The caller has to keep the same FolderLock for as long as it uses the
// Keeper.
pub fn open() -> Keeper {
  claim if result.may_save() {
    folder_lock.hold returned _ and result.found is not :unreadable
  }

  // The only save that it starts with as its own is one that it has read.
  claim result.tried is none
  claim if result.known is some(own) {
    any read_save returned saved { saved == own }
  }

  folder = (settings.path("HOME/.local/share/laps") catch _ { none })
    else return Keeper { access: :refused("HOME isn't set") }

  // The lock comes first, so that no other game can save between this one's read and its saves.
  lock_folder(folder) catch e {
    why = if e.reason is :busy { other_game } else { explain(e.reason) }
    return Keeper { ..load(folder), access: :refused(why) }
  }

  load(folder)
}

fn lock_folder(folder: Path) {
  io.make_folders(folder)
  folder_lock.hold(folder)
}

fn load(folder: Path) -> Keeper {
  known = read_save(folder) catch e {
    // It may be perfectly good, so it's left for a later game to read.
    return Keeper { access: :refused(explain(e.reason)), found: :unreadable }
  }

  saved = known else return Keeper { access: :folder(folder) }
  latest = save_format.decode(saved) else return Keeper { access: :folder(folder), found: :damaged }
  Keeper { latest, access: :folder(folder), known }
}

// Returns none if there's no save.
fn read_save(folder: Path) -> List<u8>? {
  file = file_details.open_regular_file("{folder}/houses") catch e {
    if e.reason is :missing { return none }
    fail e
  }

  file.read_all()
}

pub fn Keeper.may_save(self) -> Bool { @access is :folder(_) }

pub fn Keeper.has_failed(self) -> Bool { @failure is not none }

// A failure is kept for `warning`, and leaves the last good save whole.
pub fn Keeper.save(edit self, houses: Catalog) {
  // A game that's refused the folder never changes it, then or later.
  claim if @access is :refused(_) { io.save never called and move_aside never called }
  claim if old @access is :refused(_) { @access is :refused(_) }

  // It reads the save, and changes anything, only with the lock on the folder that's there now.
  claim before read_save(_) { folder_lock.hold returned _ }
  claim before io.save(_, _, _) { folder_lock.hold returned _ }

  // It writes only where it has just found nothing, or its own save, or has moved a file aside.
  claim before io.save(_, _, _) {
    move_aside returned _
      or (last read_save returned saved
        and (saved is none or saved == old @known or saved == old @tried))
  }

  // Only a damaged file is moved aside.
  claim before move_aside(_) {
    last read_save returned some(saved) and save_format.decode(saved) is none
  }

  // It never takes another's save for its own.
  claim every own in [@known, @tried] {
    own is none or own == old @known or own == old @tried or io.save(_, own else []) called
  }

  // It reports no failure only if it has written these houses.
  claim if @access is :folder(_) and @failure is none { io.save returned _ }
  claim before io.save(_, contents, _) {
    if save_format.decode(contents) returns read_back { read_back == houses }
  }

  @latest = houses
  :folder(folder) = copy @access else return
  @failure = none
  {
    @check_folder(folder)
    if not @may_save() { return }
    if @found is :damaged { @found = move_aside(folder) }
    contents = save_format.encode(houses)
    @tried = contents
    io.save("{folder}/houses", contents)
    @known = @tried.take()
  } catch e {
    @failure = e.reason
  }
}

// Gives up the folder if another game has taken it over, or if what's saved there has to stay.
fn Keeper.check_folder(edit self, folder: Path) {
  folder_lock.hold(folder) catch io.Error { reason: :busy, .. } {
    @access = :refused(other_game)
    return
  }

  saved = read_save(folder) catch e {
    // These don't show that the file has changed, so they fail this try alone.
    if e.reason is :other | :busy | :too_many | :changed | :canceled { fail e }
    (@access, @found) = (:refused(explain(e.reason)), :unreadable)
    return
  }

  if @found is :damaged { @found = :good }  // The player may have mended or removed it.
  contents = saved else return
  if saved == @known or saved == @tried {
    @known = saved
  } else if save_format.decode(contents) is none {
    @found = :damaged
  } else {
    @access = :refused("the save has changed")
  }
}

// Takes the first free number, so that it never replaces an earlier damaged file.
fn move_aside(folder: Path) -> Found {
  var number = 1
  loop {
    io.rename_new("{folder}/houses", "{folder}/houses.damaged-{number}") catch e {
      // The player has just moved it.
      if e.reason is :missing { return :good }
      if e.reason is not :exists { fail e }
      number += 1
      continue
    }

    return :moved_aside(number)
  }
}

// Returns one line for the screen, which is empty if all is well.
pub fn Keeper.warning(self) -> Text {
  // A game that isn't saving always says so.
  claim if not @may_save() or @has_failed() { not result.is_empty() }

  unread = if @found is :good { "" } else { "Couldn't read what was saved. " }
  if @access is :refused(why) { return "{unread}Nothing is saved: {why}." }
  if @failure is some(reason) { return "{unread}Saving failed: {explain(reason)}." }
  match @found {
    :good | :unreadable => unread
    :damaged => "{unread}It's damaged, and will be kept aside."
    :moved_aside(number) => "{unread}It's kept as houses.damaged-{number}."
  }
}

table explain(reason: FsError) -> Text {
  :full                 => "the disk is full"
  :denied or :read_only => "permission is denied"
  :missing              => "the folder is gone"
  :not_folder           => "a file is in the way"
  :is_folder            => "a folder is in the way"
  :not_file             => "it isn't an ordinary file"
  else                  => "the disk gave an error"
}
