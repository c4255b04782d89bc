// Keeps the catalog on the disk, and says what's wrong when it can't.
import file_details
import io
import settings
import system { FsError }
import ./catalog { Catalog }
import ./folder_lock
import ./save_format

const other_game = "another game is running"

// Only the game that holds the folder's lock, and has read what's there, is given the folder.
type Access = folder(Path) | refused(why: Text)

// What's in the save's place on the disk.
type Found =
  | missing
  | own(saved: List<u8>)                    // what this game last read, wrote or tried to write
  | good(saved: List<u8>, houses: Catalog)  // any other save that reads back
  | damaged
  | unreadable(reason: FsError)

// A game looks at the save as it starts, and again each time that it has something to save.
type Occasion = starting | saving

// What a game that has something to save does with what it found.
type Fate = write_over | move_aside | leave_alone

pub type Keeper {
  pub readonly latest: Catalog = Catalog.new(),  // what was loaded, or last given to `save`
  access: Access,
  is_save_bad: Bool = false,   // what's on the disk was last seen to be damaged or unreadable
  kept_aside_as: Int? = none,  // the number that the latest damaged save was given
  failure: FsError? = none,    // why `latest` isn't on the disk
  known: List<u8>? = none,     // the good save that this game last read or wrote
  tried: List<u8>? = none,     // a later one whose write failed, but may have reached the disk
}

// Loads what was saved. The caller has to keep the same FolderLock for as long as it uses the
// Keeper.
pub fn open() -> Keeper {
  claim if result.may_save() { folder_lock.hold returned _ and read_save returned _ }

  // The only save that it starts with as its own is one that it has read.
  claim result.tried is none
  claim if result.known is some(own) {
    any read_save returned saved { saved == own }
  }

  folder = (settings.path("HOME/.local/share/laps") catch _ { none })
    else return Keeper { access: :refused("HOME isn't set") }

  // The lock comes first, so that no other game can save between this one's read and its saves.
  lock_folder(folder) catch e {
    why = if e.reason is :busy { other_game } else { explain(e.reason) }
    return Keeper { ..load(folder), access: :refused(why) }
  }

  load(folder)
}

fn lock_folder(folder: Path) {
  io.make_folders(folder)
  folder_lock.hold(folder)
}

fn load(folder: Path) -> Keeper {
  var keeper = Keeper { access: :folder(folder) }
  _ = keeper.react_to(keeper.look_in(folder), :starting)
  keeper
}

fn Keeper.look_in(self, folder: Path) -> Found {
  contents = read_save(folder) catch e { return :unreadable(e.reason) }
  saved = contents else return :missing
  if saved == @known or saved == @tried { return :own(saved) }
  houses = save_format.decode(saved) else return :damaged
  :good(saved, houses)
}

// What each kind of save leads to.
fn Keeper.react_to(edit self, take found: Found, occasion: Occasion) -> Fate {
  // A passing error doesn't show that the file has changed, so it fails this try alone.
  if occasion is :saving and found is :unreadable(reason) and is_passing(reason) {
    @failure = reason
    return :leave_alone
  }

  @is_save_bad = found is :damaged | :unreadable(_)
  match (take found, occasion) {
    (:missing, _) => :write_over
    (:own(saved), _) => {
      @known = saved
      :write_over
    }
    (:good(saved, houses), :starting) => {
      (@known, @latest) = (saved, houses)
      :write_over
    }
    (:good(_, _), :saving) => {
      @access = :refused("the save has changed")
      :leave_alone
    }
    (:damaged, _) => {
      @kept_aside_as = none
      :move_aside
    }
    // It may be perfectly good, so it's left for a later game to read.
    (:unreadable(reason), _) => {
      @access = :refused(explain(reason))
      :leave_alone
    }
  }
}

fn is_passing(reason: FsError) -> Bool {
  reason is :other | :busy | :too_many | :changed | :canceled
}

// Returns none if there's no save.
fn read_save(folder: Path) -> List<u8>? {
  file = file_details.open_regular_file("{folder}/houses") catch e {
    if e.reason is :missing { return none }
    fail e
  }

  file.read_all()
}

pub fn Keeper.may_save(self) -> Bool { @access is :folder(_) }

pub fn Keeper.has_failed(self) -> Bool { @failure is not none }

// A failure is kept for `warning`, and leaves the last good save whole.
pub fn Keeper.save(edit self, houses: Catalog) {
  // A game that's refused the folder never changes it, then or later.
  claim if @access is :refused(_) { io.save never called and move_aside never called }
  claim if old @access is :refused(_) { @access is :refused(_) }

  // It reads the save, and changes anything, only with the lock on the folder that's there now.
  claim before read_save(_) { folder_lock.hold returned _ }
  claim before io.save(_, _, _) { folder_lock.hold returned _ }

  // It writes only where it has just found nothing, or its own save, or has moved a file aside.
  claim before io.save(_, _, _) {
    move_aside returned _
      or (last read_save returned saved
        and (saved is none or saved == old @known or saved == old @tried))
  }

  // Only a damaged file is moved aside.
  claim before move_aside(_) {
    last read_save returned some(saved) and save_format.decode(saved) is none
  }

  // It never takes another's save for its own.
  claim every own in [@known, @tried] {
    own is none or own == old @known or own == old @tried or io.save(_, own else []) called
  }

  // It reports no failure only if it has written these houses.
  claim if @access is :folder(_) and @failure is none { io.save returned _ }

  // What it writes reads back as these houses, since `encode` claims that.
  claim before io.save(_, contents, _) { contents == save_format.encode(houses) }

  @latest = houses
  :folder(folder) = copy @access else return
  @failure = none
  {
    folder_lock.hold(folder) catch io.Error { reason: :busy, .. } {
      @access = :refused(other_game)
      return
    }

    match @react_to(@look_in(folder), :saving) {
      :leave_alone => return
      :move_aside => (@kept_aside_as, @is_save_bad) = (move_aside(folder), false)
      :write_over => {}
    }

    contents = save_format.encode(houses)
    @tried = contents
    io.save("{folder}/houses", contents)
    @known = @tried.take()
  } catch e {
    @failure = e.reason
  }
}

// Takes the first free number, so that it never replaces an earlier damaged file, and returns it.
// Returns none if the player has just moved the file.
fn move_aside(folder: Path) -> Int? {
  var number = 1
  loop {
    io.rename_new("{folder}/houses", "{folder}/houses.damaged-{number}") catch e {
      if e.reason is :missing { return none }
      if e.reason is not :exists { fail e }
      number += 1
      continue
    }

    return number
  }
}

// Returns one line for the screen, which is empty if all is well.
pub fn Keeper.warning(self) -> Text {
  // A game that isn't saving always says so.
  claim if not @may_save() or @has_failed() { not result.is_empty() }

  was_unread = @is_save_bad or @kept_aside_as is not none
  unread = if was_unread { "Couldn't read what was saved. " } else { "" }
  if @access is :refused(why) { return "{unread}Nothing is saved: {why}." }
  if @failure is some(reason) { return "{unread}Saving failed: {explain(reason)}." }
  if @kept_aside_as is some(number) { return "{unread}It's kept as houses.damaged-{number}." }
  if @is_save_bad { "{unread}It's damaged, and will be kept aside." } else { "" }
}

table explain(reason: FsError) -> Text {
  :full                 => "the disk is full"
  :denied or :read_only => "permission is denied"
  :missing              => "the folder is gone"
  :not_folder           => "a file is in the way"
  :is_folder            => "a folder is in the way"
  :not_file             => "it isn't an ordinary file"
  else                  => "the disk gave an error"
}
