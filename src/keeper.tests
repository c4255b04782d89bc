import system { FakeDisk, FakeEnv }
import ./catalog { catalog_of }
import ./folder_lock { FolderLock, LockHolder }

const save_folder = "/home/pat/.local/share/laps"
const file = "/home/pat/.local/share/laps/houses"

with Env = FakeEnv { vars: Map.of_pairs([("HOME", "/home/pat")]) },
  Fs, Disk, FileInfo, FileControl = FakeDisk.new()

// Each game has its own lock, which it lets go of when it's dropped.
type Game { keeper: Keeper, lock: LockHolder }

fn start_game() -> Game {
  var lock = LockHolder()
  keeper = with FolderLock = edit lock { open() }
  Game { keeper, lock }
}

fn Game.save(edit self, houses: Catalog) {
  with FolderLock = edit @lock { @keeper.save(houses) }
}

// Starts a game, saves these houses in it, and returns its warning.
fn save_in_a_game(names: [Str]) -> Text {
  var game = start_game()
  game.save(catalog_of(names))
  game.keeper.warning()
}

fn next_game() -> (Catalog, Text) {
  game = start_game()
  (game.keeper.latest, game.keeper.warning())
}

test "the first game starts with the built-in houses, and the next finds what it saved" {
  expect next_game() == (Catalog.new(), "")
  expect save_in_a_game(["Hut"]) == "" and Fs.files.keys() == [file]
  expect next_game() == (catalog_of(["Hut"]), "")
}

test "a save that fails says so and leaves the last one, and the warning ends with a good save" {
  _ = save_in_a_game(["Hut"])
  var game = start_game()
  Fs.free_bytes = 0
  game.save(catalog_of(["Hut", "Barn"]))
  expect game.keeper.has_failed() and game.keeper.warning() == "Saving failed: the disk is full."
  expect next_game().0 == catalog_of(["Hut"])

  Fs.free_bytes = 1_000_000
  game.save(game.keeper.latest)
  expect not game.keeper.has_failed() and game.keeper.warning() == ""
  expect next_game().0 == catalog_of(["Hut", "Barn"])
}

test "a damaged save stays put until there's a new one, and then each is kept aside" {
  for number, damaged in ["half of a sa", ""] {
    Fs.write_file(file, damaged)
    expect next_game()
      == (Catalog.new(), "Couldn't read what was saved. It's damaged, and will be kept aside.")
    expect Fs.files[file] == damaged.bytes
    expect save_in_a_game(["Hut"])
      == "Couldn't read what was saved. It's kept as houses.damaged-{number + 1}."
    expect next_game() == (catalog_of(["Hut"]), "")
  }

  expect Fs.files["{file}.damaged-1"] == "half of a sa".bytes and Fs.files["{file}.damaged-2"] == []
}

test "a save that can't be read is left alone, for a later game" {
  _ = save_in_a_game(["Hut"])
  Disk.read_at_yielding.answer_next(:failed(each(FsError.denied, :other, :busy)))
  expect save_in_a_game(["Barn"]).starts_with("Couldn't read what was saved. Nothing is saved: ")
  expect next_game() == (catalog_of(["Hut"]), "")
}

test "a named pipe is an unreadable save, and is left alone" {
  io.make_folders(save_folder)
  file_details.make_pipe(file, 0o600)
  expect save_in_a_game(["Hut"])
    == "Couldn't read what was saved. Nothing is saved: it isn't an ordinary file."
  expect io.stat(file)?.kind == :pipe
}

test "a second game reads the save, but writes nothing, even after the first has ended" {
  _ = save_in_a_game(["Hut"])
  first = start_game()
  var second = start_game()
  expect second.keeper.latest == catalog_of(["Hut"])
  _ = take first
  second.save(catalog_of(["Barn"]))
  expect second.keeper.warning() == "Nothing is saved: another game is running."
  expect next_game() == (catalog_of(["Hut"]), "")
}

test "a second game doesn't move a damaged save, and both of its warnings fit on the screen" {
  Fs.write_file(file, "junk")
  _first = start_game()
  warning = save_in_a_game(["Hut"])
  expect warning == "Couldn't read what was saved. Nothing is saved: another game is running."
  expect warning.size < 79 and Fs.files.keys() == [file] and Fs.files[file] == "junk".bytes
}

test "with no home folder, it says that nothing is saved" {
  Env.vars.clear()
  expect save_in_a_game(["Hut"]) == "Nothing is saved: HOME isn't set." and Fs.files.is_empty()
}

test "wherever the power fails in a save, the old houses or the new ones are there" {
  _ = save_in_a_game(["Hut"])
  Disk.power_loss_after = each(0..10)
  is_saved = save_in_a_game(["Hut", "Barn"]) == ""
  Disk.restart(each(0..10))
  expect next_game() == (catalog_of(["Hut", "Barn"]), "")
    or (not is_saved and next_game() == (catalog_of(["Hut"]), ""))
}

test "whichever step of a save fails, the damaged bytes are kept, and trying again works" {
  Fs.write_file(file, "junk")
  var game = start_game()
  Fs.failing_changes = [each(0..12)]
  for _ in 0..2 {
    game.save(catalog_of(["Hut"]))
    expect Fs.files.values().any(saved => saved == "junk".bytes)
    if not game.keeper.has_failed() { break }
  }

  expect not game.keeper.has_failed() and next_game().0 == catalog_of(["Hut"])
}

test "a save that fails at any step isn't then mistaken for someone else's" {
  _ = save_in_a_game(["Hut"])
  var game = start_game()
  for name in ["Barn", "Byre"] {
    Fs.failing_changes = [each(0..8)]
    game.save(catalog_of([name]))
  }

  Fs.failing_changes = []
  game.save(catalog_of(["Mill"]))
  expect game.keeper.warning() == "" and next_game().0 == catalog_of(["Mill"])
}

test "a disk error in the look before a save writes nothing, and the next try looks again" {
  _ = save_in_a_game(["Hut"])
  var game = start_game()
  has_changed = each(true, false)
  if has_changed {
    Fs.write_file(file, save_format.encode(catalog_of(["Mill"])))
  }

  before = copy Fs.files
  Disk.read_at_yielding.answer_next(:failed(each(FsError.other, :busy)))
  game.save(catalog_of(["Barn"]))
  expect game.keeper.warning() == "Saving failed: the disk gave an error." and Fs.files == before

  game.save(game.keeper.latest)
  expect next_game().0 == catalog_of([if has_changed { "Mill" } else { "Barn" }])
}

test "a backup that takes a damaged save's place isn't moved aside" {
  Fs.write_file(file, "junk")
  var game = start_game()
  Fs.write_file(file, save_format.encode(catalog_of(["Barn"])))
  game.save(catalog_of(["Hut"]))
  expect game.keeper.warning() == "Nothing is saved: the save has changed."
  expect Fs.files.keys() == [file] and next_game().0 == catalog_of(["Barn"])
}

test "the warning about a damaged save ends if it's removed, but stays once it's kept aside" {
  Fs.write_file(file, "junk")
  var game = start_game()
  io.remove(file)
  game.save(catalog_of(["Hut"]))
  expect game.keeper.warning() == ""

  Fs.write_file(file, "junk")
  for name in ["Barn", "Byre"] {
    game.save(catalog_of([name]))
    expect game.keeper.warning() == "Couldn't read what was saved. It's kept as houses.damaged-1."
  }

  Fs.write_file(file, save_format.encode(catalog_of(["Mill"])))
  game.save(catalog_of(["Hut"]))
  expect game.keeper.warning()
    == "Couldn't read what was saved. Nothing is saved: the save has changed."
}

// What the player may leave in place of the save, between two of a game's saves.
type Meddling = same_save | earlier_save | backup | junk | nothing | pipe | folder

test "whatever takes the save's place, only a game's own is written over" (steps: [Meddling; 6]) {
  _ = save_in_a_game(["Older"])
  var earlier = copy Fs.files[file]
  _ = save_in_a_game(["Old"])
  var own = copy Fs.files[file]
  var game = start_game(), has_stopped = false, kept_aside = 0
  for i, step in steps {
    io.remove(file)
    match step {
      :same_save => io.save(file, own)
      :earlier_save => io.save(file, earlier)
      :backup => io.save(file, save_format.encode(catalog_of(["Barn", "Byre"])))
      :junk => io.save(file, "junk {i}")
      :nothing => {}
      :pipe => file_details.make_pipe(file, 0o600)
      :folder => io.make_folders(file)
    }

    before = (copy Fs.files, io.stat(file))
    houses = catalog_of(["House {i}"])
    game.save(houses)
    if step is :earlier_save | :backup | :pipe | :folder { has_stopped = true }
    expect game.keeper.warning().contains("Nothing is saved") == has_stopped
      and not game.keeper.has_failed()
    expect game.keeper.warning().size < 79
    if has_stopped {
      expect (Fs.files, io.stat(file)) == before
      continue
    }

    earlier = replace(edit own, Fs.files[file])
    expect save_format.decode(own) == houses
    if step is :junk {
      kept_aside += 1
      expect Fs.files["{file}.damaged-{kept_aside}"] == "junk {i}".bytes
      expect game.keeper.warning().ends_with("It's kept as houses.damaged-{kept_aside}.")
    }
  }
}

type Seat = Int where 0 <= it <= 2

// `play` starts a game at that seat, or has the one that's there save a house.
type Step = play(Seat) | quit(Seat) | replace_folder | delete_folder | make_folder | delete_save

// `own` and `has_stopped` are the test's account of the game.
type Player { game: Game, own: List<u8>?, has_stopped: Bool }

fn saved_bytes() -> List<u8>? { Fs.files.get(file).map(saved => copy saved) }

test "whatever becomes of the folder, one game saves in it and the others say that they don't" (
  steps: [Step; 30],
) {
  var seats = List.filled_by(3, _ => List<Player>())  // A seat has one game, or none.
  var owner: Seat? = none  // the open game that first came to the folder that's there now
  for i, step in steps {
    before = saved_bytes()
    match step {
      :play(seat) if seats[seat].is_empty() => {
        game = start_game()
        owner = owner else seat
        expect (game.keeper.warning() == "") == (owner == seat)
        seats[seat].push(Player { game, own: before, has_stopped: owner != seat })
      }
      :play(seat) => {
        edit player = seats[seat][0]
        has_folder = io.exists(save_folder)
        if has_folder and not player.has_stopped {
          owner = owner else seat
          player.has_stopped = owner != seat or (before is not none and before != player.own)
        }

        houses = catalog_of(["House {i}"])
        player.game.save(houses)
        if player.has_stopped {
          expect player.game.keeper.warning().starts_with("Nothing is saved")
            and saved_bytes() == before
          expect not player.game.keeper.has_failed()
        } else if has_folder {
          player.own = saved_bytes()
          expect player.game.keeper.warning() == "" and player.own == save_format.encode(houses)
        } else {
          expect player.game.keeper.warning() == "Saving failed: the folder is gone."
        }
      }
      :quit(seat) => {
        seats[seat].clear()
        if owner == seat { owner = none }
      }
      :replace_folder | :delete_folder => {
        io.remove_tree(save_folder)
        if step is :replace_folder and before is some(saved) { Fs.write_file(file, saved) }
        owner = none
      }
      :make_folder => io.make_folders(save_folder)
      :delete_save => io.remove(file)
    }
  }
}
