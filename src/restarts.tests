// These tests run whole games on a simulated machine, which keeps its disk between them.
import io
import extra/tui
import server/scenarios { HostProcess, becomes_true, start_command, wait }
import ./main

with scenarios

const save_folder: Path = "/home/pat/.local/share/laps"
const spare_folder: Path = "/home/pat/laps.bak"
const save_file = "/home/pat/.local/share/laps/houses"

fn on_a_machine(scene: fn()) {
  scenarios.run(main.main, autostart: false, settings: ["HOME=/home/pat"], scene)
}

// Playing a game.

fn shown_by(output: Str) -> Text {
  var pane = tui.Pane.new(80, 24, 0)
  _ = pane.push(output.bytes)
  pane.frame(0).text()
}

fn screen(game: HostProcess) -> Text { shown_by(game.terminal_output()) }

// Returns all that a game that has ended wrote after it put the terminal back.
fn parting_words(game: HostProcess) -> Text {
  (_, rest) = game.terminal_output().cut_text("\x1b[?1049l")
  shown_by(rest else panic("it didn't put the terminal back")).trim()
}

// Types the keys, and waits for the screen to show the text.
fn press(game: HostProcess, keys: Str, expected: Str) {
  game.type_text(keys)
  _ = becomes_true(2s, () => screen(game).contains(expected))
  expect screen(game).contains(expected)
}

fn start_game() -> HostProcess {
  game = start_command("", has_terminal: true)
  press(game, "", "► Garden shed")
  game
}

fn kill(game: HostProcess) {
  game.signal(:kill)
  _ = game.wait_for_exit(1s)
}

fn quit(game: HostProcess) {
  game.type_text("q")
  expect game.wait_for_exit(2s) == 0
}

// Draws a row of four walls, and saves it.
fn add_house(game: HostProcess, name: Str) { press(game, "n lll\r{name}\r", "► {name}") }

// Runs along the first wall of the chosen house at full speed, until the mix runs out.
fn print_to_the_end(game: HostProcess, time: Duration) {
  game.type_text("\rccl")
  wait(time)
  press(game, "", "The mix ran out")
}

// Draws a ring of 10 cells by 7, and starts it at speed 2.
fn start_square(game: HostProcess) {
  press(game, "nllj llllllllljjjjjjhhhhhhhhhkkkkkk\rSquare\r\rz", "0 of 180 L")
}

fn lap_flawlessly(game: HostProcess) {
  // Each turn is pressed halfway along the wall before it.
  game.type_text("l")
  wait(4 * 350ms)
  for _ in 0..6 {
    for key in ["j", "h", "k", "l"] {
      game.type_text(key)
      wait(if key == "j" or key == "k" { 8 * 350ms } else { 7 * 350ms })
      if screen(game).contains("Flawless") { break }
    }
  }

  expect screen(game).contains("The walls are up. Flawless.")
}

// Returns the player's own houses, as the next game lists them.
fn next_games_houses() -> List<Text> {
  game = start_game()
  rows = screen(game).lines()[18..20].filter(row => row.contains("draft"))
  expect screen(game).lines()[0] == ""  // There's no warning.
  quit(game)
  rows.map(row => row[5..21].trim())
}

// Meddling with the disk.

fn saved_bytes() -> List<u8> {
  scenarios.read_file_bytes(save_file) else panic("nothing was saved")
}

// Returns a save that holds Barn and Byre, and leaves the folder empty.
fn make_backup() -> List<u8> {
  game = start_game()
  for name in ["Barn", "Byre"] { add_house(game, name) }
  quit(game)
  backup = saved_bytes()
  scenarios.remove_file(save_file)
  backup
}

fn set_free_bytes(count: Int) {
  scenarios.main_host().edit_disk(disk => disk.free_bytes = count)
}

fn on_the_disk<R>(action: fn() -> R fails io.Error) -> R {
  scenarios.main_host().run_function(() => action() catch e { panic("{e}") })
}

fn has_folder() -> Bool { on_the_disk(() => io.exists(save_folder)) }

fn delete_folder() { on_the_disk(() => io.remove_tree(save_folder)) }

fn move_folder(from: Path, to: Path) { on_the_disk(() => io.rename(from, to)) }

// Moves the folder away, and puts a copy in its place.
fn replace_folder() {
  saved = saved_bytes()
  move_folder(save_folder, spare_folder)
  scenarios.write_file(save_file, saved)
}

// What the next game finds.

test "an approval is saved by the time that its report shows" {
  set_time_limit(120s)
  on_a_machine(() => {
    game = start_game()
    start_square(game)
    lap_flawlessly(game)
    if each(true, false) { kill(game) } else { scenarios.power_loss() }
    expect screen(start_game()).contains("Square           ★★★ 100% approved")
  })
}

test "a draft that scored 100 on ordered mix is still a draft after a restart" {
  set_time_limit(120s)
  on_a_machine(() => {
    game = start_game()
    start_square(game)

    // Standing still wastes 30 litres, and the square has 27 to spare.
    game.type_text("mk")
    wait(30 * 350ms)
    lap_flawlessly(game)
    kill(game)
    expect screen(start_game()).contains("Square           ★★★ 100% draft")
  })
}

test "each score is still with its own house after a deletion and a restart" {
  on_a_machine(() => {
    game = start_game()
    for name in ["A", "B", "C"] { add_house(game, name) }
    game.type_text("k")
    print_to_the_end(game, 5s)
    press(game, "\x1b", "► B")
    press(game, "kd", `Delete "A"`)
    press(game, "y", "► B")
    kill(game)

    rows = screen(start_game()).lines()
    expect rows[18].starts_with("     B                ☆☆☆ 12%  draft")
    expect rows[19].starts_with("     C                         draft") and rows[20] == ""
  })
}

// A save that fails.

test "if saving fails, the screen says so, play goes on, and it's tried again" {
  on_a_machine(() => {
    game = start_game()
    set_free_bytes(0)
    add_house(game, "Hut")
    expect screen(game).contains("Saving failed: the disk is full.")
    print_to_the_end(game, 5s)

    set_free_bytes(1_000_000)
    if each(true, false) {
      quit(game)
    } else {
      wait(1.1s)
      expect not screen(game).contains("Saving failed")
      kill(game)
    }

    expect screen(start_game()).contains("Hut              ☆☆☆ 12%  draft")
  })
}

test "whatever fails as a house is saved, the earlier ones are there next time" {
  on_a_machine(() => {
    game = start_game()
    add_house(game, "Hut")
    press(game, "n lll\rBarn", "Name: Barn")
    simulate(() => {
      game.type_text("\r")
      wait(500ms)
    })

    seemed_saved = screen(game).contains("► Barn") and not screen(game).contains("Saving failed")
    kill(game)
    menu = screen(start_game())
    expect menu.contains("Hut") and not menu.contains("Couldn't")
    expect menu.contains("Barn") or not seemed_saved
  })
}

test "saving fails while the folder is away, and goes on by itself once it's back" {
  on_a_machine(() => {
    game = start_game()
    add_house(game, "Old")
    move_folder(save_folder, spare_folder)
    add_house(game, "A")
    expect screen(game).lines()[0] == " Saving failed: the folder is gone."
    move_folder(spare_folder, save_folder)
    expect becomes_true(2s, () => screen(game).lines()[0] == "")
    kill(game)
    expect next_games_houses() == ["Old", "A"]
  })
}

test "a game whose folder is deleted says so as it quits, and doesn't make another" {
  on_a_machine(() => {
    game = start_game()
    add_house(game, "Old")
    delete_folder()
    add_house(game, "A")
    quit(game)
    expect parting_words(game) == "laps: Saving failed: the folder is gone."
    expect not has_folder()
  })
}

// A save that's damaged, unreadable or changed.

test "a save that's cut in half is reported and kept, and new scores are saved" {
  on_a_machine(() => {
    first = start_game()
    add_house(first, "Hut")
    quit(first)
    saved = saved_bytes()
    half = saved[..saved.size / 2]
    scenarios.write_file(save_file, half)

    game = start_game()
    expect screen(game).contains("Couldn't read what was saved")
    expect screen(game).contains("Farmhouse") and not screen(game).contains("Hut")
    print_to_the_end(game, 30s)
    quit(game)
    expect scenarios.read_file_bytes("{save_file}.damaged-1") == half

    menu = screen(start_game())
    expect menu.contains("Garden shed      ☆☆☆ 5%") and not menu.contains("Couldn't")
  })
}

test "a save that's damaged during a game is kept aside, and saving goes on" {
  on_a_machine(() => {
    game = start_game()
    add_house(game, "Old")
    scenarios.write_file(save_file, "junk")
    add_house(game, "A")
    expect screen(game).contains("It's kept as houses.damaged-1.")
    quit(game)
    expect scenarios.read_file("{save_file}.damaged-1") == "junk"
    expect next_games_houses() == ["Old", "A"]
  })
}

test "what's in the way of the save or its folder is named, and left alone" {
  on_a_machine(() => {
    (path, obstacle) = each(("{save_file}/note", "folder"), ("{save_folder}", "file"))
    scenarios.write_file(path, "mine")
    game = start_game()
    expect screen(game).lines()[0]
      == " Couldn't read what was saved. Nothing is saved: a {obstacle} is in the way."
    add_house(game, "A")
    quit(game)
    expect scenarios.read_file(path) == "mine"
    expect scenarios.main_host().edit_disk(disk => disk.files.keys()) == [path]
  })
}

test "a backup that's put back during a game stays, and every screen says why" {
  on_a_machine(() => {
    warning = "Nothing is saved: the save has changed."
    backup = make_backup()
    game = start_game()
    add_house(game, "Old")
    scenarios.write_file(save_file, backup)
    for (keys, title) in [
      ("n lll\rA\r", "► A"),
      ("n", "Drawing board"),
      ("\x1b", "► A"),
      ("\r", "Tick"),
    ] {
      press(game, keys, title)
      expect screen(game).contains(warning)
    }

    print_to_the_end(game, 5s)
    expect screen(game).contains(warning)
    quit(game)
    expect saved_bytes() == backup and next_games_houses() == ["Barn", "Byre"]
  })
}

test "a game that finds a changed save just as it quits still says so" {
  on_a_machine(() => {
    backup = make_backup()
    game = start_game()
    is_last_retry = each(true, false)
    if is_last_retry {
      set_free_bytes(0)
      add_house(game, "A")
      set_free_bytes(1_000_000)
    }

    scenarios.write_file(save_file, backup)
    game.type_text(if is_last_retry { "q" } else { "n lll\rA\rq" })
    expect game.wait_for_exit(2s) == 0 and saved_bytes() == backup
    expect (game.terminal_output() + game.stderr()).contains(
      "laps: Nothing is saved: the save has changed."
    )
  })
}

test "a save that's removed, or replaced by an exact copy, brings no warning" {
  on_a_machine(() => {
    game = start_game()
    add_house(game, "Old")
    saved = saved_bytes()
    scenarios.remove_file(save_file)
    if each(true, false) { scenarios.write_file(save_file, saved) }
    add_house(game, "A")
    expect screen(game).lines()[0] == ""
    quit(game)
    expect next_games_houses() == ["Old", "A"]
  })
}

// Two games at once.

test "a second game plays, saves nothing, and says so on every screen" {
  on_a_machine(() => {
    warning = "Nothing is saved: another game is running."
    first = start_game()
    second = start_game()
    first.type_text("n lll\rFirst\r")
    for (keys, title) in [("n lll", "Drawing board"), ("\rSecond\r", "► Second"), ("\r", "Tick")] {
      press(second, keys, title)
      expect screen(second).contains(warning)
    }

    expect screen(first).contains("► First") and not screen(first).contains(warning)
    quit(first)
    print_to_the_end(second, 5s)
    expect screen(second).contains(warning)
    quit(second)

    menu = screen(start_game())
    expect menu.contains("First") and not menu.contains("Second") and not menu.contains(warning)
  })
}

test "a second game's warning has its own row on each screen, and it quits quietly" {
  on_a_machine(() => {
    warning = " Nothing is saved: another game is running."
    _first = start_game()
    second = start_game()
    expect screen(second).lines()[0] == warning
    for (keys, title) in [("n", "Drawing board"), ("\r", "Tick")] {
      press(second, keys, title)
      expect screen(second).lines()[20] == warning
      press(second, "\x1b", "► Garden shed")
    }

    print_to_the_end(second, 30s)
    expect screen(second).lines()[20] == warning
    expect screen(second).lines()[21] == " The mix ran out. Condemned. Call it a sculpture."
    quit(second)
    expect parting_words(second) == ""
  })
}

test "once the folder is replaced, a second game that starts there is the one that saves" {
  on_a_machine(() => {
    first = start_game()
    add_house(first, "Old")
    replace_folder()
    second = start_game()
    if each(true, false) {
      add_house(second, "B")
      quit(second)
      add_house(first, "A")
      expect screen(first).contains("Nothing is saved: the save has changed.")
    } else {
      add_house(first, "A")
      expect screen(first).contains("Nothing is saved: another game is running.")
      add_house(second, "B")
      expect screen(second).lines()[0] == ""
      quit(second)
    }

    quit(first)
    expect next_games_houses() == ["Old", "B"]
  })
}

test "a game that has saved in a replaced folder keeps a second game out of it" {
  on_a_machine(() => {
    first = start_game()
    add_house(first, "Old")
    replace_folder()
    add_house(first, "A")
    second = start_game()
    add_house(second, "B")
    expect screen(second).contains("Nothing is saved: another game is running.")
    expect screen(first).lines()[0] == ""
    for game in [first, second] { quit(game) }
    expect next_games_houses() == ["Old", "A"]
  })
}

test "once the folder is deleted, a second game takes over, and the first says so" {
  on_a_machine(() => {
    first = start_game()
    add_house(first, "Old")
    delete_folder()
    add_house(first, "A")
    expect screen(first).contains("Saving failed: the folder is gone.")
    second = start_game()
    wait(2s)
    add_house(second, "B")
    expect screen(first).contains("Nothing is saved: another game is running.")
    expect screen(second).lines()[0] == ""
    for game in each([first, second], [second, first]) { quit(game) }
    expect next_games_houses() == ["B"]
  })
}
