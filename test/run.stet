// Types into the built program, PROGRAM, on a terminal of its own, and checks what it draws.
//
// Keep this to what only the built program shows. Test whole screens with a ui.Session.
import exec
import file_details
import io
import net
import settings
import tasks
import extra/tui

const save_folder: Path = ".local/share/laps"
const save_file: Path = ".local/share/laps/houses"

// `screen` is a terminal emulator, which is played the program's output.
type Game { child: exec.Child, terminal: net.ConnId, screen: tui.Pane }

// Starts the program, and waits for its menu.
fn start_game() -> Game {
  program = settings.program("PROGRAM") else panic("PROGRAM isn't set")
  options = exec.Start {
    input: :terminal,
    output: :terminal,
    rows: 24,
    columns: 80,
    // The game saves under HOME, and the script runs in an empty folder.
    settings: [exec.EnvVar { name: "HOME", value: "." }],
    input_permit: exec.any_input(),
  }

  :started(child) = exec.start(program, options) else panic("it didn't start")
  terminal = Exec.stream(child, :input) else panic("it has no terminal")
  var game = Game { child, terminal, screen: tui.Pane.new(80, 24, 0) }
  game.wait_for("► Garden shed")
  game
}

fn Game.press(self, keys: Str) { @terminal.add(keys.bytes) }

fn Game.wait_for(edit self, text: Str) {
  while not @screen.frame(0).text().contains(text) {
    output = tasks.limit_waits(10s, () => @terminal.next()) catch _ { none }
    _ = @screen.push(output else panic("it didn't show {text}, but {@screen.frame(0).text()}"))
  }
}

fn Game.quit(take self) {
  @press("q")

  // Read to the end, since it can't end while the terminal's buffer is full.
  while tasks.limit_waits(10s, () => @terminal.next()) is not none {}
  if not exec.wait_for_end(@child) is :exited(0) { panic("it didn't end cleanly") }
}

// Dropping a child kills it.
fn Game.kill(take self) { _ = take @child }

fn print_a_wall_and_quit() {
  var game = start_game()
  game.press("\r")
  game.wait_for("0 of 160 L")

  // The nozzle prints the north wall by the real clock, and stops at the corner.
  game.press("\x1b[C")
  game.wait_for("9 of 160 L")
  game.wait_for("Standing still")
  game.quit()
}

// Makes the largest save that there can be, and then kills the game.
fn draw_twenty_full_boards() {
  var game = start_game()
  every_cell = ("l".repeat(13) + "j" + "h".repeat(13) + "j").repeat(5)
  for number in 101..=120 {
    game.press("n {every_cell}\rHouse number {number}\r")
    game.wait_for("► House number {number}")
  }

  game.kill()
}

fn find_the_last_house() {
  var game = start_game()
  game.wait_for("↓ 18 more")
  game.press("k\r")
  game.wait_for("0 of 756 L")
  game.wait_for("House number 120")

  // This is the most mix that a job can have.
  game.press("mmmm")
  game.wait_for("Refused")
  game.wait_for("929 L")
  game.kill()
}

// Reading a real pipe would wait for ever.
fn play_beside_a_pipe(is_there_at_start: Bool) {
  io.remove(save_file)
  if is_there_at_start { file_details.make_pipe(save_file, 0o600) }
  var game = start_game()
  game.wait_for("Farmhouse")
  if not is_there_at_start { file_details.make_pipe(save_file, 0o600) }
  game.press("n lll\rA\r")
  game.wait_for("► A")
  game.wait_for("Couldn't read what was saved. Nothing is saved")
  game.quit()
  if io.stat(save_file)?.kind != :pipe { panic("the pipe is gone") }
}

// A real disk may give a new folder the number of one that was just deleted.
fn lose_the_folder_to_a_second_game() {
  io.remove(save_file)
  var first = start_game()
  io.remove_tree(save_folder)

  var second = start_game()
  first.press("n lll\rA\r")
  first.wait_for("Nothing is saved: another game is running.")
  first.quit()
  second.quit()
  if io.exists(save_file) { panic("the first game saved") }
}

fn main() {
  print_a_wall_and_quit()
  draw_twenty_full_boards()
  find_the_last_house()
  for is_there_at_start in [true, false] { play_beside_a_pipe(is_there_at_start) }
  lose_the_folder_to_a_second_game()
}
