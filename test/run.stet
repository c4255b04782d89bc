// Types into the built program, PROGRAM, on a terminal of its own, and checks what it draws.
//
// Keep this to what only the built program shows. Test whole screens with a ui.Session.
import exec
import file_details
import io
import net
import settings
import tasks
import extra/tui

const save_folder: Path = ".local/share/laps"
const save_file: Path = ".local/share/laps/houses"

// Plays the program's output on `screen`, which is a terminal emulator, until that shows `text`.
fn wait_for(terminal: net.Conn, edit screen: tui.Pane, text: Str) {
  while not screen.frame(0).text().contains(text) {
    output = tasks.limit_waits(10s, () => terminal.next()) catch _ { none }
    _ = screen.push(output else panic("it didn't show {text}, but {screen.frame(0).text()}"))
  }
}

fn start() -> exec.Child {
  program = settings.program("PROGRAM") else panic("PROGRAM isn't set")
  options = exec.Start {
    input: :terminal,
    output: :terminal,
    rows: 24,
    columns: 80,
    // The game saves under HOME, and the script runs in an empty folder.
    settings: [exec.EnvVar { name: "HOME", value: "." }],
    input_permit: exec.any_input(),
  }

  :started(child) = exec.start(program, options) else panic("it didn't start")
  child
}

fn quit(child: exec.Child, terminal: net.Conn) {
  terminal.add("q".bytes)

  // Read to the end, since it can't end while the terminal's buffer is full.
  while tasks.limit_waits(10s, () => terminal.next()) is not none {}
  if not exec.wait_for_end(child) is :exited(0) { panic("it didn't end cleanly") }
}

fn print_a_wall_and_quit() {
  child = start()
  terminal = Exec.stream(child, :input) else panic("it has no terminal")
  var screen = tui.Pane.new(80, 24, 0)
  wait_for(terminal, edit screen, "► Garden shed")
  terminal.add("\r".bytes)
  wait_for(terminal, edit screen, "0 of 160 L")

  // The nozzle prints the north wall by the real clock, and stops at the corner.
  terminal.add("\x1b[C".bytes)
  wait_for(terminal, edit screen, "9 of 160 L")
  wait_for(terminal, edit screen, "Standing still")
  quit(child, terminal)
}

// Makes the largest save that there can be, and then kills the game by dropping it.
fn draw_twenty_full_boards() {
  child = start()
  terminal = Exec.stream(child, :input) else panic("it has no terminal")
  var screen = tui.Pane.new(80, 24, 0)
  wait_for(terminal, edit screen, "► Garden shed")
  every_cell = ("l".repeat(13) + "j" + "h".repeat(13) + "j").repeat(5)
  for number in 101..=120 {
    terminal.add("n {every_cell}\rHouse number {number}\r".bytes)
    wait_for(terminal, edit screen, "► House number {number}")
  }

  _ = take child
}

fn find_the_last_house() {
  child = start()
  terminal = Exec.stream(child, :input) else panic("it has no terminal")
  var screen = tui.Pane.new(80, 24, 0)
  wait_for(terminal, edit screen, "↓ 18 more")
  terminal.add("k\r".bytes)
  wait_for(terminal, edit screen, "0 of 756 L")
  wait_for(terminal, edit screen, "House number 120")

  // This is the most mix that a job can have.
  terminal.add("mmmm".bytes)
  wait_for(terminal, edit screen, "Refused")
  wait_for(terminal, edit screen, "929 L")
  _ = take child
}

// Reading a real pipe would wait for ever.
fn play_beside_a_pipe(is_there_at_start: Bool) {
  io.remove(save_file)
  if is_there_at_start { file_details.make_pipe(save_file, 0o600) }
  child = start()
  terminal = Exec.stream(child, :input) else panic("it has no terminal")
  var screen = tui.Pane.new(80, 24, 0)
  wait_for(terminal, edit screen, "Farmhouse")
  if not is_there_at_start { file_details.make_pipe(save_file, 0o600) }
  terminal.add("n lll\rA\r".bytes)
  wait_for(terminal, edit screen, "► A")
  wait_for(terminal, edit screen, "Couldn't read what was saved. Nothing is saved")
  quit(child, terminal)
  if io.stat(save_file)?.kind != :pipe { panic("the pipe is gone") }
}

// A real disk may give a new folder the number of one that was just deleted.
fn lose_the_folder_to_a_second_game() {
  io.remove(save_file)
  first = start()
  terminal = Exec.stream(first, :input) else panic("it has no terminal")
  var screen = tui.Pane.new(80, 24, 0)
  wait_for(terminal, edit screen, "► Garden shed")
  io.remove_tree(save_folder)

  second = start()
  second_terminal = Exec.stream(second, :input) else panic("it has no terminal")
  var second_screen = tui.Pane.new(80, 24, 0)
  wait_for(second_terminal, edit second_screen, "► Garden shed")
  terminal.add("n lll\rA\r".bytes)
  wait_for(terminal, edit screen, "Nothing is saved: another game is running.")
  quit(first, terminal)
  quit(second, second_terminal)
  if io.exists(save_file) { panic("the first game saved") }
}

fn main() {
  print_a_wall_and_quit()
  draw_twenty_full_boards()
  find_the_last_house()
  for is_there_at_start in [true, false] { play_beside_a_pipe(is_there_at_start) }
  lose_the_folder_to_a_second_game()
}
