// Helpers for the tests that play the game by its keys, and read its screens.
import extra/term_ui as ui
import extra/tui { Frame }
import ./app { App }
import ./houses { BuiltIn }
import ./plan { Direction }
import ./view

pub const up = "\x1b[A"
pub const down = "\x1b[B"
pub const right = "\x1b[C"
pub const left = "\x1b[D"
pub const escape = "\x1b"
pub const backspace = "\x7f"

pub table letter_for(way: Direction) -> Str {
  :north => "k"
  :east  => "l"
  :south => "j"
  :west  => "h"
}

// A Session runs the view with no terminal.
pub data Player { app: App = App.new(), session: ui.Session = ui.Session.new((80, 24)) }

// Pressing keys, and letting time pass.

pub fn Player.press(edit self, keys: Str) {
  _ = @look()
  @session.send_keys(keys)
  _ = @look()
}

// A real terminal's resize is drawn at once, before any more time passes.
pub fn Player.resize(edit self, columns: Int, rows: Int) {
  @session.resize((columns, rows))
  _ = @look()
}

pub fn Player.wait(edit self, ticks: Int) {
  for _ in 0..ticks {
    @session.advance(50ms)
    _ = @look()
  }
}

// Ticks that aren't drawn are much quicker.
pub fn Player.wait_unseen(edit self, ticks: Int) {
  for _ in 0..ticks {
    if @is_printing() { @app.tick() }
  }
}

pub fn Player.is_printing(self) -> Bool { @app.screen is :job(:printing) }

pub fn Player.has_finished(self) -> Bool { @app.screen is :report }

// Reading the screen.

pub fn Player.frame(edit self) -> Frame {
  edit app = @app
  @session.render((edit provider) => with ui.View = edit provider { view.show(edit app) })
}

// Returns the text on the screen.
pub fn Player.look(edit self) -> Text { @frame().text() }

// Returns whether the text begins at this row and column, which count from 1.
pub fn Player.shows_at(edit self, row: Int, column: Int, text: Str) -> Bool {
  @look().lines()[row - 1].char_list()[column - 1..].first_items(text.char_count())
    == text.char_list()
}

// Returns whether the panel has this reading.
pub fn Player.reads(edit self, label: Str, value: Str) -> Bool {
  @look().lines().any(line => line.ends_with(label + value.pad_start(19 - label.size)))
}

// Returns the words of the menu's row for the chosen house.
pub fn Player.chosen(edit self) -> Text {
  row = @look().lines().first_where(line => line.starts_with("   ► ")) else return "no menu"
  row.char_list().first_items(40)[5..].map(char => "{char}").join("").words().list().join(" ")
}

// Reads the board off the screen, as far as it's drawn on. The nozzle's start is an @.
pub fn Player.board(edit self) -> Text {
  lines = @look().lines().map(line => line.pad_end(80).char_list())
  rows = List.filled_by(
    9,
    y => List
      .filled_by(14, x => match lines[2 + 2 * y][2 + 4 * x] {
        '█' => "#"
        '·' => "."
        symbol => "{symbol}"
      })
      .join(""),
  )

  rows.map(row => without_last_dots(row)).join("\n").trim_end()
}

fn without_last_dots(row: Str) -> Text {
  row[..(row.bytes.find_last_where(symbol => symbol != '.') else -1) + 1]
}

// Drawing a house.

pub fn at_the_board(drawing: Str = "") -> Player {
  var player = Player {}
  player.press("n")
  player.sketch(drawing)
  player
}

// Draws a plan at the cursor, and leaves the cursor below it.
pub fn Player.sketch(edit self, drawing: Str) {
  for row in drawing.lines() {
    for symbol in row.bytes {
      @press("{1 + ("#WD.".find(symbol) else panic("a bad symbol"))}  l")
    }

    @press("h".repeat(min(row.size, 13)) + "j")
  }
}

// Moves from the top left of the board to a cell, and marks it with the pen that has this key.
pub fn Player.mark(edit self, x: Int, y: Int, pen: Str) {
  @press("h".repeat(13) + "k".repeat(8) + "l".repeat(x) + "j".repeat(y) + pen + "  ")
}

// Checks the drawing, and saves it under this name in place of any that's offered.
pub fn Player.save_as(edit self, name: Str) { @press("\r" + backspace.repeat(16) + name + "\r") }

// These keys open the board, and draw a ring of 10 cells by 7.
pub const square =
  "n{right}{right}{down} " + "{right.repeat(9)}{down.repeat(6)}{left.repeat(9)}{up.repeat(6)}"

pub fn with_square() -> Player {
  var player = Player {}
  player.press(square)
  player.save_as("Square")
  player
}

// Printing a house.

pub fn at_house(house: BuiltIn) -> Player {
  var player = Player {}
  player.press(down.repeat(Int(house)) + "\r")
  player
}

// Drives once clockwise round a house of 10 cells by 7, setting off with `first_key` from the
// corner where that wall begins. It presses x too before each wall that `skip_before` has the key
// for.
pub fn Player.lap(
  edit self,
  speed: Int,
  first_key: Str = right,
  skip_before: [Str] = [],
  pass_tick: fn(edit Player),
) {
  walls = [(right, 9), (down, 6), (left, 9), (up, 6)]
  first = walls.find_where(((key, _)) => key == first_key) else panic("that isn't an arrow")
  for i in first..first + 4 {
    (key, cells) = walls[i % 4]
    if @has_finished() { return }
    @press(if skip_before.has(key) { "x" + key } else { key })
    for _ in 0..cells * [11, 7, 5, 4, 3][speed - 1] { pass_tick(edit self) }
  }
}

// Drives laps without drawing them.
pub fn Player.drive_laps(
  edit self,
  speed: Int,
  count: Int = 6,
  first_key: Str = right,
  skip_before: [Str] = [],
) {
  for _ in 0..count {
    @lap(speed, first_key, skip_before, (edit driver) => driver.wait_unseen(1))
  }
}

// Prints the chosen house, which is 10 cells by 7, in six clockwise laps at speed 2 or 3.
pub fn Player.print_laps(edit self, speed: Int) {
  @press(if speed == 2 { "\rz" } else { "\r" })
  @drive_laps(speed)
}

// Lets the mix run out, which brings up the report.
pub fn Player.print_to_the_end(edit self) {
  @press("\r" + right)
  @wait_unseen(2000)
}
