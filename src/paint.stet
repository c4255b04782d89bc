// The colors and the layout that the screens share. Everything that a color says is also said by a
// symbol, so that the game can be played without color.
import extra/tui { Color, Frame, Style }
import ./plan { Plan, Spot, max_depth, max_width }

pub const screen_columns = 80
pub const screen_rows = 24

// One cell of a plan takes this many characters, which looks about square.
pub const cell_columns = 4
const cell_rows = 2

// From the top down, a screen has its title, a site with room for the largest plan, a warning about
// saving, a message, a legend and its keys. The menu differs, as menu_screen.stet says.
const site_row = 2
pub const warning_row = site_row + max_depth * cell_rows
pub const message_row = warning_row + 1
pub const legend_row = message_row + 1
const keys_row = legend_row + 1

expect keys_row == screen_rows - 1

// The panel of gauges, at the right of the screen.
pub const panel_column = 60
const panel_width = 19

pub const night = Color.numbered(234)
pub const blueprint = Color.numbered(24)
pub const chalk = Color.numbered(254)
pub const gray = Color.numbered(245)
pub const timber = Color.numbered(137)
pub const glass = Color.numbered(117)
pub const cement = Color.numbered(250)
pub const wet = Color.numbered(95)
pub const green = Color.numbered(71)
pub const amber = Color.numbered(221)
pub const frost = Color.numbered(111)
pub const rust = Color.numbered(209)
pub const red = Color.numbered(160)
pub const slate = Color.numbered(241)
pub const bark = Color.numbered(94)
pub const clay = Color.numbered(131)
pub const grass = Color.numbered(22)

pub fn ink(color: Color, background: Color = night) -> Style { Style { color, background } }

pub const plain = ink(chalk)
pub const faint = ink(gray)
pub const heading = Style { ..plain, bold: true }

pub fn blank_screen() -> Frame {
  var screen = Frame.new((screen_columns, screen_rows))
  for row in 0..screen_rows { screen.put(0, row, " ".repeat(screen_columns), plain) }
  screen
}

// Returns where a row of this many cells begins, so that it's in the middle of the site.
pub fn first_column(cells: Int) -> Int { 1 + (max_width - cells) * cell_columns / 2 }

// Draws these rows on one cell of a plan, which is in the middle of the site.
pub fn put_cell(
  edit screen: Frame,
  plan: Plan,
  spot: Spot,
  rows: [Str],
  style: Style,
  indent: Int = 0,
) {
  left = first_column(plan.width) + spot.x * cell_columns
  top = site_row + (max_depth - plan.depth) * cell_rows / 2 + spot.y * cell_rows
  for row, text in rows { screen.put(left + indent, top + row, text, style) }
}

// Lists keys and what they do, on the bottom row.
pub fn key_help(edit screen: Frame, keys: [(Str, Str)]) {
  var column = 1
  for (key, action) in keys {
    screen.put(column, keys_row, key, heading)
    column += key.char_count() + 1
    screen.put(column, keys_row, action, faint)
    column += action.char_count() + 2
  }
}

// Draws one entry of a legend, and returns the column for the next.
pub fn swatch(
  edit screen: Frame,
  column: Int,
  row: Int,
  sample: Str,
  style: Style,
  meaning: Str,
) -> Int {
  screen.put(column, row, sample, style)
  screen.put(column + sample.char_count() + 1, row, meaning, faint)
  column + sample.char_count() + meaning.char_count() + 3
}

// Draws a row of the panel, with a label at its left and a value at its right.
pub fn reading(edit screen: Frame, row: Int, label: Str, value: Str) {
  screen.put(panel_column, row, label, faint)
  screen.put(panel_column + panel_width - value.char_count(), row, value, heading)
}

// Draws a bar across the panel. It's empty only when the amount is 0.
pub fn bar(edit screen: Frame, row: Int, amount: Size, whole: Size, color: Color) {
  require amount <= whole and whole > 0

  screen.put(panel_column, row, "·".repeat(panel_width), faint)
  screen.put(panel_column, row, "█".repeat((amount * panel_width).ceil_div(whole)), ink(color))
}
