// The colors and sizes that the screens share. Everything that a color says is also said by a
// symbol, so that the game can be played without color.
import extra/tui { Color, Frame, Style }

pub const screen_columns = 80
pub const screen_rows = 24

// One cell of a plan takes this many characters, which looks about square.
pub const cell_columns = 4
pub const cell_rows = 2

pub const night = Color.numbered(234)
pub const blueprint = Color.numbered(24)
pub const chalk = Color.numbered(254)
pub const gray = Color.numbered(245)
pub const timber = Color.numbered(137)
pub const glass = Color.numbered(117)

pub fn ink(color: Color, background: Color = night) -> Style { Style { color, background } }

pub const plain = ink(chalk)
pub const faint = ink(gray)
pub const heading = Style { ..plain, bold: true }

pub fn blank_screen() -> Frame {
  var screen = Frame.new((screen_columns, screen_rows))
  for row in 0..screen_rows { screen.put(0, row, " ".repeat(screen_columns), plain) }
  screen
}

// Lists keys and what they do, on the bottom row.
pub fn key_help(edit screen: Frame, keys: [(Str, Str)]) {
  var column = 1
  for (key, action) in keys {
    screen.put(column, screen_rows - 1, key, heading)
    column += key.char_count() + 1
    screen.put(column, screen_rows - 1, action, faint)
    column += action.char_count() + 2
  }
}
