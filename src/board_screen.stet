// The screen while a house is being drawn: the board, its readings, and a message.
import extra/tui { Frame, Style }
import ./board { Board }
import ./editor { Editor, Naming }
import ./paint { cell_columns, ink, legend_row, message_row, put_cell }
import ./plan { Spot, Tile }

pub const question = "Discard your changes? Press y to discard them, or any other key to go back."

// The pens, in the order of their keys.
pub const pens = [Tile.wall, :window, :door, :floor]

const start_mark = "@@"
const name_columns = 24

pub fn draw(edit screen: Frame, editor: Editor) {
  screen.put(1, 0, "Drawing board", paint.heading)
  draw_cells(edit screen, editor.board)
  draw_readings(edit screen, editor.board)
  draw_legend(edit screen)
  match editor.mode {
    :drawing => {
      if editor.refusal() is some(fault) {
        screen.put(1, message_row, fault.message, ink(paint.rust))
      }

      paint.key_help(edit screen, [
        ("←↑↓→", "move"),
        ("1-4", "pen"),
        ("space", "down/up"),
        ("u", "undo"),
        ("enter", "save"),
        ("esc", "menu"),
        ("q", "quit"),
      ])
    }
    :naming(naming) => {
      draw_name(edit screen, naming)
      paint.key_help(edit screen, [("enter", "save"), ("backspace", "erase"), ("esc", "board")])
    }
    :asking(_) => {
      screen.put(1, message_row, question, ink(paint.amber))
      paint.key_help(edit screen, [("y", "discard"), ("any other key", "keep drawing")])
    }
  }
}

// A name that's too long for its field shows its end, where the typing is.
fn draw_name(edit screen: Frame, naming: Naming) {
  is_cut = naming.typed.size > name_columns
  shown = if is_cut { "…{naming.typed.last_bytes(name_columns - 1)}" } else { naming.typed }
  screen.put(1, message_row, "Name: {shown}_", paint.heading)
  if naming.refusal is some(refusal) {
    screen.put(name_columns + 10, message_row, refusal.message, ink(paint.rust))
  }
}

// The two rows of a cell.
table cell(tile: Tile) -> (Str, Str, Style) {
  :floor  => (" ·  ", "    ", paint.faint)
  :wall   => ("████", "████", ink(paint.cement))
  :window => ("WWWW", "WWWW", ink(paint.glass))
  :door   => ("DDDD", "DDDD", ink(paint.timber))
}

fn draw_cells(edit screen: Frame, board: Board) {
  for y in 0..board.drawing.depth {
    for x in 0..board.drawing.width {
      (top, bottom, style) = cell(board.drawing.tile(Spot { x, y }))
      put_cell(edit screen, board.drawing, Spot { x, y }, [top, bottom], style)
    }
  }

  if board.drawing.start() is some(start) {
    put_cell(
      edit screen,
      board.drawing,
      start,
      [start_mark],
      ink(paint.chalk, paint.red),
      indent: 1,
    )
  }

  // The cursor takes the corners of its cell, so that the middle still shows what's there.
  (left, right) = if board.is_pen_down {
    (["╔", "╚"], ["╗", "╝"])
  } else {
    (["┌", "└"], ["┐", "┘"])
  }

  style = Style { ..ink(paint.amber), bold: true }
  put_cell(edit screen, board.drawing, board.cursor, left, style)
  put_cell(edit screen, board.drawing, board.cursor, right, style, indent: cell_columns - 1)
}

fn draw_readings(edit screen: Frame, board: Board) {
  paint.reading(
    edit screen,
    2,
    "Pen",
    "{board.pen.name}, {if board.is_pen_down { "down" } else { "lifted" }}",
  )
  paint.reading(edit screen, 4, "Wall", "{board.drawing.volume()} L")
  paint.reading(edit screen, 5, "Mix", "{board.drawing.batch()} L")
}

fn draw_legend(edit screen: Frame) {
  var column = 1
  for i, pen in pens {
    (sample, _, style) = cell(pen)
    screen.put(column, legend_row, "{i + 1}", paint.heading)
    column = paint.swatch(edit screen, column + 2, legend_row, sample, style, pen.name)
  }

  _ = paint.swatch(
    edit screen,
    column,
    legend_row,
    start_mark,
    ink(paint.chalk, paint.red),
    "nozzle starts",
  )
}
