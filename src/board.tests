fn Board.go(edit self, way: Direction, cells: Int) {
  for _ in 0..cells { @move_cursor(way) }
}

fn Board.shows(self, drawing: Str) -> Bool { @drawing == Board(Plan(drawing)).drawing }

test "the cursor starts at the top left with the pen lifted, and stops at the edges" {
  var board = Board.empty()
  board.go(each(Direction.north, :west), 1)
  expect board.cursor == Spot { x: 0, y: 0 }
  board.go(:east, 20)
  board.go(:south, 20)
  expect board.cursor == Spot { x: 13, y: 8 } and board.shows(".") and not board.is_changed()
}

test "a pen marks as it's lowered, moved or changed, until it's lifted" {
  var board = Board.empty()
  board.toggle_pen()
  expect board.shows("#")
  board.go(:east, 2)
  board.choose_pen(:window)
  expect board.shows("##W")
  board.toggle_pen()
  board.choose_pen(:floor)
  board.go(:west, 1)
  expect board.shows("##W")
  board.toggle_pen()
  expect board.shows("#.W")
}

test "undo lifts the pen, passes over cells that didn't change, and stops where the board opened" {
  var board = Board(Plan("D#.#"))
  board.toggle_pen()
  board.go(:east, 3)
  board.undo()
  expect board.shows("##.#") and not board.is_pen_down and board.cursor.x == 3
  for _ in 0..3 {
    board.undo()
    expect board.shows("D#.#") and not board.is_changed()
  }
}

type Step = go(Direction) | pen(Tile) | space | undo

test "undo goes back through every drawing that the board has shown" (steps: List<Step>) {
  var board = Board(Plan("#W\nD."))
  var past: List<Plan> = [board.drawing]
  for step in steps {
    match step {
      :go(way) => board.move_cursor(way)
      :pen(tile) => board.choose_pen(tile)
      :space => board.toggle_pen()
      :undo => board.undo()
    }

    if step is :undo {
      past.truncate(max(past.size - 1, 1))
    } else if past.last() != board.drawing {
      past.push(board.drawing)
    }

    expect past.last() == board.drawing and board.is_changed() == (board.drawing != past[0])
  }

  for drawing in reverse past {
    expect board.drawing == drawing
    board.undo()
  }
}
