// The drawing board: a cursor, a pen, and a way back from each change.
import ./plan { Direction, Plan, Spot, Tile, max_depth, max_width }

const top_left = Spot { x: 0, y: 0 }

data Change { spot: Spot, was: Tile }

pub type Board {
  pub readonly drawing: Plan,
  pub readonly cursor: Spot = top_left,
  pub readonly pen: Tile = :wall,
  pub readonly is_pen_down: Bool = false,
  opened_as: Plan,
  changes: List<Change> = [],
}
  claim @drawing.width == 14 and @drawing.depth == 9 and @drawing.has(@cursor)
  claim every change in @changes { @drawing.has(change.spot) }
  claim if @is_pen_down { @drawing.tile(@cursor) == @pen }

// Opens a board with this plan at its top left.
pub fn Board.new(plan: Plan) -> Board {
  drawing = plan.section(top_left, max_width, max_depth)
  Board { drawing, opened_as: drawing }
}

pub fn Board.empty() -> Board { Board(Plan(".")) }

pub fn Board.is_changed(self) -> Bool { @drawing != @opened_as }

pub fn Board.move_cursor(edit self, way: Direction) {
  next = @cursor.toward(way)
  if @drawing.has(next) { @place_pen(next, @pen, @is_pen_down) }
}

pub fn Board.choose_pen(edit self, pen: Tile) { @place_pen(@cursor, pen, @is_pen_down) }

pub fn Board.toggle_pen(edit self) { @place_pen(@cursor, @pen, not @is_pen_down) }

fn Board.place_pen(edit self, spot: Spot, pen: Tile, is_down: Bool) {
  require @drawing.has(spot)

  // A pen that's down marks the cell under the cursor, and nothing else changes.
  claim every other: Spot {
    @drawing.tile(other) == if is_down and other == spot { pen } else { (old @drawing).tile(other) }
  }

  (@cursor, @pen, @is_pen_down) = (spot, pen, is_down)
  was = @drawing.tile(spot)
  if is_down and was != pen {
    @changes.push(Change { spot, was })
    @drawing.set_tile(spot, pen)
  }
}

pub fn Board.undo(edit self) {
  @is_pen_down = false
  if @changes.pop() is some(change) { @drawing.set_tile(change.spot, change.was) }
}
