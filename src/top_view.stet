// Draws the site from above.
import extra/tui { Frame, Style }
import ./paint { cell_columns, cell_rows, ink }
import ./plan { Plan, Spot, Tile, max_depth, max_width }

// What one cell looks like.
data Patch { top: Text, bottom: Text, style: Style }

pub fn draw(edit screen: Frame, plan: Plan) {
  for spot in plan.track() {
    put_patch(edit screen, plan, spot, bare_patch(plan.tile(spot)))
  }
}

// The plan is centered in the room that the largest one would take.
fn put_patch(edit screen: Frame, plan: Plan, spot: Spot, patch: Patch) {
  column = 1 + (max_width - plan.width) * cell_columns / 2 + spot.x * cell_columns
  row = 2 + (max_depth - plan.depth) * cell_rows / 2 + spot.y * cell_rows
  screen.put(column, row, patch.top, patch.style)
  screen.put(column, row + 1, patch.bottom, patch.style)
}

fn bare_patch(tile: Tile) -> Patch {
  match tile {
    :floor => Patch { top: "    ", bottom: "    ", style: paint.plain }
    :wall => Patch { top: " .  ", bottom: "   .", style: ink(paint.glass, paint.blueprint) }
    :window => Patch { top: "sill", bottom: "   .", style: ink(paint.glass, paint.blueprint) }
    :door => Patch { top: "door", bottom: "╌╌╌╌", style: ink(paint.timber) }
  }
}
