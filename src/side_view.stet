// Draws the house from one side, with its slumps and seams.
import extra/tui { Color, Frame, Style }
import ./concrete { Layer, Stack }
import ./elevation { Elevation }
import ./job { Job }
import ./paint { cell_columns, ink, legend_row }
import ./plan { Tile, max_width, wall_layers }

// A layer is two rows high, or one if it has slumped.
const layer_rows = 2
const wall_rows = wall_layers * layer_rows
const roof_rows = 4
const ground_row = paint.warning_row - 1

const slump_style = ink(paint.night, paint.rust)
const seam_style = Style { ..ink(paint.chalk, paint.blueprint), bold: true }

// One row of one cell.
data Course { text: Text, style: Style }

pub fn draw(edit screen: Frame, job: Job, view: Elevation) {
  sights = view.sights(job.plan)
  left = paint.first_column(sights.size)
  for across, sight in sights {
    seen = sight else continue
    shade = if seen.distance == 0 { paint.cement } else { paint.gray }
    courses = cell_courses(job.stack(seen.spot), job.plan.tile(seen.spot), shade)
    for height, course in courses {
      screen.put(left + across * cell_columns, ground_row - 1 - height, course.text, course.style)
    }
  }

  // The gables face east and west.
  width = sights.size * cell_columns + 2
  slope = if view.side.is_horizontal() { max(width / (2 * roof_rows), 1) } else { 2 }
  draw_roof(edit screen, left - 1, width, slope, job.is_complete())
  screen.put(0, ground_row, "\"'".repeat(max_width * 2 + 1), ink(paint.green, paint.grass))
}

pub fn draw_legend(edit screen: Frame) {
  var column =
    paint.swatch(edit screen, 1, legend_row, "▁▁▁▁", ink(paint.slate, paint.cement), "sound")
  column = paint.swatch(edit screen, column, legend_row, "≈≈≈≈", slump_style, "slump")
  column = paint.swatch(edit screen, column, legend_row, "╍╍╍╍", seam_style, "weak seam")
  _ = paint.swatch(edit screen, column, legend_row, "· · ", paint.faint, "never printed")
}

// Returns a cell's rows, from the ground up. A wall that has slumped falls short of the roof.
fn cell_courses(stack: Stack, tile: Tile, shade: Color) -> List<Course> {
  var courses = stack.layers.flat_map(layer => layer_courses(layer, shade))
  missing_rows = (tile.layers - stack.height()) * layer_rows
  courses.grow_by(missing_rows, Course { text: "· · ", style: paint.faint })

  // Doors and windows are made in a workshop, and have a timber lintel.
  fitting = match tile {
    :floor | :wall => return courses
    :window => Course { text: " / │", style: ink(paint.chalk, paint.glass) }
    :door => Course { text: " │ │", style: ink(paint.night, paint.bark) }
  }

  courses.grow_to(wall_rows - layer_rows, fitting)
  courses.grow_to(wall_rows, Course { text: "────", style: ink(paint.bark, paint.timber) })
  courses
}

fn layer_courses(layer: Layer, shade: Color) -> List<Course> {
  if layer.is_slumped {
    return [Course { text: if layer.has_seam { "≈╍╍≈" } else { "≈≈≈≈" }, style: slump_style }]
  }

  bead = ink(paint.slate, shade)
  joint = if layer.has_seam {
    Course { text: "╍╍╍╍", style: seam_style }
  } else {
    Course { text: "▁▁▁▁", style: bead }
  }

  [joint, Course { text: "████", style: ink(shade, shade) }]
}

// Only finished walls get a roof. The others get its outline. A narrow roof is lower, since its
// sides meet sooner.
fn draw_roof(edit screen: Frame, left: Int, width: Int, slope: Int, is_built: Bool) {
  rows = min(roof_rows, 1 + (width - 2) / (2 * slope))
  for step in 0..rows {
    inset = step * slope
    row = ground_row - wall_rows - 1 - step
    span = width - 2 * inset - 2
    screen.put(left + inset, row, "/{" ".repeat(span)}\\", paint.faint)
    if is_built {
      screen.put(left + inset, row, "▟{" ".repeat(span)}▙", ink(paint.clay))
      screen.put(left + inset + 1, row, "╰╯".repeat(span / 2), ink(paint.bark, paint.clay))
    } else if step == rows - 1 {
      screen.put(left + inset + 1, row, "▔".repeat(span), paint.faint)
    }
  }
}
