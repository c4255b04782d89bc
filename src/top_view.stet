// Draws the site from above.
import extra/tui { Color, Frame, Style }
import ./concrete { Stack, Ticks, is_safe_at, ticks_per_second, would_slump }
import ./job { Job }
import ./paint { ink, legend_row }
import ./plan { Direction, Plan, Spot }

// A cell is shown as drying for this long before it goes cold.
const drying_ticks = 3 * ticks_per_second

// How a printed cell would take another layer.
pub table Cure | texture: Str | color: Color {
  soft         | "~~~~"       | paint.wet
  ready        | "    "       | paint.green
  drying       | " !! "       | paint.amber
  cold         | "////"       | paint.frost
}

pub fn cure(stack: Stack, now: Ticks) -> Cure {
  claim (result is :soft) == would_slump(stack, now)
  claim (result is :ready | :drying) == is_safe_at(stack, now)
  claim (result is :ready) == stays_safe(stack, now)

  // Waiting always helps: whatever came before, a cell is ready from 10 to 12 seconds after a
  // layer.
  claim if stack.layers.last() is some(top) and 200 <= now - top.printed_at <= 240 {
    result is :ready
  }

  if stack.is_too_soft(now) { return :soft }
  if stack.is_too_cold(now) { return :cold }
  if stack.is_too_cold(now + drying_ticks) { :drying } else { :ready }
}

// A layer does no damage if it comes at any tick in the next 3 seconds. The nozzle always arrives
// later than the picture that the player steered by.
spec fn stays_safe(stack: Stack, now: Int) -> Bool {
  every arrival in now..=now + 60 { is_safe_at(stack, arrival) }
}

// What one cell looks like.
data Patch { top: Text, bottom: Text, style: Style }

pub fn draw(edit screen: Frame, job: Job) {
  for spot in job.plan.track() { put_patch(edit screen, job.plan, spot, patch_at(job, spot)) }
  put_patch(edit screen, job.plan, job.nozzle.spot, nozzle_patch(job))
}

pub fn draw_legend(edit screen: Frame) {
  var column = 1
  for state in Cure.all {
    column = paint.swatch(
      edit screen,
      column,
      legend_row,
      state.texture[1..3],
      on(state.color),
      state.name,
    )
  }

  column = paint.swatch(edit screen, column, legend_row, "==", on(paint.cement), "done")
  column = paint.swatch(edit screen, column, legend_row, "≈", paint.plain, "slump")
  column = paint.swatch(edit screen, column, legend_row, "╍", paint.plain, "seam")
  _ = paint.swatch(edit screen, column, legend_row, "□", paint.plain, "sill")
}

fn on(background: Color) -> Style { ink(paint.night, background) }

fn put_patch(edit screen: Frame, plan: Plan, spot: Spot, patch: Patch) {
  paint.put_cell(edit screen, plan, spot, [patch.top[..], patch.bottom[..]], patch.style)
}

fn patch_at(job: Job, spot: Spot) -> Patch {
  // The cells that are green, or blank without color, are exactly the begun and unfinished ones
  // that stay safe by the job's own clock.
  spec is_growing = job.stack(spot).height() > 0 and job.needs_layer(spot)
  spec is_ready = is_growing and stays_safe(job.stack(spot), job.now)
  claim (result.style.background == paint.green) == is_ready
  claim if job.plan.is_track(spot) { (result.top == "    ") == is_ready }
  claim (result.top == "~~~~") == (is_growing and would_slump(job.stack(spot), job.now))
  claim if result.top == " !! " { is_safe_at(job.stack(spot), job.now) }

  stack = job.stack(spot)
  tile = job.plan.tile(spot)
  if stack.height() == 0 { return bare_patch(job.plan, spot) }

  slump = if stack.layers.any(layer => layer.is_slumped) { "≈" } else { " " }
  seam = if stack.layers.any(layer => layer.has_seam) { "╍" } else { " " }
  pane = if tile is :window { "□" } else { " " }
  bottom = "{slump}{stack.height()}{seam}{pane}"
  if job.needs_layer(spot) {
    state = cure(stack, job.now)
    Patch { top: state.texture, bottom, style: on(state.color) }
  } else if tile is :window {
    Patch { top: label(job.plan, spot, "sill"), bottom, style: ink(paint.glass) }
  } else {
    Patch { top: "====", bottom, style: on(paint.cement) }
  }
}

fn bare_patch(plan: Plan, spot: Spot) -> Patch {
  unprinted = ink(paint.glass, paint.blueprint)
  match plan.tile(spot) {
    :floor => Patch { top: "    ", bottom: "    ", style: paint.plain }
    :wall => Patch { top: " .  ", bottom: "   .", style: unprinted }
    :window => Patch { top: label(plan, spot, "sill"), bottom: "╌╌╌╌", style: unprinted }
    :door => Patch { top: label(plan, spot, "door"), bottom: "╌╌╌╌", style: ink(paint.timber) }
  }
}

// An opening is named on its first cell alone.
fn label(plan: Plan, spot: Spot, name: Str) -> Text {
  is_first =
    [Direction.north, Direction.west].all(way => plan.tile(spot.toward(way)) != plan.tile(spot))
  if is_first { name } else { "╌╌╌╌" }
}

table arrow(way: Direction?) -> Str {
  some(:north) => "▲"
  some(:east)  => "►"
  some(:south) => "▼"
  some(:west)  => "◄"
  none         => "■"
}

// The arrow shows the turn that's waiting, if there is one.
fn nozzle_patch(job: Job) -> Patch {
  mark = arrow(job.nozzle.turn else job.nozzle.heading).repeat(2)
  skip: Str? = if job.skip is :off { none } else { "xx" }
  if job.is_open {
    style = Style { ..ink(paint.chalk, paint.red), bold: true }
    Patch { top: "╔{mark}╗", bottom: "╚{skip else "══"}╝", style }
  } else {
    Patch { top: "┌{mark}┐", bottom: "└{skip else "──"}┘", style: on(paint.chalk) }
  }
}
