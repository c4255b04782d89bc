// Steering. A terminal can't time a key to one cell, so a turn may be asked for early.
import ./plan { Direction, Plan, Spot }

// If the nozzle may leave the walls, a turn waits only for a wall that branches off within this
// many cells.
const turn_reach = 4

// `heading` is none while the nozzle stands still, and `turn` is one that it has yet to take.
pub data Nozzle { spot: Spot, heading: Direction? = none, turn: Direction? = none }

// Moves one cell, or stops if there's no way on. Returns whether it moved. It keeps to the walls
// while the flow is open, and also while a skip has it shut.
pub fn Nozzle.step(edit self, plan: Plan, keeps_to_walls: Bool) -> Bool {
  claim if plan.has(old @spot) { plan.has(@spot) }
  claim if result {
    (@spot.x - old @spot.x).abs() + (@spot.y - old @spot.y).abs() == 1
  } else {
    @spot == old @spot
  }

  claim if keeps_to_walls and plan.is_track(old @spot) { plan.is_track(@spot) }

  // It takes a turn onto a wall at once, and with no turn waiting it follows the wall that it's on.
  claim if (old @turn else old @heading) is some(way) and plan.is_track((old @spot).toward(way)) {
    @spot == (old @spot).toward(way) and @heading == way and @turn is none
  }

  if @turn is some(way) and @can_turn(plan, way, keeps_to_walls) {
    self = Nozzle { spot: @spot.toward(way), heading: way }
  } else if @heading is some(way) and rolls_on(plan, @spot, way) {
    @spot = @spot.toward(way)
  } else {
    self = Nozzle { spot: @spot }
  }

  @heading is not none
}

// A nozzle that's left alone stops at the end of a wall, or at the edge of the site.
fn rolls_on(plan: Plan, spot: Spot, way: Direction) -> Bool {
  next = spot.toward(way)
  if plan.is_track(spot) { plan.is_track(next) } else { plan.has(next) }
}

fn Nozzle.can_turn(self, plan: Plan, way: Direction, keeps_to_walls: Bool) -> Bool {
  next = @spot.toward(way)
  if plan.is_track(next) { return true }
  if keeps_to_walls and plan.is_track(@spot) { return false }
  plan.has(next) and not @is_near_branch(plan, way)
}

// Returns whether the nozzle is about to reach a wall that goes off to that side.
fn Nozzle.is_near_branch(self, plan: Plan, side: Direction) -> Bool {
  heading = @heading else return false
  if heading.is_horizontal() == side.is_horizontal() { return false }

  var spot = @spot
  for _ in 0..turn_reach {
    if not rolls_on(plan, spot, heading) { return false }
    spot = spot.toward(heading)
    if plan.is_track(spot) and plan.is_track(spot.toward(side)) { return true }
  }

  false
}
