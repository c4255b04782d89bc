// Which drawings make a house.
import ./plan { Direction, Plan, Spot }

const min_walls = 4

pub table Fault | message: Text {
  too_few_walls | "A house needs at least four wall cells. Windows and doors don't count."
  in_pieces     | "All the walls, windows and doors must join side to side, in one piece."
}

// A plan that the player may save.
pub type Design = Plan where fault(it) is none

// Returns the smallest rectangle around what's drawn, so its place on the board makes no
// difference. Fails with a Fault if it doesn't make a house.
pub fn from_drawing(drawing: Plan) -> Design {
  site = cropped(drawing) else fail Fault.too_few_walls
  if fault(site) is some(problem) { fail problem }
  site
}

// Returns none if nothing is drawn.
fn cropped(drawing: Plan) -> Plan? {
  track = drawing.track()
  xs = track.map(spot => spot.x)
  ys = track.map(spot => spot.y)
  corner = Spot { x: try xs.min(), y: try ys.min() }
  drawing.section(corner, (try xs.max()) - corner.x + 1, (try ys.max()) - corner.y + 1)
}

fn fault(plan: Plan) -> Fault? {
  if plan.tiles.count(tile => tile is :wall) < min_walls { return :too_few_walls }
  if is_one_piece(plan) { none } else { :in_pieces }
}

// Spreads along the track from its first cell, to see whether that reaches all of it.
fn is_one_piece(plan: Plan) -> Bool {
  track = plan.track()
  var reached = copy track.first_items(1)
  for done in 0..track.size {
    invariant every spot in reached { plan.is_track(spot) }

    spot = reached.get(done) else return false
    for way in Direction.all {
      if plan.is_track(spot.toward(way)) { reached.push_unique(spot.toward(way)) }
    }
  }

  true
}
