// A floor plan: a grid of cells seen from above, with north at the top.
import json { Json }

// The height of a finished wall, in layers.
pub const wall_layers = 6

// A window is printed only as far as its sill, and a doorway isn't printed at all.
pub table Tile | layers: Size {
  floor        | 0
  wall         | wall_layers
  window       | 2
  door         | 0
}

pub table Direction | dx: Int | dy: Int {
  north             | 0       | -1
  east              | 1       | 0
  south             | 0       | 1
  west              | -1      | 0
}

pub fn Direction.is_horizontal(self) -> Bool { @dy == 0 }

pub data Spot { x: Int, y: Int }

pub fn Spot.toward(self, direction: Direction) -> Spot {
  Spot { x: @x + direction.dx, y: @y + direction.dy }
}

// The largest plan that fits on a terminal of 80 by 24.
pub const max_width = 14
pub const max_depth = 9

type Width = Int where 1 <= it <= max_width
type Depth = Int where 1 <= it <= max_depth

pub type Plan {
  pub readonly width: Width,
  pub readonly depth: Depth,
  pub readonly tiles: List<Tile>,
} where tiles.size == width * depth

pub Plan is Json

// Reads a drawing with a row of text for each row of cells. The drawings are part of the program,
// so a bad one is a bug.
pub fn Plan.new(drawing: Str) -> Plan {
  rows = drawing.lines()
  width = rows[0].size
  if rows.any(row => row.size != width) { panic("a plan's rows differ in length") }

  var tiles = List<Tile>()
  for row in rows {
    for symbol in row.chars {
      tiles.push(tile_for(symbol) else panic("a plan has a bad symbol"))
    }
  }

  Plan { width, depth: rows.size, tiles }
}

table tile_for(symbol: Char) -> Tile? {
  '.'  => :floor
  '#'  => :wall
  'W'  => :window
  'D'  => :door
  else => none
}

pub fn Plan.has(self, spot: Spot) -> Bool { 0 <= spot.x < @width and 0 <= spot.y < @depth }

// Returns the cell's position in `tiles`, or in any other list with an item for each cell.
pub fn Plan.index(self, spot: Spot) -> Size {
  require @has(spot)
  claim result < @tiles.size

  spot.y * @width + spot.x
}

// No two cells share a stack, so each is judged by its own last layer.
pub proof fn cells_are_apart(plan: Plan, one: Spot, other: Spot) {
  require plan.has(one) and plan.has(other)
  claim (plan.index(one) == plan.index(other)) == (one == other)
}

// The ground beyond the plan's edge counts as floor.
pub fn Plan.tile(self, spot: Spot) -> Tile {
  if @has(spot) { @tiles[@index(spot)] } else { :floor }
}

pub fn Plan.set_tile(edit self, spot: Spot, tile: Tile) { @tiles[@index(spot)] = tile }

// Returns the rectangle that has this top left corner. It may reach beyond the plan's edge.
pub fn Plan.section(self, corner: Spot, width: Width, depth: Depth) -> Plan {
  tiles = List.filled_by(width * depth, i => @tile(Spot {
    x: corner.x + i % width,
    y: corner.y + i / width,
  }))

  Plan { width, depth, tiles }
}

// Returns the number of layers in the finished house, over all of its cells.
pub fn Plan.volume(self) -> Size { @tiles.sum(tile => tile.layers) }

// Each house comes with this much more mix than its walls hold.
const spare_percent = 15

// Returns the litres of mix that come with a house of this plan.
pub fn Plan.batch(self) -> Size {
  claim 100 * result <= 115 * @volume() < 100 * (result + 1)

  @volume() * (100 + spare_percent) / 100
}

// Returns where the nozzle starts, which is the first wall cell in reading order.
pub fn Plan.start(self) -> Spot? {
  claim if result is some(first) { @tile(first) is :wall }
  claim every spot: Spot {
    if @tile(spot) is :wall {
      result is some(first) and (first.y < spot.y or (first.y == spot.y and first.x <= spot.x))
    }
  }

  i = try @tiles.find(:wall)
  Spot { x: i % @width, y: i / @width }
}

// The track is the line of the walls, which runs on through doors and windows.
pub fn Plan.is_track(self, spot: Spot) -> Bool { @tile(spot) is not :floor }

// Returns the cells of the track, in reading order.
pub fn Plan.track(self) -> List<Spot> {
  claim every spot: Spot { result.has(spot) == @is_track(spot) }

  List
    .filled_by(@tiles.size, i => Spot { x: i % @width, y: i / @width })
    .filter(spot => @is_track(spot))
}

// A junction is a cell where three or four walls meet.
pub fn Plan.is_junction(self, spot: Spot) -> Bool {
  @is_track(spot) and Direction.all.count(way => @is_track(spot.toward(way))) >= 3
}

// These are the cells that a lap may have to cross without printing.
pub fn Plan.is_skippable(self, spot: Spot) -> Bool {
  @tile(spot) is :door | :window or @is_junction(spot)
}
