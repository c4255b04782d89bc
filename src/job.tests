import random
import ./houses { BuiltIn }
import ./plan { Tile }

// A corridor of wall with a doorway in it.
fn corridor(batch: Litres = 100) -> Job { Job(Plan("###D#\n....."), batch) }

// Returns what went wrong in that time.
fn Job.run(edit self, ticks: Int) -> List<Mishap> {
  var mishaps = List<Mishap>()
  for _ in 0..ticks {
    if @tick() is some(mishap) { mishaps.push(mishap) }
  }

  mishaps
}

fn Job.heights(self) -> List<Size> { @stacks[..5].map(stack => stack.height()) }

test "each cell that the nozzle enters gets a layer, and a doorway gets a spill" {
  var job = corridor()
  job.steer(:east)
  expect job.run(20) == [:skippable_spill]
  expect job.heights() == [0, 1, 1, 0, 1]
  expect job.stacks[2].layers[0].printed_at == 10
  expect (job.wall(), job.waste, job.mix) == (3, 1, 96)
}

test "an open nozzle that stands still wastes a litre at each step" {
  var job = corridor()
  expect job.run(10) == [:puddle, :puddle]
  expect (job.wall(), job.waste, job.mix) == (0, 2, 98)
}

test "a shut nozzle moves without pumping" {
  var job = corridor()
  job.toggle_flow()
  job.steer(:east)
  expect job.run(20) == [] and job.nozzle.spot.x == 4 and job.mix == 100
}

test "doubling back squashes the fresh bead" {
  var job = corridor()
  job.steer(:east)
  _ = job.run(10)
  job.steer(:west)
  expect job.run(5) == [:slump(10)]
  expect job.stacks[1].layers[0].is_slumped
}

test "a cell's age runs from its own last layer" {
  var job = corridor()
  job.steer(:east)
  _ = job.run(315)
  job.steer(:west)
  expect job.run(20) == [:skippable_spill, :seam(315), :seam(325)]
  expect job.stacks[0].layers[0].is_sound()
}

test "a wall at full height takes no more" {
  var job = Job(Plan("#W"), 100)
  for _ in 0..3 {
    for way in [Direction.east, Direction.west] {
      job.steer(way)
      _ = job.run(5)
    }
  }

  expect job.stacks.map(stack => stack.height()) == [3, 2] and job.waste == 1
}

test "the gears stop at the slowest and the fastest" {
  var slow = corridor(), fast = corridor()
  for _ in 0..9 {
    slow.shift_down()
    fast.shift_up()
  }

  expect slow.run(33).size == 3 and fast.run(33).size == 11
}

test "each shift changes the speed by one gear" {
  (shifts, ticks) = each((-2, 11), (-1, 7), (0, 5), (1, 4), (2, 3))
  var job = corridor()
  for _ in 0..shifts { job.shift_up() }
  for _ in shifts..0 { job.shift_down() }
  expect job.run(ticks - 1) == [] and job.run(1) == [:puddle]
}

test "the job is over when the mix runs out" {
  var job = corridor(2)
  job.steer(:east)
  _ = job.run(100)
  expect job.is_over() and not job.is_complete() and job.now == 10
}

test "a job has three orders of 20 litres" {
  var job = corridor()
  for mix in [120, 140, 160] { expect job.order_mix() and job.mix == mix }
  expect not job.order_mix() and (job.mix, job.ordered(), job.pumped()) == (160, 60, 0)
}

test "an order keeps a job going, unless the mix has already run out" {
  (ticks, is_in_time, end) = each((9, true, 110), (10, false, 10))
  var job = corridor(2)
  _ = job.run(ticks)
  expect job.order_mix() == is_in_time
  _ = job.run(200)
  expect job.is_over() and job.now == end and job.pumped() == job.given()
}

test "orders change nothing but the mix, and it all adds up" (moves: [(Direction, u8); 20]) {
  var plain = corridor(1000), ordering = corridor(1000), ordered = 0
  for (way, choice) in moves {
    if choice % 5 == 0 and ordering.order_mix() { ordered += 20 }
    plain.steer(way)
    ordering.steer(way)
    if choice % 3 == 0 {
      plain.toggle_flow()
      ordering.toggle_flow()
    }

    expect ordering.run(choice % 100) == plain.run(choice % 100)
    expect (ordering.now, ordering.nozzle, ordering.stacks, ordering.hose, ordering.waste)
      == (plain.now, plain.nozzle, plain.stacks, plain.hose, plain.waste)
    expect ordering.wall() + ordering.waste + ordering.mix == 1000 + ordered
  }
}

test "the hose clogs on the 60th tick that the flow is shut" {
  var job = corridor()
  job.toggle_flow()
  expect job.run(59) == [] and job.run(1) == [:clog]
}

test "a purge holds the nozzle for 40 ticks, and wastes 10 litres" {
  var job = corridor()
  job.toggle_flow()
  _ = job.run(60)
  job.toggle_flow()
  job.steer(:east)
  _ = job.run(40)
  expect job.hose == hose.fresh and job.nozzle.spot.x == 0 and (job.waste, job.mix) == (10, 90)
  expect job.run(5) == [] and job.wall() == 1
}

test "opening the flow saves the hose only if something is pumped" {
  var job = corridor()
  job.toggle_flow()
  _ = job.run(55)
  job.toggle_flow()
  (open_ticks, is_saved) = each((4, false), (5, true))
  _ = job.run(open_ticks)
  job.toggle_flow()
  expect job.run(5) == if is_saved { [] } else { [:clog, :clog, :clog, :clog, :clog] }
}

test "opening the flow at the last moment is in time, though the next step comes later" {
  var job = corridor()
  job.shift_down()
  job.shift_down()
  job.toggle_flow()
  _ = job.run(59)
  job.toggle_flow()
  expect job.run(7) == [:puddle] and job.hose == hose.fresh
}

test "a clog makes the nozzle 40 ticks late" {
  var job = Job(Plan("#".repeat(14)), 100)
  job.toggle_flow()
  job.steer(:east)
  _ = job.run(13 * 5 + 40 - 1)
  expect job.nozzle.spot.x == 12 and job.run(1) == [] and job.nozzle.spot.x == 13
}

test "shutting the flow for each step alone still clogs the hose" {
  var job = corridor()
  job.shift_down()
  job.shift_down()

  // The flow is first shut in tick 11, so tick 77 is the first shut one that's 60 or more into it.
  for step in 1..=7 {
    expect job.run(10) == []
    job.toggle_flow()
    expect job.run(1) == if step < 7 { [] } else { [:clog] }
    job.toggle_flow()
  }

  expect job.mix == 100
}

test "letting a skip shut the flow at each step still clogs the hose" {
  var job = Job(Plan("#DD#"), 100)

  // The nozzle goes to and fro in the doorway. The flow is first shut in tick 5.
  for step in 1..=13 {
    job.toggle_skip()
    job.steer(if job.nozzle.spot.x < 2 { :east } else { :west })
    expect job.run(5) == if step < 13 { [] } else { [:clog] }
    job.toggle_flow()
  }

  expect job.mix == 100
}

test "a job that's left shut purges all of its mix, and no more" {
  var job = corridor(13)
  job.toggle_flow()
  _ = job.run(1000)
  expect job.is_over() and job.waste == 13
}

test "a skip crosses one whole opening, and no more" {
  var job = Job(Plan("##DD#W#"), 100)
  job.toggle_skip()
  job.steer(:east)
  expect job.run(30) == []
  expect job.stacks.map(stack => stack.height()) == [0, 1, 0, 0, 1, 1, 1]
}

// Starts a job with x and right.
fn skipping_east(drawing: Str) -> Job {
  var job = Job(Plan(drawing), 1000)
  job.toggle_skip()
  job.steer(:east)
  job
}

test "a skip over a door prints the sill beside it, until that's finished" {
  var job = skipping_east("###DW###")
  _ = job.run(35)
  expect (job.wall(), job.stacks[4].height(), job.waste) == (6, 1, 0)

  job.steer(:west)
  _ = job.run(20)
  expect job.stacks[4].layers[1].printed_at == 50 and job.waste == 1
  _ = job.run(15)
  job.toggle_skip()
  job.steer(:east)
  _ = job.run(25)
  expect (job.now, job.wall(), job.waste) == (95, 15, 1)
}

test "a skip leaves one window or junction bare, and prints the next" {
  (drawing, ticks, top_row) = each(
    ("##D###\n...#..", 25, "010111"),
    ("##WWDW##", 35, "01000111"),
    ("##############\n##############", 65, "00111111111111"),
    ("###WW##\n...#...", 30, "0110011"),
    ("##WD###", 30, "0100111"),
  )

  var job = skipping_east(drawing)
  expect job.run(ticks) == [] and job.waste == 0
  expect job.stacks[..top_row.size].map(stack => "{stack.height()}").join("") == top_row
}

test "a skip that stops at a dead end clogs" {
  var job = skipping_east("####D")
  expect job.run(78) == [] and job.run(1) == [:clog]
}

// Returns all the cells of the one door, window or junction that's at this spot.
fn whole_of(plan: Plan, spot: Spot) -> List<Spot> {
  var cells: List<Spot> = [spot]
  if plan.tile(spot) is :wall { return cells }
  for _ in plan.tiles {
    for other in plan.track() {
      is_beside = cells.any(cell => (cell.x - other.x).abs() + (cell.y - other.y).abs() == 1)
      if is_beside and plan.tile(other) == plan.tile(spot) { cells.push_unique(other) }
    }
  }

  cells
}

test "on any plan, a skip shuts the flow over what was skipped, and then what needs no layer" {
  var rng = random.new(1), met = Set<(Tile, Bool)>()
  for _ in 0..200 {
    rows =
      List.filled_by(3, _ => List.filled_by(3, _ => ["#", "#", "W", "W", "D", "."][rng.below(6)]))
    plan = Plan(rows.map(row => "#" + row.join("")).join("\n"))
    var job = Job(plan, 1000), skipped = List<Spot>()
    for _ in 0..150 {
      if rng.below(3) == 0 { job.toggle_skip() }
      if rng.below(10) == 0 { job.toggle_flow() }
      job.steer(Direction.all[rng.below(4)])
      before = copy job
      _ = job.run(5)
      spot = job.nozzle.spot
      if spot == before.nozzle.spot or before.skip is :off { continue }

      can_skip = plan.tile(spot) is :door | :window or plan.is_junction(spot)
      if before.skip is :armed {
        if can_skip { skipped = whole_of(plan, spot) }
        expect job.is_open == (before.is_open and not can_skip)
      } else if skipped.has(spot) {
        expect not job.is_open
      } else {
        skipped.clear()
        is_finished = before.stack(spot).height() == plan.tile(spot).layers
        expect job.is_open == not (can_skip and is_finished)
        if can_skip { met.add((plan.tile(spot), is_finished)) }
      }
    }
  }

  // Skips ran on into doors, and into windows and junctions that were finished or not.
  expect met.size == 5
}

test "in a built-in house, a skip never runs on into another door, window or junction" {
  plan = each(BuiltIn.all).plan()
  for spot in plan.track().filter(spot => plan.is_skippable(spot)) {
    next = Direction.all.map(way => spot.toward(way)).filter(next => plan.is_skippable(next))
    expect next.all(cell => whole_of(plan, spot).has(cell))
  }
}

test "a skip with the flow shut opens it just past the junction" {
  var job = Job(Plan("#####\n..#.."), 100)
  job.toggle_flow()
  job.toggle_skip()
  job.steer(:east)
  expect job.run(20) == [] and job.heights() == [0, 0, 0, 1, 1]
}

test "a skip can be called off" {
  var job = corridor()
  job.toggle_skip()
  job.toggle_skip()
  job.steer(:east)
  expect job.run(20) == [:skippable_spill]
}

test "a turn that's waiting doesn't take a skipping nozzle off the wall" {
  var job = Job(Plan("#DD#######\n.........#"), 100)
  job.toggle_skip()
  job.steer(:east)
  _ = job.run(5)
  job.steer(:south)
  expect job.run(45) == [] and job.nozzle.spot == Spot { x: 9, y: 1 }
}

test "only the latest turn is remembered" {
  var job = Job(Plan("##\n#."), 100)
  job.steer(:east)
  job.steer(:south)
  expect job.run(10) == [:puddle] and job.nozzle.spot == Spot { x: 0, y: 1 }
}

test "a second x doesn't end a crossing, but space does" {
  var job = Job(Plan("#DDD#"), 100)
  job.toggle_skip()
  job.steer(:east)
  _ = job.run(5)
  job.toggle_skip()
  expect job.run(5) == [] and job.skip is :crossing(_)
  job.toggle_flow()
  expect job.skip is :off and job.run(5) == [:skippable_spill]
}

test "the nozzle starts on the first wall, and not on the floor, a door or a window" {
  expect Job(Plan(".DW#\n####"), 100).nozzle.spot == Spot { x: 3, y: 0 }
}
