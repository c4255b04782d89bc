import ./concrete { Layer }
import ./houses { BuiltIn }
import ./playing { Player, at_house, letter_for, right }

test "a cell is soft, then ready, then drying, then cold" {
  var stack = Stack.new()
  stack.print(0)
  expect cure(stack, each(0, 99)) == :soft
  expect cure(stack, each(100, 240)) == :ready
  expect cure(stack, each(241, 300)) == :drying
  expect cure(stack, 301) == :cold
}

test "a tall wall stays soft for longer, but not for ever" {
  (height, ready_at) = each((2, 200), (3, 400), (4, 600), (5, 800))
  var stack = Stack.new()
  for tick in [0, 100, 200, 400, 600].first_items(height) { stack.print(tick) }
  expect cure(stack, ready_at - 1) == :soft and cure(stack, ready_at) == :ready
}

test "a sill that's half printed can be told from a wall, since a skip would stop for it" {
  var player = at_house(:shed)
  player.press(right)
  player.wait(35)
  expect player.look().contains(" 1   1 □ 1 □ 1 ") and player.look().contains("□ sill")
}

// The rest read the plan off the screen, and compare it with the job.

// Returns the background of each character on the screen, row by row.
fn backgrounds(frame: Frame) -> List<List<Color>> {
  frame.runs()
    .map(runs => runs.flat_map(run => List.filled(run.text.char_count(), run.style.background)))
}

// Prints on a copy of the stack, to find out.
fn takes_no_damage(stack: Stack, now: Int) -> Bool {
  var after = copy stack
  after.print(now)
  after.layers == stack.layers + [Layer { printed_at: now, has_seam: false }]
}

fn is_ready(site: Job, spot: Spot) -> Bool {
  stack = site.stack(spot)
  0 < stack.height() < site.plan.tile(spot).layers
    and takes_no_damage(stack, site.now)
    and takes_no_damage(stack, site.now + 60)
}

// Checks the plan and the gauge on the screen against the job, and returns how many cells are
// green.
pub fn check_plan(edit player: Player) -> Size {
  frame = player.frame()
  colors = backgrounds(frame)
  lines = frame.text().lines().map(line => line.pad_end(80).char_list())
  site = player.app.job
  var greens = 0
  for spot in site.plan.track().filter(spot => spot != site.nozzle.spot) {
    (column, row) = (29 - 2 * site.plan.width + 4 * spot.x, 11 - site.plan.depth + 2 * spot.y)
    is_green = colors[row][column] == paint.green
    expect (spot, is_green) == (spot, is_ready(site, spot))
    if is_green { greens += 1 }

    layers = site.stack(spot).layers
    marks = lines[row + 1][column..][..4]
    expect marks.has('≈') == layers.any(layer => layer.is_slumped)
    expect marks.has('╍') == layers.any(layer => layer.has_seam)
    if not layers.is_empty() { expect marks[1].to_digit(10) == layers.size }
  }

  expect frame.text().lines()[15].contains("ready")
    == (site.next_spot() is some(spot) and is_ready(site, spot))
  greens
}

test "at every tick of five laps, the green cells are those that are safe to print on" {
  set_time_limit(120s)
  var player = at_house(:shed)

  // At the higher speed, the nozzle comes back to cells that have only just hardened. From
  // its fourth lap on, it's back before any of them has.
  (gear_key, speed, green_laps) = each(("z", 2, 5), ("c", 4, 3))
  player.press(gear_key)
  for lap in 0..5 {
    var greens = 0
    player.lap(speed, (edit driver) => {
      driver.wait_unseen(1)
      greens += check_plan(edit driver)
    })

    expect (greens > 0) == (lap < green_laps)
  }
}

test "however a house is steered, the green cells are those that are safe to print on" (
  house: BuiltIn,
  moves: [(Direction, u8); 20],
) {
  set_time_limit(120s)
  var player = at_house(house)
  for (way, ticks) in moves {
    player.press(letter_for(way))
    player.wait_unseen(20 + ticks % 40)
    if player.is_printing() { _ = check_plan(edit player) }
  }
}
