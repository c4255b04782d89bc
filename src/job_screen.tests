import random
import ./houses { BuiltIn }
import ./plan { Direction, Tile }
import ./playing { Player, at_house, down, left, right, up }

test "the screen shows the plan and the keys" {
  var player = at_house(:shed)
  screen = player.look()
  expect screen.contains("Garden shed") and screen.contains("door") and screen.contains("q quit")
}

// The clock.

test "the clock waits for the first move, and then ticks 20 times a second" {
  var player = at_house(:shed)
  player.wait(10)
  expect player.reads("Tick", "0")
  player.press(each(right, "l", "L"))
  player.wait(20)
  expect player.reads("Tick", "20")
    and player.reads("Wall", "4 of 160 L")
    and player.reads("Mix", "180 L")
}

test "the clock stops while the game is paused or the window is too small" {
  var player = at_house(:shed)
  player.press(right + "p")
  player.wait(10)
  player.press("p")
  player.resize(40, 10)
  player.wait(10)
  player.resize(100, 30)
  player.wait(3)
  expect player.app.job.now == 3
}

// The gauges.

test "the flow and the speed have keys" {
  var player = at_house(:shed)
  player.press(" ccz")
  expect player.reads("Flow", "SHUT") and player.reads("Speed", "4 of 5")
}

test "the hose warns before it clogs" {
  var player = at_house(:shed)
  player.press(" " + right)
  player.wait(59)
  expect player.reads("Hose", "stiffening")
  player.wait(1)
  expect player.reads("Hose", "CLOGGED") and player.look().contains("Clogged!")
}

test "the gauge is about the cell that the nozzle will enter, even if a turn is waiting" {
  var player = at_house(:shed)
  for (key, ticks) in [(right, 45), (down, 30), (left, 45), (up, 30), (right, 10)] {
    player.press(key)
    player.wait(ticks)
  }

  expect player.reads("ready", "145 ticks")
  player.press(left)
  expect player.reads("soft", "5 ticks")
  player.wait(5)
  expect player.look().contains("Slump! Back after 10 ticks")
}

// Skips.

test "x arms a skip, which shows on the nozzle" {
  var player = at_house(:shed)
  player.press("x")
  expect player.reads("Flow", "will skip") and player.look().contains("╚xx╝")
}

test "the gauges follow a skip that begins with the flow shut, through a pause" {
  var player = at_house(:shed)
  player.press(" x")
  expect player.reads("Flow", "SHUT to skip")
  player.press(right)
  player.wait(22)
  expect player.reads("Tick", "22") and player.reads("Flow", "skipping")
  expect player.reads("Hose", "stiffening") and player.reads("Wall", "0 of 160 L")

  player.press("p")
  expect player.look().contains("Paused.")
  player.press(right)
  player.wait(10)
  expect player.reads("Tick", "32") and player.reads("Flow", "open")
  expect player.reads("Hose", "clear") and player.reads("Wall", "1 of 160 L")
}

test "x leaves both cells of the shed's top window bare" {
  var player = at_house(:shed)
  player.press("x" + right)
  player.wait_unseen(45)
  expect player.reads("Wall", "7 of 160 L") and player.reads("Waste", "0 L")
  expect player.app.job.stacks[4..6].all(stack => stack.height() == 0)
}

test "a shed with a window beside its door can be printed with no flaw and no waste" {
  var player = Player {}
  player.press("e")
  player.mark(2, 6, "2")
  expect player.board().ends_with("\n##WDD#####")
  player.save_as("Mine")
  player.press("\rz")
  player.drive_laps(speed: 2, count: 2, skip_before: [left])
  player.drive_laps(speed: 2, count: 4, skip_before: [right, left])
  expect player.look().contains("The walls are up") and player.app.job.now == 1260
  expect player.reads("Sound", "100% ★★★") and player.reads("Waste", "0 L")
}

// Messages.

test "a slump is reported with its ticks, and r starts again" {
  var player = at_house(:shed)
  player.press(down)
  player.wait(15)
  player.press(up)
  player.wait(5)
  expect player.look().contains("Slump! Back after 10 ticks") and player.reads("soft", "15 ticks")
  player.press("r")
  expect player.reads("Wall", "0 of 160 L")
}

test "a seam is reported with its ticks and the limit" {
  var player = at_house(:shed)
  player.press(right)
  player.wait_unseen(346)
  player.press(left)
  player.wait(4)
  expect player.reads("Tick", "350")
  expect player.look().lines()[21] == " Weak seam! Back after 310 ticks, and 300 is the limit."
}

test "a mishap's message stays for 3 seconds" {
  var player = at_house(:shed)
  player.press("zz" + up)
  player.wait(11)
  player.press(right)
  player.wait(59)
  expect player.look().contains("Standing still")
  player.wait(1)
  expect not player.look().contains("Standing still")
}

test "a spill on the floor doesn't call for x, which can't skip the floor" {
  var player = at_house(:shed)
  player.press(right)
  player.wait(10)
  player.press(" " + down)
  player.wait(5)
  player.press(" ")
  player.wait(5)
  expect player.reads("Waste", "1 L") and player.look().contains("Spilled")
  expect not player.look().contains("Press x")
}

// Returns whether a skip that's armed now would save the litre that the coming tick wastes.
fn would_skip_save(site: Job) -> Bool {
  var tried = copy site
  if tried.skip is :off { tried.toggle_skip() }
  _ = tried.tick()
  tried.waste == site.waste
}

test "on any kind of cell, a spill calls for x exactly when x would have saved it" {
  set_time_limit(120s)
  var rng = random.new(1), spilled_on = List<Tile>()
  for house in BuiltIn.all {
    var player = at_house(house)
    player.press(right)
    while player.is_printing() {
      if rng.below(8) == 0 { player.app.steer(Direction.all[rng.below(4)]) }
      if rng.below(40) == 0 { player.app.toggle_flow() }
      if rng.below(80) == 0 { player.app.toggle_skip() }
      before = copy player.app.job
      player.wait_unseen(1)
      spot = player.app.job.nozzle.spot
      has_spilled = player.app.job.waste > before.waste and spot != before.nozzle.spot
      if has_spilled and player.is_printing() {
        message = player.look().lines()[21]
        expect message.contains("Spilled")
        expect (spot, message.contains("Press x")) == (spot, would_skip_save(before))
        spilled_on.push_unique(before.plan.tile(spot))
      }
    }
  }

  expect Tile.all.all(tile => spilled_on.has(tile))
}
