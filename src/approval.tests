// How one of the player's houses is approved, and when it's a draft again.
import ./playing { Player, backspace, down, escape, with_square }

test "a saved house is sixth on the menu, and is a draft until it scores 100" {
  var player = with_square()
  expect player.chosen() == "Square draft" and player.look().lines()[18].starts_with("   ► Square")
  expect player.look().lines()[12].ends_with(" " + "█".repeat(20))
  expect (player.app.job.plan.width, player.app.job.plan.depth) == (10, 7)

  player.print_laps(speed: 3)
  expect player.look().starts_with(" Square, from the south") and player.app.job.now == 900
  expect player.reads("Slumps", "30") and player.reads("Weak seams", "0")
  player.press(escape)
  expect player.chosen() == "Square ★☆☆ 83% draft"

  player.print_laps(speed: 2)
  expect player.app.job.now == 1260 and player.reads("Waste", "0 L")
  player.press(escape)
  expect player.chosen() == "Square ★★★ 100% approved"
}

test "a copy is a new draft with no score, and the built-in house keeps its own" {
  var player = Player {}
  player.print_laps(speed: 2)
  player.press(escape)
  player.press("e\r")
  expect player.look().contains("Name: _")
  player.press("Mine\r\r")
  expect player.reads("Wall", "0 of 160 L") and player.reads("Mix", "184 L")
  player.press(escape)
  expect player.chosen() == "Mine draft"
  player.press(down)
  expect player.chosen() == "Garden shed ★★★ 100%"
}

test "an approval outlasts a new name and an undone change, but not a saved one" {
  var player = with_square()
  player.print_laps(speed: 2)
  player.press(escape)
  player.press("e\r")
  expect player.look().contains("Name: Square_")
  player.press(backspace.repeat(6) + "quarry road\r")
  expect player.chosen() == "quarry road ★★★ 100% approved" and not player.session.has_quit()

  player.press("el3 u\r\r")
  expect player.chosen() == "quarry road ★★★ 100% approved"
  player.press("el3 \r\r")
  expect player.chosen() == "quarry road draft" and player.app.job.batch == 200
  player.press("el \r\r")
  expect player.chosen() == "quarry road draft" and player.app.job.batch == 207
  expect player.app.catalog.size() == 6
}

test "the same plan at another place on the board is still approved" {
  var player = with_square()
  player.print_laps(speed: 2)
  player.press(escape)
  lap = " " + "l".repeat(9) + "j".repeat(6) + "h".repeat(9) + "k".repeat(6) + " "
  player.press("e4" + lap + "1lllljj" + lap)
  expect player.board().starts_with("\n\n....@#########\n")
  player.press("\r\r")
  expect player.chosen() == "Square ★★★ 100% approved"
}

test "any keys on the menu and the board leave each score with the plan that earned it" (
  choices: [u8; 60],
) {
  set_time_limit(120s)
  keys = [
    "n",
    "e",
    "d",
    "y",
    "u",
    " ",
    "1",
    "3",
    "4",
    "lll",
    "j",
    "k",
    "\r",
    "\r",
    escape,
    backspace,
  ]
  var player = with_square()
  player.print_laps(speed: 2)
  approved = copy player.app.job.plan
  player.press(escape)
  for choice in choices {
    player.press(keys[choice % keys.size])
    houses = player.app.catalog
    scored =
      List.filled_by(houses.size(), place => place).filter(place => houses.best(place) is not none)
    expect scored == [] or (scored == [5] and houses.plan(5) == approved)
  }
}
