// Ordering mix, from the key to the report.
import ./playing { Player, at_house, at_the_board, down, escape, right, up, with_square }

const refusal = "Refused: a job has only 3 orders, and you've used them."

// Returns whether the report has these litres.
fn reports(edit player: Player, wall: Int, waste: Int, pumped: Int, ordered: Int) -> Bool {
  player.reads("Wall", "{wall} L")
    and player.reads("Waste", "{waste} L")
    and player.reads("Pumped", "{pumped} L")
    and player.reads("Ordered", "{ordered} L")
}

// Starts the square and waits through three purges. It then presses these keys, and laps clockwise
// at speed 3 until the job ends.
fn after_three_purges(keys: Str) -> Player {
  var player = with_square()
  player.press("\r " + right)
  player.wait_unseen(300)
  expect player.reads("Mix", "177 L")
  player.press(keys + " ")
  player.drive_laps(speed: 3, first_key: down)
  player
}

test "m orders 20 litres without starting the clock, and a fourth order is refused" {
  var player = at_house(:shed)
  expect player.reads("Orders left", "3") and player.look().contains("m order 20 L more")
  player.press(each("m", "M"))
  player.wait(10)
  expect player.reads("Mix", "204 L") and player.reads("Orders left", "2")
  expect player.reads("Tick", "0")

  player.press("mm")
  expect player.reads("Mix", "244 L") and player.reads("Orders left", "0")
  expect not player.look().contains(refusal)
  player.press("m")
  expect player.look().contains(refusal) and player.reads("Mix", "244 L")

  player.press(each("r", escape))
  player.press("\r")
  expect player.reads("Mix", "184 L") and player.reads("Orders left", "3")
  expect not player.look().contains(refusal)
}

test "m does nothing on the menu or the board, and is a letter in a name" {
  for keys in ["", "n lll"] {
    var player = Player {}
    player.press(keys)
    screen = player.look()
    player.press("m")
    expect player.look() == screen and player.app.job.ordered() == 0
  }

  var player = at_the_board("####")
  player.save_as("my farm")
  expect player.chosen() == "my farm draft"
}

test "a refusal stays for 3 seconds of the clock, and hides no other message" {
  var player = at_house(:shed)
  player.press("mmm " + right)
  player.wait_unseen(65)
  player.press("m")
  player.wait(1)
  expect player.look().contains(refusal) and player.look().contains("Clogged!")
  player.press("p")
  player.wait(70)
  expect player.look().contains(refusal) and player.look().contains("Paused.")
  player.press("p")
  player.wait(58)
  expect player.look().contains(refusal)
  player.wait(1)
  expect not player.look().contains(refusal)
}

test "the mix bar shows what's left of all that the job has been given" {
  var player = at_house(:shed)
  player.press(right)
  player.wait_unseen(5 * 92)

  // These are 92 of 184 litres, 112 of 204, 132 of 224 and 152 of 244.
  for filled in [10, 11, 12, 12] {
    expect player.look().lines()[3].ends_with(" " + "█".repeat(filled) + "·".repeat(19 - filled))
    player.press("m")
  }
}

test "orders neither put off a clog nor change a purge" {
  var player = at_house(:shed)
  player.press(" " + right)
  player.wait(30)
  player.press("m")
  player.wait(29)
  expect player.reads("Hose", "stiffening")
  player.wait(1)
  expect player.reads("Hose", "CLOGGED") and player.reads("Tick", "60")
  player.wait(10)
  player.press("m")
  player.wait(29)
  expect player.reads("Hose", "CLOGGED")
  player.wait(1)
  expect player.reads("Hose", "clear") and player.reads("Tick", "100")
  expect player.reads("Waste", "10 L") and player.reads("Mix", "214 L")
}

test "an order doesn't end a pause, and the job then runs on to a score that counts" {
  var player = at_house(:shed)
  player.press(right)
  player.wait_unseen(915)
  player.press("p")
  expect player.reads("Mix", "1 L")
  player.press("m")
  player.wait(10)
  expect player.look().contains("Paused.") and player.reads("Tick", "915")
  expect player.reads("Mix", "21 L")

  player.press("p")
  player.wait_unseen(2000)
  expect player.look().contains("The mix ran out") and player.app.job.now == 1020
  expect reports(edit player, 9, 195, 204, 20) and player.look().contains("5% ☆☆☆")
  player.press(escape)
  expect player.chosen() == "Garden shed ☆☆☆ 5%"
}

test "the report says that nothing was ordered, and m does nothing there" {
  var player = Player {}
  player.print_to_the_end()
  expect player.app.job.now == 920 and reports(edit player, 9, 175, 184, 0)
  screen = player.look()
  player.press("m")
  expect player.look() == screen and player.app.job.ordered() == 0
}

test "after three purges, the square's mix runs out before it has a roof" {
  var player = after_three_purges("")
  expect player.app.job.now == 1185 and player.look().contains("The mix ran out")
  expect player.reads("Slumps", "27") and player.reads("Never printed", "3")
  expect not player.look().contains("╰╯")
}

test "an order finishes the square, and doesn't change the mix that comes with it" {
  var player = after_three_purges("m")
  expect player.app.job.now == 1200 and player.look().contains("The walls are up")
  expect player.look().contains("╰╯") and player.reads("Slumps", "30")
  expect player.look().contains("83% ★☆☆") and reports(edit player, 180, 30, 210, 20)
  player.press(escape)
  player.press("e")
  expect player.reads("Mix", "207 L")
}

test "a 100 that took ordered mix is the square's best, but the menu says why it's still a draft" {
  // The square has 27 litres to spare.
  (waste, status) = each((27, "approved"), (28, "draft"))
  var player = with_square()
  player.press("\rzm" + up)
  player.wait_unseen(7 * waste)
  player.drive_laps(speed: 2)
  expect player.look().contains("Flawless") and reports(edit player, 180, waste, 180 + waste, 20)
  player.press(escape)
  expect player.chosen() == "Square ★★★ 100% {status}"
  expect player.look().contains("Score 100 from the usual mix to get it approved.")
    == (status == "draft")

  player.print_laps(speed: 2)
  player.press(escape)
  expect player.chosen() == "Square ★★★ 100% approved"
}
