import ./catalog { Catalog, catalog_of }
import ./playing { Player, at_house, down, escape, right, up }

fn with_twenty_houses() -> Player {
  names = List.filled_by(20, i => "House number {101 + i}")
  Player { app: App(catalog_of(names.map(name => name[..]))) }
}

// Choosing a house.

test "the menu goes round the houses, and Esc comes back to it" {
  var player = Player {}
  player.press(up + "\r")
  expect player.look().starts_with(" Farmhouse") and player.reads("Waste", "0 L")
  player.press(escape)
  expect player.look().contains("► Farmhouse")
  player.press(down)
  expect player.look().contains("► Garden shed")
}

test "the list scrolls to each of 20 houses, with its preview, and says how many are out of sight" {
  var player = with_twenty_houses()
  expect player.look().contains("↓ 18 more") and not player.look().contains("↑ ")
  player.press(down.repeat(5))
  for i in 0..20 {
    expect player.chosen() == "House number {101 + i} draft"
    expect player.look().lines()[12].ends_with(" ████████" + "══".repeat(i % 11))
    if i == 19 {
      expect player.look().contains("↑ 18 more") and player.look().count("more") == 2
    }

    player.press(down)
  }

  expect player.chosen() == "Garden shed"
}

test "the next house after each one is the one below it, and after the last is the shed" {
  var player = with_twenty_houses()
  (moves, next) = each((down.repeat(4), "House number 101 draft"), (up, "Garden shed"))
  player.press(moves)
  player.print_to_the_end()
  player.press("\r")
  expect player.chosen() == next
}

// Scores.

test "six good laps earn three stars, which a worse try doesn't take away" {
  set_time_limit(120s)
  var player = at_house(:shed)
  player.press("z")
  for _ in 0..6 { player.lap(speed: 2, (edit driver) => driver.wait(1)) }
  expect player.look().contains("The walls are up. Flawless.")
  expect player.reads("Wall", "160 L") and player.reads("Waste", "20 L")
  player.press("rcc" + right)
  player.wait(3 * 184)
  expect player.look().contains("Condemned")
  player.press("\r")
  expect player.look().contains("Garden shed      ★★★ 100%") and player.look().contains("► Studio")
}

test "a score of 0 is shown beside its own house, and no other" {
  var player = at_house(:cottage)
  player.press(up)
  player.wait_unseen(2000)
  player.press(escape)
  expect player.look().contains("Cottage          ☆☆☆ 0%") and player.look().count("%") == 1
}

// Adding and deleting houses.

test "with 20 houses, a new one or a copy is refused before the board opens" {
  var player = with_twenty_houses()
  player.press(down + each("n", "e"))
  expect player.look().contains("You may have 20 houses") and player.chosen() == "Studio"
  player.press(up + up + "e")
  player.save_as("Last")
  expect player.chosen() == "Last draft" and not player.look().contains("You may have")
  player.press("dyn")
  player.sketch("####")
  player.save_as("Newest")
  expect player.chosen() == "Newest draft" and player.app.place == 24
}

test "d deletes one of your own houses after a y, and each score stays with its house" {
  var player = Player { app: App(catalog_of(["A", "B", "C"])) }
  player.press(up + up)
  player.print_to_the_end()
  player.press(escape)
  player.press(up)
  for answer in ["n", "d", "q", "r", "e", "\r", down, escape] {
    player.press("d")
    expect player.look().contains("Delete \"A\" and its score?")
    player.press(answer)
    expect player.chosen() == "A draft" and not player.look().contains("Delete")
    expect not player.session.has_quit()
  }

  player.press("ydy")
  expect player.chosen() == "B ☆☆☆ 15% draft"
  player.press(down)
  expect player.chosen() == "C draft"
  player.press("dY")
  expect player.chosen() == "B ☆☆☆ 15% draft"
  player.press("dy")
  expect player.chosen() == "Farmhouse" and player.app.catalog == Catalog.new()
}

test "d doesn't delete a built-in house, or its score" {
  var player = Player { app: App(catalog_of(["A"])) }
  player.press(down.repeat(each(0..5)))
  player.print_to_the_end()
  player.press(escape)
  before = copy player.app.catalog
  player.press("dy")
  expect player.look().contains("can't be deleted") and player.app.catalog == before
}
