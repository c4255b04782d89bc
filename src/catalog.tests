import ./plan { Direction }

const block: Design = Plan("##\n##")
const row: Design = Plan("##WD##")

fn Catalog.names(self) -> List<Text> { List.filled_by(@size(), place => @name(place)) }

// Unless it's given one plan for them all, each house is a row of four walls, and then a window for
// each house before it, up to ten.
pub fn catalog_of(names: [Str], plan: Design? = none) -> Catalog {
  var houses = Catalog.new()
  for i, name in names {
    houses.add(name, plan else Plan("####" + "W".repeat(i % 11))) catch _ {
      panic("a name was refused")
    }
  }

  houses
}

// Prints the block in laps with the flow shut for this many ticks before each cell. It first
// places the orders, and stands still to waste some litres.
fn printed_block(rest: Int, orders: Int = 0, waste: Int = 0) -> Job {
  var site = Job(block, block.batch())
  for _ in 0..orders { _ = site.order_mix() }
  while site.waste < waste { _ = site.tick() }
  while not site.is_over() {
    for way in [Direction.east, :south, :west, :north] {
      site.toggle_flow()
      for _ in 0..rest { _ = site.tick() }
      site.toggle_flow()
      site.steer(way)
      for _ in 0..5 { _ = site.tick() }
    }
  }

  site
}

const flawless = printed_block(45)
const slumped = printed_block(0)

test "the player's houses follow the built-in five, oldest first" {
  houses = catalog_of(["Zoo", "Arch"], block)
  expect houses.names()
    == ["Garden shed", "Studio", "Cottage", "Bungalow", "Farmhouse", "Zoo", "Arch"]
  expect houses.plan(4) == BuiltIn.farmhouse.plan() and houses.plan(5) == block
  expect not is_own(4) and is_own(5)
}

test "a name has 1 to 16 characters, and differs from every other, ignoring case" {
  (name, why) = each(
    ("", BadName.empty),
    ("   ", :empty),
    ("seventeen letters", :too_long),
    (" garden SHED ", :taken),
    ("hut", :taken),
  )

  var houses = catalog_of(["Hut", "Barn"], block)
  expect houses.add(name, row) fails why
  expect houses.change(6, name, row) fails why
  expect houses == catalog_of(["Hut", "Barn"], block)
}

test "outer spaces are dropped before a name is measured" {
  expect catalog_of(["Garden shed 2", "  sixteen  letters ", "?"], block).names()[5..]
    == ["Garden shed 2", "sixteen  letters", "?"]
}

test "a house is a draft until it scores 100, and a worse try doesn't take that away" {
  var houses = catalog_of(["Hut"], block)
  houses.record(5, slumped)
  expect houses.best(5) == 16 and not houses.is_approved(5)
  houses.record(5, flawless)
  houses.record(5, slumped)
  expect houses.best(5) == 100 and houses.is_approved(5)
}

test "a flawless print approves a house only if it pumped no more than the usual mix" {
  // The block has 24 litres of wall, and 3 to spare.
  (waste, is_approved) = each((0, true), (3, true), (4, false), (23, false))
  var houses = catalog_of(["Hut"], block)
  houses.record(5, printed_block(45, orders: each(1, 3), waste: waste))
  expect houses.best(5) == 100 and houses.is_approved(5) == is_approved
}

test "a draft that scored 100 on ordered mix can still be approved, and then stays so" {
  topped_up = printed_block(45, orders: 1, waste: 4)
  var houses = catalog_of(["Hut"], block)
  houses.record(5, topped_up)
  houses.record(5, slumped)
  houses.change(5, "Barn", block)
  expect houses.best(5) == 100 and not houses.is_approved(5)
  houses.record(5, flawless)
  houses.record(5, topped_up)
  expect houses.is_approved(5)
}

test "a new name keeps the score, but a new plan clears it for good" {
  var houses = catalog_of(["Hut"], block)
  houses.record(5, flawless)
  houses.change(5, each("Hut", "HUT", "Barn"), block)
  expect houses.is_approved(5)
  for plan in [row, block] {
    houses.change(5, "Hut", plan)
    expect houses.plan(5) == plan and houses.best(5) is none and not houses.is_approved(5)
  }
}

test "a score stays with its own house when another is deleted or has the same plan" {
  var houses = catalog_of(["A", "B", "C"], block)
  houses.record(6, flawless)
  houses.delete(5)
  expect houses.names()[5..] == ["B", "C"] and houses.best(5) == 100 and houses.best(6) is none
  houses.delete(5)
  houses.add("B", block)
  expect houses == catalog_of(["C", "B"], block)
}

test "there's room for 20 houses" {
  var houses = Catalog.new()
  for number in 0..20 {
    expect not houses.is_full()
    houses.add("{number}", block)
  }

  expect houses.is_full()
}
