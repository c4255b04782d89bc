import ./catalog { Catalog }
import ./job { Gear, Job, ticks_per_cell }
import ./plan { Direction }
import ./report { Report }

fn BuiltIn.job(self) -> Job { Catalog.new().job(Int(self)) }

// A gear, and one lap. "east:9" drives nine cells, "flow" opens or shuts it, and "skip" arms a
// skip.
fn solution(house: BuiltIn) -> (Gear, Str) {
  match house {
    :shed => (2, "east:9 south:6 west:9 north:6")
    :studio => (3, "east:7 south:3 flow skip north:3 east:3 south:6 west:10 north:6")
    :cottage => (3, "east:6 south:6 flow skip north:6 east:6 south:6 west:4 skip west:8 north:6")
    :bungalow => (
      4,
      """
        east:8 south:4 east:5 south:4 west:8 north:4 east:2 flow south:4 skip west:7 north:4
        east:4 flow skip west:4 north:4
        """,
    )
    :farmhouse => (
      4,
      """
        east:6 south:6 west:6 north:3 skip east:12 north:3 west:5 flow west:1 south:5 skip south:1
        east:6 north:2 flow west:12 skip north:4
        """,
    )
  }
}

// Drives one cell, and skips an opening that needs no concrete.
fn drive(edit site: Job, way: Direction) {
  next = site.nozzle.spot.toward(way)
  if site.plan.tile(next) is :door | :window and not site.needs_layer(next) and site.skip is :off {
    site.toggle_skip()
  }

  site.steer(way)
  for _ in 0..ticks_per_cell(site.gear) { _ = site.tick() }
}

fn after_six_laps(house: BuiltIn, gear: Gear) -> Job {
  var site = house.job()
  while site.gear < gear { site.shift_up() }
  while site.gear > gear { site.shift_down() }
  for _ in 0..6 {
    for word in solution(house).1.words() {
      match word.cut(':') {
        ("flow", none) => site.toggle_flow()
        ("skip", none) => site.toggle_skip()
        (name, count) => {
          way = Direction.from_name(name) else panic("a lap has a bad word")
          cells = count?.to_int() else panic("a lap has a bad count")
          for _ in 0..cells { drive(edit site, way) }
        }
      }
    }
  }

  site
}

test "every house can be printed with no flaw and no waste" {
  house = each(BuiltIn.all)
  site = after_six_laps(house, solution(house).0)
  expect site.is_over() and Report(site).score() == 100 and site.waste == 0
}

test "the slowest gear leaves seams in every house" {
  expect Report(after_six_laps(each(BuiltIn.all), 1)).seams > 0
}

test "the shed's report at each speed" {
  (gear, sound, slumps, seams) = each((1, 28, 0, 132), (3, 134, 26, 0), (5, 28, 132, 0))
  expect Report(after_six_laps(:shed, gear))
    == Report { planned: 160, sound, slumps, seams, missing: 0 }
}

test "the nozzle starts on a wall, and a hint fits on the screen" {
  house = each(BuiltIn.all)
  expect house.plan().tile(house.job().nozzle.spot) == :wall and house.hint.size <= 77
}
