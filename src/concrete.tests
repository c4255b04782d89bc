// Returns a stack whose layers were printed this many ticks apart.
fn after_laps(laps: [Ticks]) -> Stack {
  var stack = Stack.new(), now = 1000
  stack.print(now)
  for lap in laps {
    now += lap
    stack.print(now)
  }

  stack
}

fn slumps(laps: [Ticks]) -> List<Bool> { after_laps(laps).layers.map(layer => layer.is_slumped) }
fn seams(laps: [Ticks]) -> List<Bool> { after_laps(laps).layers.map(layer => layer.has_seam) }

test "the first layer is sound however late it comes" {
  expect after_laps([]).layers == [Layer { printed_at: 1000, has_seam: false }]
}

test "one tick decides a slump" {
  expect slumps([99]) == [true, false]
  expect slumps([100]) == [false, false]
}

test "one tick decides a seam" { expect seams([300, 301, 300]) == [false, false, true, false] }

test "laps that suit a low wall squash the bottom of a tall one" {
  expect slumps([150, 150, 150, 150]) == [false, false, false, false, false]
  expect slumps([150, 150, 150, 150, 150]) == [true, false, false, false, false, false]
}

test "a slump stays, but doesn't make the cell soft for ever" {
  expect slumps([10, 250]) == [true, false, false]
  expect not after_laps([10]).is_too_soft(1110)
  expect after_laps([10]).is_too_soft(1109)
}

type SteadyLap = Size where 160 <= it <= 300

test "laps of 8 to 15 seconds make a flawless wall" (laps: [SteadyLap; 5]) {
  expect after_laps(laps.map(lap => lap)).layers.all(layer => layer.is_sound())
}
