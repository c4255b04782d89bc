const two_rooms = Plan("#W###\n#.#.#\n###D#")

test "a drawing is read row by row" {
  expect two_rooms.width == 5 and two_rooms.depth == 3
  expect two_rooms.tile(Spot { x: 0, y: 0 }) == :wall
  expect two_rooms.tile(Spot { x: 1, y: 0 }) == :window
  expect two_rooms.tile(Spot { x: 1, y: 1 }) == :floor
  expect two_rooms.tile(Spot { x: 3, y: 2 }) == :door
}

test "the track runs through doors and windows, and ends at the edge" {
  expect two_rooms.track().size == 13
  expect not two_rooms.is_track(Spot { x: each(-1, 5), y: 1 })
  expect not two_rooms.is_track(Spot { x: 0, y: each(-1, 3) })
}

test "a corner isn't a junction, but a branch is" {
  junctions = two_rooms.track().filter(spot => two_rooms.is_junction(spot))
  expect junctions == [Spot { x: 2, y: 0 }, Spot { x: 2, y: 2 }]
}

fn quantities(drawing: Str) -> (Int, Int, Spot?) {
  plan = Plan(drawing)
  (plan.volume(), plan.batch(), plan.start())
}

test "the mix is 15% more than the walls hold, and the nozzle starts on the first wall" {
  rest = "\n...#..#\n####..#\n#.....D\n##WW###"
  expect quantities("...####" + rest) == (106, 121, Spot { x: 3, y: 0 })
  expect quantities("...W###" + rest) == (102, 117, Spot { x: 4, y: 0 })
  expect quantities("##WD##") == (26, 29, Spot { x: 0, y: 0 })
  expect quantities("DW\n.#") == (8, 9, Spot { x: 1, y: 1 })
  expect quantities("DW") == (2, 2, none)
}
