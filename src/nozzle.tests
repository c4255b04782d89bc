const rooms = Plan("""
  ##########
  #......#.#
  #......#.#
  #......#.#
  ##########
  """)

fn at(x: Int, y: Int) -> Spot { Spot { x, y } }

fn after_steps(take nozzle: Nozzle, steps: Int, keeps_to_walls: Bool) -> Nozzle {
  for _ in 0..steps { _ = nozzle.step(rooms, keeps_to_walls) }
  nozzle
}

test "the nozzle runs to the end of a wall and stops" {
  start = Nozzle { spot: at(7, 0), turn: :south }
  expect after_steps(start, 20, each(true, false)) == Nozzle { spot: at(7, 4) }
}

test "with the flow open, a turn waits for the next wall that goes that way" {
  start = Nozzle { spot: at(1, 0), heading: :east, turn: :south }
  expect after_steps(start, 7, true) == Nozzle { spot: at(7, 1), heading: :south }
}

test "with the flow shut, a turn waits only for a wall that's near" {
  near = Nozzle { spot: at(3, 0), heading: :east, turn: :south }
  expect after_steps(near, 5, false).spot == at(7, 1)
  expect after_steps(Nozzle { ..near, spot: at(2, 0) }, 1, false).spot == at(2, 1)
}

test "crossing a room, it stops on the far wall or turns along it" {
  start = Nozzle { spot: at(4, 2), heading: :east }
  expect after_steps(start, 9, false) == Nozzle { spot: at(7, 2) }
  expect after_steps(Nozzle { ..start, turn: :north }, 4, false).spot == at(7, 1)
}

test "it turns back at once" {
  start = Nozzle { spot: at(4, each(0, 2)), heading: :east, turn: :west }
  expect after_steps(start, 1, each(true, false)).spot.x == 3
}

test "a turn that can't be taken is forgotten when it stops" {
  start = Nozzle { spot: at(7, 0), heading: :east, turn: :north }
  expect after_steps(start, 3, each(true, false)) == Nozzle { spot: at(9, 0) }
}

test "with the flow open, no steering takes it off the walls" (turns: List<Direction?>) {
  var nozzle = Nozzle { spot: at(7, 0) }
  for turn in turns {
    nozzle.turn = turn else nozzle.turn
    _ = nozzle.step(rooms, true)
    expect rooms.is_track(nozzle.spot)
  }
}

test "with the flow shut, it leaves the wall at once from a standstill" {
  expect after_steps(Nozzle { spot: at(5, 0), turn: :south }, 1, false).spot == at(5, 1)
}

test "with the flow shut, a turn doesn't wait for a wall that it would stop short of" {
  var nozzle = Nozzle { spot: at(0, 0), heading: :east, turn: :south }
  _ = nozzle.step(Plan("##.#\n...#"), false)
  expect nozzle.spot == at(0, 1)
}
