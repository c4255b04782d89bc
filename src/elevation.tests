fn corners(side: Direction) -> List<(Int, Int)> {
  Elevation { side }.sights(Plan("##\n##"))
    .filter_map(sight => sight.map(seen => (seen.spot.x, seen.spot.y)))
}

test "each side reads from left to right for someone who stands there" {
  expect corners(:south) == [(0, 1), (1, 1)]
  expect corners(:east) == [(1, 1), (1, 0)]
  expect corners(:north) == [(1, 0), (0, 0)]
  expect corners(:west) == [(0, 0), (0, 1)]
}

test "a plain box needs only the four outside views" { expect all(Plan("###\n#.#\n###")).size == 4 }

test "an inside wall gets a cut that faces it" {
  expect all(Plan("######\n#.#..#\n#.#..#\n######"))[4..] == [Elevation { side: :east, cut: 3 }]
  expect all(Plan("###\n#.#\n###\n#.#\n###"))[4..] == [Elevation { side: :south, cut: 2 }]
}

test "every cell of any plan is in some view" (rows: [[Bool; 6]; 5]) {
  drawing = rows.map(row => row.map(is_wall => if is_wall { "#" } else { "." }).join("")).join("\n")
  site = Plan(drawing)
  views = all(site)
  for spot in site.track() { expect views.any(view => view.shows(site, spot)) }
}
