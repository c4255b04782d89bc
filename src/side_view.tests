import ./plan { Direction, Plan, Spot }

fn texts(laps: [Size], tile: Tile) -> List<Text> {
  var stack = Stack.new(), now = 0
  for lap in laps {
    now += lap
    stack.print(now)
  }

  cell_courses(stack, tile, paint.cement).map(course => course.text)
}

test "a seam is drawn at its joint, and a slump lowers the wall" {
  expect texts([0, 400, 10, 400, 10, 400], :wall)
    == ["▁▁▁▁", "████", "≈╍╍≈", "▁▁▁▁", "████", "≈╍╍≈", "▁▁▁▁", "████", "╍╍╍╍", "████"]
}

test "a window stands on its sill, even one that's slumped or unfinished" {
  expect texts([0, 10], :window)[..4] == ["≈≈≈≈", "▁▁▁▁", "████", " / │"]
  expect texts([0], :window)[..5] == ["▁▁▁▁", "████", "· · ", "· · ", " / │"]
}

test "each view draws every flaw in the cells that it shows" (turns: [Direction; 60]) {
  var site = Job(Plan("##W####\n#..#..#\n####..#\n#..#..#\n#D#####"), 1000)
  for turn in turns {
    site.steer(turn)
    for _ in 0..25 { _ = site.tick() }
  }

  for view in elevation.all(site.plan) {
    var screen = paint.blank_screen()
    draw(edit screen, site, view)
    shown = site.plan.track().filter(spot => view.shows(site.plan, spot))
    layers = shown.flat_map(spot => site.stack(spot).layers)
    both = screen.text().count("≈╍╍≈")
    rest = screen.text().replace("≈╍╍≈", " ")
    expect both + rest.count("≈≈≈≈") == layers.count(layer => layer.is_slumped)
    expect both + rest.count("╍╍╍╍") == layers.count(layer => layer.has_seam)
  }
}

fn has_roof(site: Job) -> Bool {
  var screen = paint.blank_screen()
  draw(edit screen, site, Elevation { side: :south })
  screen.text().contains("╰╯")
}

test "a house gets its roof only if no layer is missing, however flawed it is" {
  (batch, is_enough) = each((47, false), (48, true))
  var site = Job(Plan("####\n####"), batch)
  for _ in 0..6 {
    for way in [Direction.east, :east, :east, :south, :west, :west, :west, :north] {
      expect not has_roof(site)
      site.steer(way)
      for _ in 0..5 { _ = site.tick() }
    }
  }

  expect site.is_over() and has_roof(site) == is_enough
}

test "a roof of any width narrows toward its ridge, and stays in the middle of its walls" {
  site = Job(Plan(List.filled(each(1..=9), "#".repeat(each(1..=14))).join("\n")), 1)
  var screen = paint.blank_screen(), below = 0
  draw(edit screen, site, Elevation { side: each(Direction.south, :east) })
  rows = screen.text().lines()[3..7].reversed().filter(row => not row.is_blank())
  expect rows.size >= 2
  for row in rows {
    left = row.find('/') else panic("a row of the roof has no left side")
    expect left + row.trim_end().char_count() == 58 and (below == 0 or left > below)
    below = left
  }
}
