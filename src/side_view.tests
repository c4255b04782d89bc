import random
import ./houses { BuiltIn }
import ./plan { Direction, Plan, Spot }
import ./playing { Player, at_house, at_the_board, left, letter_for, right }
import ./top_view { check_plan }

fn texts(laps: [Size], tile: Tile) -> List<Text> {
  var stack = Stack.new(), now = 0
  for lap in laps {
    now += lap
    stack.print(now)
  }

  cell_courses(stack, tile, paint.cement).map(course => course.text)
}

test "a seam is drawn at its joint, and a slump lowers the wall" {
  expect texts([0, 400, 10, 400, 10, 400], :wall)
    == ["▁▁▁▁", "████", "≈╍╍≈", "▁▁▁▁", "████", "≈╍╍≈", "▁▁▁▁", "████", "╍╍╍╍", "████"]
}

test "a window stands on its sill, even one that's slumped or unfinished" {
  expect texts([0, 10], :window)[..4] == ["≈≈≈≈", "▁▁▁▁", "████", " / │"]
  expect texts([0], :window)[..5] == ["▁▁▁▁", "████", "· · ", "· · ", " / │"]
}

test "each view draws every flaw in the cells that it shows" (turns: [Direction; 60]) {
  var site = Job(Plan("##W####\n#..#..#\n####..#\n#..#..#\n#D#####"), 1000)
  for turn in turns {
    site.steer(turn)
    for _ in 0..25 { _ = site.tick() }
  }

  for view in elevation.all(site.plan) {
    var screen = paint.blank_screen()
    draw(edit screen, site, view)
    shown = site.plan.track().filter(spot => view.shows(site.plan, spot))
    layers = shown.flat_map(spot => site.stack(spot).layers)
    both = screen.text().count("≈╍╍≈")
    rest = screen.text().replace("≈╍╍≈", " ")
    expect both + rest.count("≈≈≈≈") == layers.count(layer => layer.is_slumped)
    expect both + rest.count("╍╍╍╍") == layers.count(layer => layer.has_seam)
  }
}

fn has_roof(site: Job) -> Bool {
  var screen = paint.blank_screen()
  draw(edit screen, site, Elevation { side: :south })
  screen.text().contains("╰╯")
}

test "a house gets its roof only if no layer is missing, however flawed it is" {
  (batch, is_enough) = each((47, false), (48, true))
  var site = Job(Plan("####\n####"), batch)
  for _ in 0..6 {
    for way in [Direction.east, :east, :east, :south, :west, :west, :west, :north] {
      expect not has_roof(site)
      site.steer(way)
      for _ in 0..5 { _ = site.tick() }
    }
  }

  expect site.is_over() and has_roof(site) == is_enough
}

test "a roof of any width narrows toward its ridge, and stays in the middle of its walls" {
  site = Job(Plan(List.filled(each(1..=9), "#".repeat(each(1..=14))).join("\n")), 1)
  var screen = paint.blank_screen(), below = 0
  draw(edit screen, site, Elevation { side: each(Direction.south, :east) })
  rows = screen.text().lines()[3..7].reversed().filter(row => not row.is_blank())
  expect rows.size >= 2
  for row in rows {
    eave = row.find('/') else panic("a row of the roof has no left side")
    expect eave + row.trim_end().char_count() == 58 and (below == 0 or eave > below)
    below = eave
  }
}

// The rest play a job to its end, and read each layer off the report's screen.

// Wanders along the walls until the job ends. It sometimes doubles back, so it leaves slumps as
// well as seams.
fn after_wandering(take player: Player, seed: u8 = 1) -> Player {
  var rng = random.new(seed)
  while not player.has_finished() {
    here = player.app.job.nozzle
    ways = Direction.all.filter(way => player.app.job.plan.is_track(here.spot.toward(way)))
    onward = ways.filter(way => here.spot.toward(way).toward(here.heading else way) != here.spot)
    choices = if onward.is_empty() or rng.below(15) == 0 { ways } else { onward }
    player.app.steer(choices[rng.below(choices.size)])
    player.wait_unseen(5)
  }

  player
}

// Each layer from the ground up, as "o" if it's sound, "s" for a slump, "c" for a cold seam and "b"
// for both.
fn printed_layers(stack: Stack) -> Text {
  stack.layers
    .map(layer => match (layer.is_slumped, layer.has_seam) {
      (false, false) => "o"
      (true, false) => "s"
      (false, true) => "c"
      (true, true) => "b"
    })
    .join("")
}

table drawn_layer(course: Str) -> Text {
  "▁▁▁▁" => "o"
  "≈≈≈≈" => "s"
  "╍╍╍╍" => "c"
  "≈╍╍≈" => "b"
  else   => ""
}

// Reads the same letters off a side view, for each cell from left to right that has a layer.
fn drawn_layers(screen: Str) -> List<Text> {
  rows = screen.lines()[7..19].reversed().map(line => line.pad_end(80).char_list())
  roof = screen.lines()[6].char_list()
  first = (roof.find_where(char => char != ' ') else panic("there's no roof")) + 1
  List
    .filled_by(
      (58 - first) / 4,
      cell => rows
        .map(row => drawn_layer(row[first + 4 * cell..][..4].map(char => "{char}").join("")))
        .join(""),
    )
    .filter(layers => not layers.is_empty())
}

// Returns the cells that the small plan picks out, from left to right for someone at that side.
fn marked_cells(screen: Str, track: [Spot]) -> List<Spot> {
  lines = screen.lines()
  side = Direction.all.first_where(way => lines[0].contains(way.name)) else panic("it has no side")
  track
    .filter(spot => lines[11 + spot.y].char_list()[62 + spot.x] == '█')
    .sorted_by(spot => spot.x * side.dy - spot.y * side.dx)
}

// Goes round the views with this key, checks each against the job, and returns the layers that the
// cuts showed.
fn Player.check_views(edit self, key: Str) -> Text {
  var seen = Set<Spot>(), cut_layers = ""
  site = copy @app.job
  first = @look()
  for _ in 0..30 {
    screen = @look()
    cells = marked_cells(screen, site.plan.track())
    printed =
      cells.map(spot => printed_layers(site.stack(spot))).filter(text => not text.is_empty())
    expect drawn_layers(screen) == printed
    seen.extend(cells)
    expect screen.contains("cut open") == (@app.view_index >= 4)
    if screen.contains("cut open") { cut_layers.add(printed.join("")) }
    @press(key)
    if @look() == first { break }
  }

  expect @look() == first and seen == Set.of(site.plan.track())
  cut_layers
}

// Saves what's on the board under the longest name, prints it badly, and checks its side views.
fn check_printing(take player: Player, seed: u8) {
  player.save_as("Sixteen letters!")
  player.press("\r")
  expect player.app.job.plan.tile(player.app.job.nozzle.spot) is :wall
  _ = check_plan(edit player)
  var printed = after_wandering(player, seed)
  _ = printed.check_views(right)
}

test "the arrow keys reach views that show every layer of every wall, inside or out" {
  house = each(BuiltIn.all)
  var player = after_wandering(at_house(house))
  cut_layers = player.check_views(each(right, left))

  // The shed alone has no inside wall. In the others, the cuts had both kinds of flaw to show.
  expect house is :shed or (cut_layers.contains("s") and cut_layers.contains("c"))
}

test "the narrowest, the fullest and the most hidden houses print, and show every layer" {
  set_time_limit(120s)
  drawing = each(
    "####",
    "#\n#\n#\n#",
    "##\n##",
    "#".repeat(14),
    "#\n".repeat(9),
    "DDDDDD\nD####D\nDDDDDD",
    ".W.\nW#W\nW#W\nW#W\nW#W\n.W.",
    "##############\n".repeat(9),
    "##############\n" + "#.#.#.#.#.#.#.\n".repeat(8),
  )

  check_printing(at_the_board(drawing), 1)
}

test "whatever is drawn in one stroke prints, and shows every layer" (
  strokes: [(Direction, u8); 12],
  seed: u8,
) {
  set_time_limit(120s)
  var player = at_the_board()
  player.press("llllljjjj ")
  for (way, choice) in strokes {
    player.press(["1", "1", "2", "3"][choice % 4] + letter_for(way).repeat(1 + choice % 7))
  }

  // This makes sure of four walls.
  player.press("1lhjk" + "hjlk" + "hklj")
  check_printing(player, seed)
}
