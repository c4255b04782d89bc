import random
import ./concrete { Stack }
import ./houses { BuiltIn }
import ./plan { Spot }
import ./playing { Player, at_house, at_the_board, left, letter_for, right }
import ./top_view { check_plan }

test "a window that's too small says so" {
  var player = Player { session: ui.Session.new(each((79, 24), (80, 23))) }
  expect player.look().contains("at least 80 by 24")
}

test "any keys leave a screen that can be drawn" (house: u8, choices: [u8; 40]) {
  set_time_limit(120s)
  var player = at_house(BuiltIn.all[house % 5])
  for choice in choices {
    events = player.session.active_events()
    player.session.send_event(events[choice % events.size])
    _ = player.look()

    // Some of these jobs run to their end.
    player.wait_unseen(choice)
    expect player.look().contains(match player.app.editor?.mode {
      some(:naming(_)) => "esc board"
      some(:asking(_)) => "y discard"
      none if player.app.reply is some(:confirm_deletion) => "y delete"
      else => "q quit"
    })
  }
}

// Wanders along the walls until the job ends. It sometimes doubles back, so it leaves slumps as
// well as seams.
fn after_wandering(take player: Player, seed: u8 = 1) -> Player {
  var rng = random.new(seed)
  while not player.has_finished() {
    here = player.app.job.nozzle
    ways = Direction.all.filter(way => player.app.job.plan.is_track(here.spot.toward(way)))
    onward = ways.filter(way => here.spot.toward(way).toward(here.heading else way) != here.spot)
    choices = if onward.is_empty() or rng.below(15) == 0 { ways } else { onward }
    player.app.steer(choices[rng.below(choices.size)])
    player.wait_unseen(5)
  }

  player
}

// Each layer from the ground up, as "o" if it's sound, "s" for a slump, "c" for a cold seam and "b"
// for both.
fn printed_layers(stack: Stack) -> Text {
  stack.layers
    .map(layer => match (layer.is_slumped, layer.has_seam) {
      (false, false) => "o"
      (true, false) => "s"
      (false, true) => "c"
      (true, true) => "b"
    })
    .join("")
}

table drawn_layer(course: Str) -> Text {
  "▁▁▁▁" => "o"
  "≈≈≈≈" => "s"
  "╍╍╍╍" => "c"
  "≈╍╍≈" => "b"
  else   => ""
}

// Reads the same letters off a side view, for each cell from left to right that has a layer.
fn drawn_layers(screen: Str) -> List<Text> {
  rows = screen.lines()[7..19].reversed().map(line => line.pad_end(80).char_list())
  roof = screen.lines()[6].char_list()
  first = (roof.find_where(char => char != ' ') else panic("there's no roof")) + 1
  List
    .filled_by(
      (58 - first) / 4,
      cell => rows
        .map(row => drawn_layer(row[first + 4 * cell..][..4].map(char => "{char}").join("")))
        .join(""),
    )
    .filter(layers => not layers.is_empty())
}

// Returns the cells that the small plan picks out, from left to right for someone at that side.
fn marked_cells(screen: Str, track: [Spot]) -> List<Spot> {
  lines = screen.lines()
  side = Direction.all.first_where(way => lines[0].contains(way.name)) else panic("it has no side")
  track
    .filter(spot => lines[11 + spot.y].char_list()[62 + spot.x] == '█')
    .sorted_by(spot => spot.x * side.dy - spot.y * side.dx)
}

// Goes round the views with this key, checks each against the job, and returns the layers that the
// cuts showed.
fn Player.check_views(edit self, key: Str) -> Text {
  var seen = Set<Spot>(), cut_layers = ""
  site = copy @app.job
  first = @look()
  for _ in 0..30 {
    screen = @look()
    cells = marked_cells(screen, site.plan.track())
    printed =
      cells.map(spot => printed_layers(site.stack(spot))).filter(text => not text.is_empty())
    expect drawn_layers(screen) == printed
    seen.extend(cells)
    expect screen.contains("cut open") == (@app.view_index >= 4)
    if screen.contains("cut open") { cut_layers.add(printed.join("")) }
    @press(key)
    if @look() == first { break }
  }

  expect @look() == first and seen == Set.of(site.plan.track())
  cut_layers
}

test "the arrow keys reach views that show every layer of every wall, inside or out" {
  house = each(BuiltIn.all)
  var player = after_wandering(at_house(house))
  cut_layers = player.check_views(each(right, left))

  // The shed alone has no inside wall. In the others, the cuts had both kinds of flaw to show.
  expect house is :shed or (cut_layers.contains("s") and cut_layers.contains("c"))
}

// Saves what's on the board under the longest name, prints it badly, and checks its side views.
fn check_printing(take player: Player, seed: u8) {
  player.save_as("Sixteen letters!")
  player.press("\r")
  expect player.app.job.plan.tile(player.app.job.nozzle.spot) is :wall
  _ = check_plan(edit player)
  var printed = after_wandering(player, seed)
  _ = printed.check_views(right)
}

test "the narrowest, the fullest and the most hidden houses print, and show every layer" {
  set_time_limit(120s)
  drawing = each(
    "####",
    "#\n#\n#\n#",
    "##\n##",
    "#".repeat(14),
    "#\n".repeat(9),
    "DDDDDD\nD####D\nDDDDDD",
    ".W.\nW#W\nW#W\nW#W\nW#W\n.W.",
    "##############\n".repeat(9),
    "##############\n" + "#.#.#.#.#.#.#.\n".repeat(8),
  )

  check_printing(at_the_board(drawing), 1)
}

test "whatever is drawn in one stroke prints, and shows every layer" (
  strokes: [(Direction, u8); 12],
  seed: u8,
) {
  set_time_limit(120s)
  var player = at_the_board()
  player.press("llllljjjj ")
  for (way, choice) in strokes {
    player.press(["1", "1", "2", "3"][choice % 4] + letter_for(way).repeat(1 + choice % 7))
  }

  // This makes sure of four walls.
  player.press("1lhjk" + "hjlk" + "hklj")
  check_printing(player, seed)
}

test "in a larger window, the game is centered" {
  var player = Player { session: ui.Session.new((100, 30)) }
  expect player.shows_at(17, 14, "► Garden shed")
  player.press("\r")
  expect player.shows_at(4, 12, "Garden shed") and player.shows_at(4, 71, "Tick")
  expect player.shows_at(25, 12, "Set off") and player.shows_at(27, 12, "←↑↓→ go")
}
