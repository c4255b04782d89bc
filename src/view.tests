// A Session runs the view with no terminal.

type Player { app: App = App.new(), session: ui.Session = ui.Session.new((80, 24)) }

// Returns the text on the screen.
fn Player.look(edit self) -> Text {
  edit app = @app
  @session.render((edit provider) => with ui.View = edit provider { show(edit app) }).text()
}

fn Player.press(edit self, keys: Str) {
  _ = @look()
  @session.send_keys(keys)
  _ = @look()
}

// A real terminal's resize is drawn at once, before any more time passes.
fn Player.resize(edit self, columns: Int, rows: Int) {
  @session.resize((columns, rows))
  _ = @look()
}

fn Player.wait(edit self, ticks: Int) {
  for _ in 0..ticks {
    @session.advance(50ms)
    _ = @look()
  }
}

// Returns whether the panel has this reading.
fn Player.reads(edit self, label: Str, value: Str) -> Bool {
  @look().lines().any(line => line.ends_with(label + value.pad_start(19 - label.size)))
}

fn at_the_shed() -> Player {
  var player = Player {}
  player.press("\r")
  player
}

const up = "\x1b[A"
const down = "\x1b[B"
const right = "\x1b[C"
const left = "\x1b[D"

test "the screen shows the plan and the keys" {
  var player = at_the_shed()
  screen = player.look()
  expect screen.contains("Garden shed") and screen.contains("door") and screen.contains("q quit")
}

test "a window that's too small says so" {
  var player = Player { session: ui.Session.new(each((79, 24), (80, 23))) }
  expect player.look().contains("at least 80 by 24")
}

test "the clock waits for the first move, and then ticks 20 times a second" {
  var player = at_the_shed()
  player.wait(10)
  expect player.reads("Tick", "0")
  player.press(each(right, "l", "L"))
  player.wait(20)
  expect player.reads("Tick", "20")
    and player.reads("Wall", "4 of 160 L")
    and player.reads("Mix", "180 L")
}

test "the clock stops while the game is paused or the window is too small" {
  var player = at_the_shed()
  player.press(right + "p")
  player.wait(10)
  player.press("p")
  player.resize(40, 10)
  player.wait(10)
  player.resize(100, 30)
  player.wait(3)
  expect player.app.job.now == 3
}

test "the flow and the speed have keys" {
  var player = at_the_shed()
  player.press(" ccz")
  expect player.reads("Flow", "SHUT") and player.reads("Speed", "4 of 5")
}

test "a slump is reported with its ticks, and r starts again" {
  var player = at_the_shed()
  player.press(down)
  player.wait(15)
  player.press(up)
  player.wait(5)
  expect player.look().contains("Slump! Back after 10 ticks") and player.reads("soft", "15 ticks")
  player.press("r")
  expect player.reads("Wall", "0 of 160 L")
}

test "the hose warns before it clogs" {
  var player = at_the_shed()
  player.press(" " + right)
  player.wait(59)
  expect player.reads("Hose", "stiffening")
  player.wait(1)
  expect player.reads("Hose", "CLOGGED") and player.look().contains("Clogged!")
}

test "x arms a skip, which shows on the nozzle" {
  var player = at_the_shed()
  player.press("x")
  expect player.reads("Flow", "will skip") and player.look().contains("╚xx╝")
}

test "when the mix runs out, the side views show the damage" {
  var player = at_the_shed()
  player.press(down)
  player.wait(15)
  player.press(up)
  player.wait(5)
  player.press(down)
  player.wait(920)
  expect player.look().contains("The mix ran out") and player.look().contains("from the south")
  expect player.reads("Slumps", "2") and player.reads("Never printed", "152")
  expect player.reads("Wall", "8 L")
    and player.reads("Waste", "176 L")
    and player.reads("Pumped", "184 L")

  // The legend has one sample of a slump.
  expect player.look().count("≈≈≈≈") == 1
  player.press(left)
  expect player.look().contains("from the west (4 of 4)") and player.look().count("≈≈≈≈") == 3
}

test "the menu goes round the houses, and Esc comes back to it" {
  var player = Player {}
  player.press(up + "\r")
  expect player.look().starts_with(" Farmhouse") and player.reads("Waste", "0 L")
  player.press("\x1b")
  expect player.look().contains("► Farmhouse")
  player.press(down)
  expect player.look().contains("► Garden shed")
}

test "six good laps earn three stars, which a worse try doesn't take away" {
  set_time_limit(120s)
  var player = at_the_shed()
  player.press("z")
  for _ in 0..6 {
    for (key, cells) in [(right, 9), (down, 6), (left, 9), (up, 6)] {
      player.press(key)
      player.wait(7 * cells)
    }
  }

  expect player.look().contains("The walls are up. Flawless.")
  expect player.reads("Wall", "160 L") and player.reads("Waste", "20 L")
  player.press("rcc" + right)
  player.wait(3 * 184)
  expect player.look().contains("Condemned")
  player.press("\r")
  expect player.look().contains("Garden shed   ★★★ 100%") and player.look().contains("► Studio")
}

test "any keys leave a screen that can be drawn" (house: u8, choices: [u8; 40]) {
  set_time_limit(120s)
  var player = Player {}
  player.press(down.repeat(Int(house % 5)) + "\r")
  for choice in choices {
    events = player.session.active_events()
    player.session.send_event(events[choice % events.size])
    _ = player.look()

    // Ticks that aren't drawn are much quicker, so some of these jobs run to their end.
    for _ in 0..choice {
      if player.app.stage is :printing { player.app.tick() }
    }

    expect player.look().contains("q quit")
  }
}

test "a sill that's half printed can be told from a wall, since a skip would stop for it" {
  var player = at_the_shed()
  player.press(right)
  player.wait(35)
  expect player.look().contains(" 1   1 □ 1 □ 1 ") and player.look().contains("□ sill")
}
