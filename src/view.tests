// A Session runs the view with no terminal.

type Player { app: App = App.new(), session: ui.Session = ui.Session.new((80, 24)) }

// Returns the text on the screen.
fn Player.look(edit self) -> Text {
  edit app = @app
  @session.render((edit provider) => with ui.View = edit provider { show(edit app) }).text()
}

test "the screen shows the plan and the keys" {
  var player = Player {}
  screen = player.look()
  expect screen.contains("Garden shed") and screen.contains("door") and screen.contains("q quit")
}

test "a window that's too small says so" {
  var player = Player { session: ui.Session.new(each((79, 24), (80, 23))) }
  expect player.look().contains("at least 80 by 24")
}
