import ./houses { BuiltIn }
import ./playing { Player, at_house }

test "a window that's too small says so" {
  var player = Player { session: ui.Session.new(each((79, 24), (80, 23))) }
  expect player.look().contains("at least 80 by 24")
}

test "in a larger window, the game is centered" {
  var player = Player { session: ui.Session.new((100, 30)) }
  expect player.shows_at(17, 14, "► Garden shed")
  player.press("\r")
  expect player.shows_at(4, 12, "Garden shed") and player.shows_at(4, 71, "Tick")
  expect player.shows_at(25, 12, "Set off") and player.shows_at(27, 12, "←↑↓→ go")
}

test "any keys leave a screen that can be drawn" (house: u8, choices: [u8; 40]) {
  set_time_limit(120s)
  var player = at_house(BuiltIn.all[house % 5])
  for choice in choices {
    events = player.session.active_events()
    player.session.send_event(events[choice % events.size])
    _ = player.look()

    // Some of these jobs run to their end.
    player.wait_unseen(choice)
    expect player.look().contains(match player.app.editor()?.mode {
      some(:naming(_)) => "esc board"
      some(:asking(_)) => "y discard"
      none if player.app.screen is :menu(some(:confirm_deletion)) => "y delete"
      else => "q quit"
    })
  }
}
