// Which screen is showing, and what each key does.
import extra/term_ui as ui
import extra/tui { Frame }
import ./app { App }
import ./paint { screen_columns, screen_rows }
import ./top_view

// This runs again after every key or timer, so the state changes only inside a handler.
pub fn show(edit app: App) {
  if ui.is_pressed(:char('q')) { ui.quit() }

  ui.with_size((columns, rows) => {
    if columns < screen_columns or rows < screen_rows {
      ui.text("Make the window at least {screen_columns} by {screen_rows}, or press q to quit.")
    } else {
      left = (columns - screen_columns) / 2
      top = (rows - screen_rows) / 2
      ui.canvas((edit frame) => frame.put_frame(left, top, draw(app)))
    }
  })
}

fn draw(app: App) -> Frame {
  var screen = paint.blank_screen()
  screen.put(1, 0, app.house.title, paint.heading)
  top_view.draw(edit screen, app.house.plan())
  paint.key_help(edit screen, [("q", "quit")])
  screen
}
