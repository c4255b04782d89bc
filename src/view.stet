// Which screen is showing, and what each key does.
import extra/term_ui as ui
import extra/tui { Frame, Key }
import ./app { App }
import ./concrete { ticks_per_second }
import ./job { Job }
import ./job_screen
import ./menu_screen
import ./paint { screen_columns, screen_rows }
import ./plan { Direction }
import ./report_screen

const tick_time = 1s / ticks_per_second

// This runs again after every key or timer, so the state changes only inside a handler.
pub fn show(edit app: App) {
  if is_letter_pressed('q') { ui.quit() }

  // The game stands still while the window is too small to show it.
  ui.with_size((columns, rows) => {
    if columns < screen_columns or rows < screen_rows {
      ui.text("Make the window at least {screen_columns} by {screen_rows}, or press q to quit.")
    } else {
      handle_events(edit app)
      left = (columns - screen_columns) / 2
      top = (rows - screen_rows) / 2
      ui.canvas((edit frame) => frame.put_frame(left, top, draw(app)))
    }
  })
}

fn draw(app: App) -> Frame {
  var screen = paint.blank_screen()
  match app.stage {
    :choosing => menu_screen.draw(edit screen, app)
    :waiting | :printing | :paused => job_screen.draw(edit screen, app)
    :finished => report_screen.draw(edit screen, app)
  }

  screen
}

fn handle_events(edit app: App) {
  // An event clears the site, leaves the work as it is, or runs the clock for one tick.
  claim is_cleared(app)
    or is_same_work(old app.job, app.job)
    or (app.stage is :printing | :finished
      and app.job.now == old app.job.now + 1
      and app.job.plan == old app.job.plan)

  // It's the timer that runs the clock, and never a key.
  claim if app.job.now > old app.job.now { ui.every returned true }

  match app.stage {
    :choosing => handle_menu(edit app)
    :waiting | :printing | :paused => handle_driving(edit app)
    :finished => handle_report(edit app)
  }

  if is_letter_pressed('r') { app.start() }
  if ui.is_pressed(:escape) { app.choose(0) }
  if app.stage is :printing and ui.every("tick", tick_time) { app.tick() }
}

spec fn is_cleared(app: App) -> Bool {
  app.stage is :choosing | :waiting and app.job.now == 0 and app.job.mix == app.job.batch
}

// The two differ only in how the controls are set.
spec fn is_same_work(before: Job, after: Job) -> Bool {
  after.now == before.now
    and after.plan == before.plan
    and after.stacks == before.stacks
    and after.batch == before.batch
    and after.mix == before.mix
    and after.hose == before.hose
    and after.nozzle.spot == before.nozzle.spot
}

fn handle_menu(edit app: App) {
  if pressed_direction() is some(way) { app.choose(way.dy) }
  if ui.is_pressed(:enter) { app.start() }
}

fn handle_report(edit app: App) {
  if pressed_direction() is some(way) { app.change_view(way.dx) }
  if ui.is_pressed(:enter) { app.choose(1) }
}

fn handle_driving(edit app: App) {
  claim is_same_work(old app.job, app.job)

  if pressed_direction() is some(way) { app.steer(way) }
  if ui.is_pressed(:char(' ')) { app.toggle_flow() }
  if is_letter_pressed('x') { app.toggle_skip() }
  if is_letter_pressed('z') { app.shift_down() }
  if is_letter_pressed('c') { app.shift_up() }
  if is_letter_pressed('p') { app.toggle_pause() }
}

table steering_keys(way: Direction) -> (Key, Char) {
  :north => (:up, 'k')
  :east  => (:right, 'l')
  :south => (:down, 'j')
  :west  => (:left, 'h')
}

fn pressed_direction() -> Direction? {
  for way in Direction.all {
    (arrow, letter) = steering_keys(way)
    if ui.is_pressed(arrow) or is_letter_pressed(letter) { return way }
  }

  none
}

// Caps Lock makes no difference.
fn is_letter_pressed(letter: Char) -> Bool {
  ui.is_pressed(:char(letter)) or ui.is_pressed(:char(letter.upper_ascii()))
}
