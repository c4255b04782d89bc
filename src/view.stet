// Which screen is showing, and what each key does.
import extra/term_ui as ui
import extra/tui { Frame, Key }
import ./app { App }
import ./board { Board }
import ./board_screen
import ./concrete { ticks_per_second }
import ./editor { Exit }
import ./job { Job }
import ./job_screen
import ./menu_screen
import ./paint { screen_columns, screen_rows }
import ./plan { Direction }
import ./report_screen

const tick_time = 1s / ticks_per_second

// This runs again after every key or timer, so the state changes only inside a handler.
// A warning about saving is shown on every screen.
pub fn show(edit app: App, warning: Str = "") {
  // The game stands still while the window is too small to show it.
  ui.with_size((columns, rows) => {
    if columns < screen_columns or rows < screen_rows {
      show_too_small(edit app)
    } else {
      handle_events(edit app)
      left = (columns - screen_columns) / 2
      top = (rows - screen_rows) / 2
      ui.canvas((edit frame) => frame.put_frame(left, top, draw(app, warning)))
    }
  })
}

// Quitting is all that the player can do here, and it still asks before it loses a drawing.
fn show_too_small(edit app: App) {
  if app.editor()?.mode is some(:asking(exit)) {
    handle_asking(edit app, exit)
    ui.text(board_screen.question)
  } else {
    if is_letter_pressed('q') { ask_to_leave(edit app, :quit) }
    ui.text("Make the window at least {screen_columns} by {screen_rows}, or press q to quit.")
  }
}

fn draw(app: App, warning: Str) -> Frame {
  var screen = paint.blank_screen()
  match app.screen {
    :menu(reply) => menu_screen.draw(edit screen, app, reply)
    :board(editor) => board_screen.draw(edit screen, editor)
    :job(stage) => job_screen.draw(edit screen, app, stage)
    :report => report_screen.draw(edit screen, app)
  }

  row = if app.screen is :menu(_) { menu_screen.warning_row } else { paint.warning_row }
  screen.put(1, row, warning, paint.ink(paint.rust))
  screen
}

fn handle_events(edit app: App) {
  // An event clears the site, leaves the work as it is but for an order, or runs the clock for one
  // tick.
  claim is_cleared(app)
    or is_same_work(old app.job, app.job)
    or (app.screen is :job(:printing) | :report
      and app.job.now == old app.job.now + 1
      and app.job.plan == old app.job.plan)

  // It's the timer that runs the clock, and never a key.
  claim if app.job.now > old app.job.now { ui.every returned true }

  // Only the job screen takes orders, and never the menu, the board or the report.
  claim if app.job.orders_left < old app.job.orders_left { old app.screen is :job(_) }

  match app.screen {
    :board(_) => return handle_editor(edit app)
    :menu(some(:confirm_deletion)) => return handle_deletion(edit app)
    :menu(_) => handle_menu(edit app)
    :job(_) => handle_driving(edit app)
    :report => handle_report(edit app)
  }

  if is_letter_pressed('q') { ui.quit() }
  if is_letter_pressed('r') { app.start() }
  if ui.is_pressed(:escape) { app.back_to_menu() }
  if app.screen is :job(:printing) and ui.every("tick", tick_time) { app.tick() }
}

spec fn is_cleared(app: App) -> Bool {
  app.screen is :menu(_) | :board(_) | :job(:waiting)
    and app.job.now == 0
    and app.job.mix == app.job.batch
    and app.job.orders_left == 3
}

// The two differ only in how the controls are set, and by at most one order of 20 litres.
spec fn is_same_work(before: Job, after: Job) -> Bool {
  after.now == before.now
    and after.plan == before.plan
    and after.stacks == before.stacks
    and after.batch == before.batch
    and 0 <= before.orders_left - after.orders_left <= 1
    and after.mix == before.mix + 20 * (before.orders_left - after.orders_left)
    and after.hose == before.hose
    and after.nozzle.spot == before.nozzle.spot
}

fn handle_menu(edit app: App) {
  if pressed_direction() is some(way) { app.choose(way.dy) }
  if ui.is_pressed(:enter) { app.start() }
  if is_letter_pressed('n') { app.draw_new() }
  if is_letter_pressed('e') { app.draw_chosen() }
  if is_letter_pressed('d') { app.ask_to_delete() }
}

fn handle_deletion(edit app: App) {
  is_yes = pressed_answer() else return
  if is_yes { app.delete_chosen() } else { app.back_to_menu() }
}

fn handle_editor(edit app: App) {
  edit editor = app.editor() else return
  match editor.mode {
    :drawing => {
      handle_board(edit editor.board)
      if ui.is_pressed(:enter) { editor.check() }
      if ui.is_pressed(:escape) { ask_to_leave(edit app, :to_menu) }
      if is_letter_pressed('q') { ask_to_leave(edit app, :quit) }
    }
    :naming(_) => match (pressed_key() else return) {
      :char(char) => editor.type_char(char)
      :backspace => editor.erase()
      :escape => editor.resume_drawing()
      :enter => app.save_drawing()
      else => {}
    }
    :asking(exit) => handle_asking(edit app, exit)
  }
}

fn handle_board(edit board: Board) {
  if pressed_direction() is some(way) { board.move_cursor(way) }
  if ui.is_pressed(:char(' ')) { board.toggle_pen() }
  if is_letter_pressed('u') { board.undo() }
  for i, pen in board_screen.pens {
    if ui.is_pressed(:char(Char(u8('1' + i)))) { board.choose_pen(pen) }
  }
}

// It leaves at once if there's nothing to lose.
fn ask_to_leave(edit app: App, exit: Exit) {
  if edit app.editor() is some(editor) and editor.has_unsaved_work() {
    editor.ask_to_discard(exit)
  } else {
    leave(edit app, exit)
  }
}

fn handle_asking(edit app: App, exit: Exit) {
  is_yes = pressed_answer() else return
  if is_yes {
    leave(edit app, exit)
  } else if edit app.editor() is some(editor) {
    editor.resume_drawing()
  }
}

fn leave(edit app: App, exit: Exit) {
  match exit {
    :to_menu => app.back_to_menu()
    :quit => ui.quit()
  }
}

fn handle_report(edit app: App) {
  if pressed_direction() is some(way) { app.change_view(way.dx) }
  if ui.is_pressed(:enter) { app.choose(1) }
}

fn handle_driving(edit app: App) {
  claim is_same_work(old app.job, app.job)

  // Nothing is ordered unless m is pressed.
  claim if app.job.mix != old app.job.mix { is_letter_pressed('m') returned true }

  if pressed_direction() is some(way) { app.steer(way) }
  if ui.is_pressed(:char(' ')) { app.toggle_flow() }
  if is_letter_pressed('x') { app.toggle_skip() }
  if is_letter_pressed('z') { app.shift_down() }
  if is_letter_pressed('c') { app.shift_up() }
  if is_letter_pressed('m') { app.order_mix() }
  if is_letter_pressed('p') { app.toggle_pause() }
}

table steering_keys(way: Direction) -> (Key, Char) {
  :north => (:up, 'k')
  :east  => (:right, 'l')
  :south => (:down, 'j')
  :west  => (:left, 'h')
}

fn pressed_direction() -> Direction? {
  for way in Direction.all {
    (arrow, letter) = steering_keys(way)
    if ui.is_pressed(arrow) or is_letter_pressed(letter) { return way }
  }

  none
}

// Leaves the other keys with Ctrl or Alt alone, so that Ctrl-C still quits.
fn pressed_key() -> Key? {
  var pressed: Key? = none
  ui.on_event(event => {
    pressed = match event {
      :key(key, :plain) => key
      :key(:char('h'), :ctrl) => :backspace  // as some terminals send it
      else => return false
    }

    true
  })

  pressed
}

// Only y means yes, and any other key means no.
fn pressed_answer() -> Bool? { pressed_key().map(key => key is :char('y' | 'Y')) }

// Caps Lock makes no difference.
fn is_letter_pressed(letter: Char) -> Bool {
  ui.is_pressed(:char(letter)) or ui.is_pressed(:char(letter.upper_ascii()))
}
