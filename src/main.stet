// laps
//
// A game in which the player steers the nozzle of a building printer.
import cli
import io
import screen_io { ScreenIo }
import terminal
import extra/term_ui as ui
import ./app { App }
import ./folder_lock { FolderLock, LockHolder }
import ./keeper { Keeper }
import ./view

// Nothing is written but the save, its folder and its lock.
claim never uses files except [files.read, keeper.lock_folder, Keeper.save]

// Print the House in Laps: steer a concrete nozzle around a floor plan.
data Options is cli.Cli {}

// How long the program has to finish after a signal such as SIGTERM.
const time_to_stop = 5s

const retry_interval = 1s

type Game { app: App, keeper: Keeper }

// This runs after each event and before its result is painted, so what the player sees is saved.
fn autosave(edit game: Game) {
  is_retry_due = game.keeper.has_failed() and ui.every("retry", retry_interval)
  if is_retry_due or game.app.catalog != game.keeper.latest { game.keeper.save(game.app.catalog) }
}

// Takes over the terminal, runs the view until it ends, and then puts the terminal back.
fn run_on_screen(edit game: Game) -> ui.Ending {
  (ending, received) = terminal.full_screen(time_to_stop, screen => with ScreenIo = screen.io() {
    options = ui.Options { uses_mouse: false }
    ui.run(edit game, options, (edit draft, edit provider) => with ui.View = edit provider {
      view.show(edit draft.app, draft.keeper.warning())
      autosave(edit draft)
    })
  })

  // If a signal stopped the program, it exits by that signal once main has returned.
  if received is some(signal) { Signals.exit_with_signal(signal) }
  ending
}

fn play() -> u8 {
  opened = keeper.open()
  could_save = opened.may_save()
  var game = Game { app: App(opened.latest), keeper: opened }
  ending = run_on_screen(edit game) catch e {
    return io.report(1, "laps: can't use the terminal: {e}")
  }

  if game.keeper.has_failed() { game.keeper.save(game.app.catalog) }

  // Saving may have stopped too late for the screen to say so.
  has_stopped = could_save and not game.keeper.may_save()
  if has_stopped or game.keeper.has_failed() { io.print_error("laps: {game.keeper.warning()}") }

  match ending {
    :quit => 0
    :interrupted => 130  // as a shell reports Ctrl-C
  }
}

pub fn main() -> u8 {
  _ = cli.read<Options>("laps") catch e { return cli.report(e) }
  with FolderLock = LockHolder() { play() }
}
