// The screen while a house is being printed: the site, the gauges beside it, and a message.
import extra/tui { Color, Frame }
import ./app { App, Stage }
import ./concrete { bond_limit }
import ./hose { Hose, clog_ticks }
import ./job { Job, Mishap, Skip, max_orders, order_litres }
import ./paint { ink, panel_column }
import ./top_view

pub fn draw(edit screen: Frame, app: App, stage: Stage) {
  screen.put(1, 0, app.house_name(), paint.heading)
  top_view.draw(edit screen, app.job)
  draw_gauges(edit screen, app.job)
  draw_orders(edit screen, app)

  (text, color) = message(app, stage)
  screen.put(1, paint.message_row, text, ink(color))
  top_view.draw_legend(edit screen)
  paint.key_help(edit screen, [
    ("←↑↓→", "go"),
    ("space", "flow"),
    ("x", "skip"),
    ("z/c", "speed"),
    ("p", "pause"),
    ("r", "retry"),
    ("esc", "menu"),
    ("q", "quit"),
  ])
}

fn draw_gauges(edit screen: Frame, job: Job) {
  paint.reading(edit screen, 0, "Tick", "{job.now}")
  paint.reading(edit screen, 2, "Mix", "{job.mix} L")
  paint.bar(edit screen, 3, job.mix, job.given(), paint.cement)
  paint.reading(edit screen, 4, "Wall", "{job.wall()} of {job.plan.volume()} L")
  paint.reading(edit screen, 5, "Waste", "{job.waste} L")

  paint.reading(edit screen, 7, "Speed", "{job.gear} of 5")
  paint.bar(edit screen, 8, job.gear, 5, paint.glass)
  paint.reading(edit screen, 10, "Flow", flow_text(job.is_open, job.skip))
  draw_hose(edit screen, job.hose)
  draw_cell_ahead(edit screen, job)
}

// The bottom row has no room for the key. A refusal has its own row, to hide no other message.
fn draw_orders(edit screen: Frame, app: App) {
  paint.reading(edit screen, 18, "Orders left", "{app.job.orders_left}")
  _ = paint.swatch(edit screen, panel_column, 19, "m", paint.heading, "order {order_litres} L more")
  if app.recent_refusal() is some(:no_orders_left) {
    screen.put(
      1,
      1,
      "Refused: a job has only {max_orders} orders, and you've used them.",
      ink(paint.rust),
    )
  }
}

table flow_text(is_open: Bool, skip: Skip) -> Str {
  _     | :crossing(_) => "skipping"
  true  | :armed       => "will skip"
  false | :armed       => "SHUT to skip"
  true  | :off         => "open"
  false | :off         => "SHUT"
}

fn draw_hose(edit screen: Frame, state: Hose) {
  (text, stiffness, color) = match state {
    :clear(0) => ("clear", 0, paint.amber)
    :clear(stiff_for) => ("stiffening", stiff_for, paint.amber)
    :clogged(_) => ("CLOGGED", clog_ticks, paint.red)
  }

  paint.reading(edit screen, 11, "Hose", text)
  paint.bar(edit screen, 12, stiffness, clog_ticks, color)
}

// Shows the age of the cell that the nozzle will enter next, which may be round a turn.
fn draw_cell_ahead(edit screen: Frame, job: Job) {
  screen.put(panel_column, 14, "Cell ahead", paint.faint)
  spot = job.next_spot() else return
  if not job.needs_layer(spot) { return }

  age = job.stack(spot).age(job.now) else return
  state = top_view.cure(job.stack(spot), job.now)
  paint.reading(edit screen, 15, state.name, age.with_noun("tick", "ticks"))
  paint.bar(edit screen, 16, min(age, bond_limit), bond_limit, state.color)
}

fn message(app: App, stage: Stage) -> (Text, Color) {
  if stage is :waiting {
    return ("Set off with an arrow key. Come back to each cell while it's green.", paint.chalk)
  }

  if stage is :paused { return ("Paused. Press p or steer to go on.", paint.chalk) }
  if app.recent_mishap() is some(mishap) { mishap_message(mishap) } else { ("", paint.gray) }
}

fn mishap_message(mishap: Mishap) -> (Text, Color) {
  match mishap {
    :slump(age) => ("Slump! Back after {age} ticks, and the wall was too soft.", paint.rust)
    :seam(age) => ("Weak seam! Back after {age} ticks, and {bond_limit} is the limit.", paint.frost)
    :skippable_spill =>
      ("Spilled: that cell needs no concrete. Press x before it to skip it.", paint.amber)
    :unskippable_spill =>
      ("Spilled: that cell needs no concrete. Press space to shut the flow.", paint.amber)
    :puddle => ("Standing still with the flow open. Steer, or shut it.", paint.amber)
    :clog => ("Clogged! The flow was shut too long, and the purge costs time and mix.", paint.rust)
  }
}
