// The first screen: how to play, and a choice of houses.
import extra/tui { Frame, Style }
import ./app { App, Reply }
import ./catalog
import ./concrete { bond_limit, ticks_per_second }
import ./hose { clog_ticks }
import ./paint { ink }
import ./plan { Plan, Tile, wall_layers }
import ./report

const banner = "   P R I N T   T H E   H O U S E   I N   L A P S"
const banner_style = Style { ..ink(paint.night, paint.cement), bold: true }

const list_top = 13
const list_rows = 7

// The list and the preview reach the row where other screens have a warning, so here that's at the
// top. The menu has no legend, and its message takes that row.
pub const warning_row = 0
const message_row = paint.legend_row

const instructions = """
  Steer the nozzle round the plan until the walls are {wall_layers} layers high.

  Come back too soon and the soft wall slumps. A taller wall needs longer.
  Come back after more than {bond_limit / ticks_per_second} seconds and you leave a weak seam.
  Keep the flow shut for {clog_ticks / ticks_per_second} seconds and the hose clogs.

  Press each turn early, and the nozzle takes it where the wall does.
  Press x to skip the next door, window or junction without printing on it.
  """

pub fn draw(edit screen: Frame, app: App, reply: Reply?) {
  screen.put(0, 1, banner.pad_end(paint.screen_columns), banner_style)
  for row, line in instructions.lines() { screen.put(3, 3 + row, line, paint.plain) }
  draw_list(edit screen, app)
  draw_preview(edit screen, app.job.plan)
  if reply is some(given) {
    screen.put(3, message_row, reply_text(given, app.house_name()), ink(paint.rust))
  } else {
    screen.put(3, message_row, hint(app), ink(paint.amber))
  }

  paint.key_help(edit screen, keys(app, reply))
}

fn keys(app: App, reply: Reply?) -> List<(Str, Str)> {
  if reply is some(:confirm_deletion) { return [("y", "delete"), ("any other key", "keep it")] }

  var shown: List<(Str, Str)> = [("↑↓", "choose"), ("enter", "print it"), ("n", "new")]
  shown.append(
    if catalog.is_own(app.place) { [("e", "change"), ("d", "delete")] } else { [("e", "copy")] }
  )
  shown + [("q", "quit")]
}

// A list that's too long scrolls, to keep the chosen house near its middle.
fn draw_list(edit screen: Frame, app: App) {
  count = app.catalog.size()
  rows = min(count, list_rows)
  above = (app.place - rows / 2).clamp(0, count - rows)
  below = count - rows - above
  if above > 0 { screen.put(5, list_top - 1, "↑ {above} more", paint.faint) }
  for row in 0..rows { draw_house(edit screen, list_top + row, app, above + row) }
  if below > 0 {
    screen.put(5, list_top + rows, "↓ {below} more", paint.faint)
  }
}

fn draw_house(edit screen: Frame, row: Int, app: App, place: Size) {
  name = app.catalog.name(place)
  screen.put(5, row, name, paint.faint)
  if place == app.place { screen.put(3, row, "► {name}", paint.heading) }
  if app.catalog.best(place) is some(score) {
    screen.put(22, row, "{report.stars(score)} {score}%", ink(paint.amber))
  }

  if catalog.is_own(place) {
    screen.put(
      31,
      row,
      if app.catalog.is_approved(place) { "approved" } else { "draft" },
      paint.plain,
    )
  }
}

fn hint(app: App) -> Text {
  if catalog.built_in(app.place) is some(house) { return house.hint }
  if app.catalog.is_approved(app.place) {
    "Your own design, and you've printed it without a flaw."
  } else if app.catalog.best(app.place) == 100 {
    "That 100 took ordered mix. Score 100 from the usual mix to get it approved."
  } else {
    "Your own design. Score 100 to show that it can be printed without a flaw."
  }
}

fn reply_text(reply: Reply, name: Str) -> Text {
  match reply {
    :too_many_houses => "You may have {catalog.max_own_houses} houses of your own. Delete one to make room for another."
    :not_your_own => "A built-in house can't be deleted."
    :confirm_deletion => "Delete \"{name}\" and its score? Press y to delete it."
  }
}

table preview_cell(tile: Tile) -> (Str, Style) {
  :floor  => ("  ", paint.plain)
  :wall   => ("██", ink(paint.cement))
  :window => ("══", ink(paint.glass))
  :door   => ("╌╌", ink(paint.timber))
}

fn draw_preview(edit screen: Frame, plan: Plan) {
  for spot in plan.track() {
    (text, style) = preview_cell(plan.tile(spot))
    screen.put(44 + 2 * spot.x, 12 + spot.y, text, style)
  }
}
