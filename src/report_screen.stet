// The screen at the end of a job: a side view, and the inspector's report beside it.
import extra/tui { Frame }
import ./app { App }
import ./elevation { Elevation }
import ./job { Job }
import ./paint { ink, panel_column }
import ./plan { Plan }
import ./report { Report }
import ./side_view

pub fn draw(edit screen: Frame, app: App) {
  views = elevation.all(app.job.plan)
  view = views[app.view_index]
  title = "{app.house_name()}, {view.title()} ({app.view_index + 1} of {views.size})"
  screen.put(1, 0, title, paint.heading)
  side_view.draw(edit screen, app.job, view)
  draw_key_plan(edit screen, app.job.plan, view)

  findings = Report(app.job)
  draw_findings(edit screen, findings, app.job)
  ending = if app.job.is_complete() { "The walls are up." } else { "The mix ran out." }
  screen.put(1, paint.message_row, "{ending} {report.verdict(app.job).text}", paint.plain)
  side_view.draw_legend(edit screen)
  paint.key_help(edit screen, [
    ("←→", "more views"),
    ("enter", "next house"),
    ("r", "retry"),
    ("esc", "menu"),
    ("q", "quit"),
  ])
}

fn draw_findings(edit screen: Frame, findings: Report, job: Job) {
  paint.reading(edit screen, 0, "Sound", "{findings.score()}% {report.stars(findings.score())}")
  paint.reading(edit screen, 2, "Slumps", "{findings.slumps}")
  paint.reading(edit screen, 3, "Weak seams", "{findings.seams}")
  paint.reading(edit screen, 4, "Never printed", "{findings.missing}")
  paint.reading(edit screen, 6, "Wall", "{job.wall()} L")
  paint.reading(edit screen, 7, "Waste", "{job.waste} L")
  paint.reading(edit screen, 8, "Pumped", "{job.pumped()} L")
  paint.reading(edit screen, 9, "Ordered", "{job.ordered()} L")
}

// A small plan that picks out the cells in the view.
fn draw_key_plan(edit screen: Frame, plan: Plan, view: Elevation) {
  for spot in plan.track() {
    (mark, style) = if view.shows(plan, spot) {
      ("█", ink(paint.amber))
    } else {
      ("░", paint.faint)
    }

    screen.put(panel_column + 2 + spot.x, 11 + spot.y, mark, style)
  }
}
