// What the screen shows, and what each key does.
import extra/term_ui as ui
import extra/tui { Style }
import ./app { App }
import ./calendar

pub fn show(edit app: App) {
  ui.label("Week of {calendar.long_date(app.first_date)} {app.first_date.year}")
  day_bar(edit app)
  ui.spacer()
  if ui.is_pressed(:char('q'), help: "quit") { ui.quit() }
  ui.key_help()
}

fn day_bar(edit app: App) {
  ui.row(
    () => for day in 0..calendar.days_per_week {
      name = calendar.short_date(calendar.business_date(app.first_date, day))
      ui.label(" {name} ", style: Style { reverse: day == app.day })
    }
  )

  if ui.is_pressed(:char('[')) { app.turn_day(-1) }
  if ui.is_pressed(:char(']'), help: "next day") { app.turn_day(1) }
}
