// What the screen shows around each tab, and the keys that work on all of them.
import extra/term_ui as ui
import extra/tui { Style }
import ./app { App, Place, Tab }
import ./calendar
import ./films_view
import ./form_view
import ./grid_view
import ./help_view
import ./promises
import ./rounds_view
import ./screens_view
import ./styles
import ./wording

pub fn show(edit app: App) {
  // A notice lasts until the next key.
  ui.intercept_keys(_ => {
    app.clear_notice()
    false
  })

  title_bar(edit app)
  match app.place.tab {
    :grid => {
      day_bar(edit app)
      grid_view.show(edit app)
    }
    :crews => {
      day_bar(edit app)
      rounds_view.show(app)
    }
    :films => films_view.show(edit app)
    :screens => screens_view.show(edit app)
  }

  status_line(app)
  if ui.is_pressed(:char('a')) { app.open_new() }
  if ui.is_pressed(:char('e')) or ui.is_pressed(:enter) { app.open_selection() }
  if ui.is_pressed(:char('d')) or ui.is_pressed(:delete) { app.delete_selection() }
  if ui.is_pressed(:char('f')) { app.open_fill() }
  if ui.is_pressed(:char('h')) { app.open_house() }
  if ui.is_pressed(:char('n')) { app.go_to_next_flag() }
  if ui.is_pressed(:char('u')) { app.undo() }
  if ui.is_pressed(:char('?')) { app.is_showing_help = true }
  if ui.is_pressed(:char('q')) { ui.quit() }
  form_view.show(edit app)
  help_view.show(edit app)
}

fn title_bar(edit app: App) {
  ui.row(() => {
    for tab in Tab.all {
      digit = Char('1' + u8(Int(tab)))
      style = if tab == app.place.tab { Style { color: :cyan, reverse: true } } else { Style {} }
      ui.label(" {digit} {tab.title} ", style: style)
      if ui.is_pressed(:char(digit)) { app.go_to(Place { ..app.place, tab }) }
    }

    ui.spacer()
    ui.label(
      "Week of {calendar.long_date(app.first_date)} {app.first_date.year} ",
      style: styles.heading,
    )
  })
}

fn day_bar(edit app: App) {
  ui.row(() => {
    for day in 0..calendar.days_per_week {
      name = calendar.short_date(calendar.business_date(app.first_date, day))
      has_flags = app.flagged.any(index => app.plan.week.showings[index].day == day)
      style = Style { color: if has_flags { :red } else { :usual }, reverse: day == app.place.day }
      ui.label(" {name}{if has_flags { "!" } else { " " }}", style: style)
    }

    ui.spacer()
    tally(app.flagged.size, "flagged", styles.trouble)
    tally(promises.total_owed(app.plan), "owed", styles.caution)
  })

  if ui.is_pressed(:char('[')) { app.turn_day(-1) }
  if ui.is_pressed(:char(']')) { app.turn_day(1) }
}

fn tally(count: Int, word: Str, style: Style) {
  ui.label(" {count} {word} ", style: if count == 0 { styles.good } else { style })
}

table key_hints(tab: Tab) -> Str {
  :grid              => "[ ] day  a add  e edit  d delete  n next flag  u undo  x export  ? help  q quit"
  :films or :screens => "a add  e edit  d delete  h house rules  u undo  ? help  q quit"
  :crews             => "[ ] day  h house rules  n next flag  ? help  q quit"
}

fn status_line(app: App) {
  if not app.save_problem.is_empty() { ui.text(app.save_problem, style: styles.alarm) }
  if app.lost_premieres > 0 {
    notice_with_warning(app.notice, wording.premiere_warning(app.lost_premieres))
  } else if app.notice.is_empty() {
    ui.label(key_hints(app.place.tab), style: styles.muted)
  } else {
    ui.text(app.notice, style: styles.caution)
  }
}

// The warning has a line of its own if it would otherwise be split.
fn notice_with_warning(notice: Str, warning: Str) {
  ui.with_size(height: :fit, (columns, _) => {
    gap = if tui.display_width("{notice} {warning}") <= columns { " " } else { "\n" }
    ui.text("{notice}{gap}{warning}".trim_start(), style: styles.caution)
  })
}
