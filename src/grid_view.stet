// The table of one business day's showings, with a row for each screen.
import extra/term_ui as ui
import extra/tui { Frame, Style }
import ./activity_view
import ./app { App }
import ./clashes { Cause }
import ./names
import ./plan { Plan }
import ./styles
import ./widgets
import ./wording

const rows_per_screen = 2
const min_cell_width = 17
const max_cell_width = 30
const max_name_width = 14

pub fn show(edit app: App) {
  if app.plan.week.screens.is_empty() {
    return widgets.empty_tab("Start with the screens (press 3), and then the films (press 2).")
  }

  ui.canvas((edit frame) => draw_table(edit frame, app))
  activity_view.show(app)
  ui.column(height: :fixed(5), () => details(app))

  if ui.is_pressed(:up) { app.move_cursor(0, -1) }
  if ui.is_pressed(:down) { app.move_cursor(0, 1) }
  if ui.is_pressed(:left) { app.move_cursor(-1, 0) }
  if ui.is_pressed(:right) { app.move_cursor(1, 0) }
  if ui.is_pressed(:char('+')) { app.nudge(1) }
  if ui.is_pressed(:char('-')) { app.nudge(-1) }
  if ui.is_pressed(:char('c')) { app.open_copy() }
  if ui.is_pressed(:char('s')) { app.take_suggestion() }
}

// The items that are in view, which change a page at a time.
fn page(selected: Size, count: Size, room: Int) -> (Int, Int) {
  size = max(room, 1)
  first = max(min(selected / size * size, count - size), 0)
  (first, min(first + size, count))
}

fn draw_table(edit frame: Frame, app: App) {
  (week, place) = (app.plan.week, app.place)
  lineups = List.filled_by(week.screens.size, screen => week.lineup(place.day, screen))
  columns = max(lineups.map(lineup => lineup.size).max() else 0, 1)
  longest_name = week.screens.map(screen => tui.display_width(screen.name)).max() else 0
  name_width = min(longest_name, max_name_width)

  // There's a column on each side of the cells, for the arrows that say that there are more.
  left = name_width + 2
  width = frame.columns - left - 1
  cell_width = (width / columns).clamp(min_cell_width, max_cell_width)
  (first_column, end_column) = page(place.column, columns, width / cell_width)
  (first_screen, end_screen) = page(place.screen, lineups.size, frame.rows / rows_per_screen)

  for screen in first_screen..end_screen {
    (row, lineup) = ((screen - first_screen) * rows_per_screen, lineups[screen])
    is_current = screen == place.screen
    frame.put(0, row, names.shortened(week.screens[screen].name, name_width), styles.heading)
    if lineup.is_empty() {
      frame.put(left + 1, row, "no showings", Style { dim: true, reverse: is_current })
    }

    for column in first_column..min(end_column, lineup.size) {
      cell = draw_cell(app.plan, lineup[column], cell_width, is_current and column == place.column)
      frame.put_frame(left + (column - first_column) * cell_width, row, cell)
    }

    draw_more(edit frame, left - 1, row, "‹", app.plan, lineup.first_items(first_column))
    draw_more(
      edit frame,
      frame.columns - 1,
      row,
      "›",
      app.plan,
      lineup[min(end_column, lineup.size)..],
    )
  }

  if first_screen > 0 { frame.put(0, 1, "↑{first_screen}", styles.muted) }
  if end_screen < lineups.size {
    last_row = (end_screen - first_screen) * rows_per_screen - 1
    frame.put(0, last_row, "↓{lineups.size - end_screen}", styles.muted)
  }
}

fn draw_more(edit frame: Frame, column: Int, row: Int, arrow: Str, plan: Plan, hidden: [Size]) {
  if hidden.is_empty() { return }
  frame.put(column, row, arrow, styles.muted)
  if hidden.any(index => not plan.flags(index).is_clear()) {
    frame.put(column, row + 1, "!", styles.trouble)
  }
}

table clash_mark(cause: Cause) -> Str {
  :still_playing or :no_time_to_clean => "X"
  :no_free_crew                       => "C"
}

fn draw_cell(plan: Plan, index: Size, width: Size, is_selected: Bool) -> Frame {
  (showing, slot, flags) = (plan.week.showings[index], plan.slots[index], plan.flags(index))
  version = "{showing.version.code} "
  lines = [
    "{wording.span(slot.start, slot.end)} #{plan.rota[index].crew + 1}",
    version + names.shortened(plan.week.films[showing.film].title, width - 2 - version.size),
  ]

  color: tui.Color = if flags.clash is not none {
    :red
  } else if flags.crowd is not none {
    :magenta
  } else {
    :usual
  }

  var cell = Frame.new((width, rows_per_screen))
  for row, line in lines {
    style = Style { color, bold: row == 0, reverse: is_selected }
    cell.put(1, row, " ".repeat(width - 2), style)
    cell.put(1, row, tui.truncate(line, width - 2), style)
  }

  if flags.clash is some(clash) { cell.put(0, 0, clash_mark(clash.cause), styles.alarm) }
  if flags.crowd is not none { cell.put(0, 1, "L", styles.alarm) }
  cell
}

fn details(app: App) {
  index = app.selected_showing() else return ui.label("Press a to add a showing here.")
  ui.with_size(height: :fixed(1), (columns, _) => {
    ui.label(wording.headline(app.plan, app.first_date, index, columns), style: styles.heading)
  })

  ui.label(wording.timings(app.plan, index))

  flags = app.plan.flags(index)
  if flags.clash is some(clash) {
    ui.label(wording.clash(app.plan, index, clash), style: styles.trouble)
  }

  if flags.crowd is some(people) {
    ui.label(wording.crowd(app.plan, index, people), style: styles.trouble)
  }

  if app.advice is some(advice) {
    style = if advice is :move_to(_) { styles.good } else { styles.caution }
    ui.label(wording.advice(app.plan, index, advice), style: style)
  }
}
