// Strips that show how busy the lobby and the crews are, under a line of hours. The rule
// below them is heavier while the selected showing plays.
import extra/term_ui as ui
import extra/tui { Frame, Style }
import ./activity { Activity }
import ./app { App }
import ./calendar
import ./styles

const label_width = 6
const bars = [" ", "▁", "▂", "▃", "▄", "▅", "▆", "▇"]

// The minutes that a column may stand for, which fit evenly into an hour.
const scales = [5, 10, 15, 20, 30, 60]

pub fn show(app: App) {
  ui.canvas(height: :fixed(4), (edit frame) => draw(edit frame, app))
}

fn draw(edit frame: Frame, app: App) {
  (from, until) = activity.working_hours(app.plan, app.place.day)
  scale = scales.first_where(each => each * (frame.columns - label_width) >= until - from) else 60
  hours_per_label = (3 * scale).ceil_div(60)
  selected = app.selected_showing().map(index => app.plan.slots[index])
  frame.put(0, 1, "Lobby", styles.heading)
  frame.put(0, 2, "Crews", styles.heading)
  frame.put(0, 3, "─".repeat(frame.columns), styles.muted)

  for minute in from..until by scale {
    column = label_width + (minute - from) / scale
    if (minute - from) % (hours_per_label * 60) == 0 {
      frame.put(column, 0, calendar.clock_text(minute)[..2], styles.muted)
    }

    if selected is some(slot) and slot.start < minute + scale and minute < slot.end {
      frame.put(column, 3, "━", Style { color: :cyan })
    }

    found = activity.during(app.plan, minute, minute + scale)
    (bar, bar_style) = lobby_mark(found, app.plan.week.house.lobby_capacity)
    frame.put(column, 1, bar, bar_style)
    (digit, digit_style) = crew_mark(found, app.plan.week.house.crews)
    frame.put(column, 2, digit, digit_style)
  }
}

fn lobby_mark(found: Activity, capacity: Int) -> (Str, Style) {
  if found.people > capacity { return ("!", styles.alarm) }
  (bars[(found.people * (bars.size - 1)).ceil_div(capacity)], styles.good)
}

fn crew_mark(found: Activity, crews: Int) -> (Text, Style) {
  if found.is_short_of_crews { return ("!", styles.alarm) }
  style = if found.busy_crews == crews { styles.caution } else { styles.good }
  match found.busy_crews {
    0 => ("·", styles.muted)
    1..=9 => ("{found.busy_crews}", style)
    else => ("+", style)
  }
}
