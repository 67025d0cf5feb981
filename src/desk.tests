// A manager's desk, at which a test types at the view and reads the screen, with no terminal.
import extra/term_ui as ui
import extra/tui
import ./app { App }
import ./calendar
import ./helpers { first_date }
import ./neighbors { Neighbors }
import ./view
import ./week { Week }

pub data Desk { app: App, session: ui.Session }

pub fn Desk.new(week: Week, neighbors: Neighbors = Neighbors {}) -> Desk {
  Desk { app: App.new(first_date, week, neighbors), session: ui.Session.new((80, 24)) }
}

pub fn Desk.frame(edit self) -> tui.Frame {
  @session.render((edit provider) => with ui.View = edit provider { view.show(edit @app) })
}

// Returns the text on the screen after these keys, with each run of spaces as one.
pub fn Desk.press(edit self, keys: Str) -> Text {
  @session.send_keys(keys)
  @frame().text().lines().map(line => line.words().list().join(" ")).join("\n")
}

// The days and starts of the showings that come after this many, earliest first.
pub fn Desk.starts_after(self, count: Size) -> Text {
  @app.plan.week.showings[count..]
    .sorted_by(each => (each.day, each.start))
    .map(each => "{weekdays[each.day]} {calendar.clock_text(each.start)}")
    .join(", ")
}

const weekdays = ["Thu", "Fri", "Sat", "Sun", "Mon", "Tue", "Wed"]
