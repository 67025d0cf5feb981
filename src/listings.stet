// The week's listings: a page in Spanish for the public, and a CSV for other systems.
import csv
import time { Date }
import unicode
import ./calendar { Thursday, business_date, clock_text, is_after_midnight }
import ./plan { Plan }
import ./week { Showing, Week }

// A row for each showing, in the order that they start.
pub fn as_csv(plan: Plan, first_date: Thursday) -> Text {
  var order = List.filled_by(plan.slots.size, index => index)
  order.sort_by(index => (plan.slots[index].start, plan.slots[index].screen))

  var out = csv.Writer.for_people(',')
  out.write_row(["business_day", "calendar_date", "start", "end", "screen", "film", "version"])
  for index in order {
    (showing, slot) = (plan.week.showings[index], plan.slots[index])
    out.write_row([
      "{business_date(first_date, showing.day)}",
      "{calendar.calendar_date(first_date, slot.start)}",
      clock_text(slot.start),
      clock_text(slot.end),
      plan.week.screens[showing.screen].name,
      plan.week.films[showing.film].title,
      showing.version.code,
    ])
  }

  // Without this mark, Excel garbles the accents.
  "\u{feff}{out.take_text()}"
}

const weekdays = ["Lunes", "Martes", "Miércoles", "Jueves", "Viernes", "Sábado", "Domingo"]

const months = [
  "enero", "febrero", "marzo", "abril", "mayo", "junio",
  "julio", "agosto", "septiembre", "octubre", "noviembre", "diciembre",
]

fn spanish_date(date: Date) -> Text {
  "{weekdays[date.weekday() - 1]} {date.day} de {months[date.month - 1]} de {date.year}"
}

pub fn as_page(week: Week, first_date: Thursday) -> Text {
  var page = "CARTELERA\n"
  for day in 0..calendar.days_per_week {
    showings = week.showings.filter(showing => showing.day == day)
    if showings.is_empty() { continue }
    page.add("\n{spanish_date(business_date(first_date, day))}\n{day_table(week, showings)}")
  }

  if week.showings.any(showing => is_after_midnight(showing.start)) {
    page.add("\n* Después de medianoche, en la madrugada del día siguiente.\n")
  }

  page
}

// A line for each film, version and screen.
fn day_table(week: Week, showings: [Showing]) -> Text {
  sorted = showings.sorted_by(each => (each.film, Int(each.version), each.screen, each.start))
  var rows = List<List<Text>>()
  for run in sorted.chunks_by(each => (each.film, each.version, each.screen)) {
    rows.push([
      week.films[run[0].film].title,
      run[0].version.code,
      week.screens[run[0].screen].name,
      run.map(start_text).join("  "),
    ])
  }

  unicode.format_table(rows, [])
}

fn start_text(showing: Showing) -> Text {
  "{clock_text(showing.start)}{if is_after_midnight(showing.start) { "*" } else { "" }}"
}
