// The week's listings: a page in Spanish for the public, and a CSV for other systems.
import csv
import time { Date }
import unicode
import ./calendar { Thursday, business_date, clock_text, is_after_midnight }
import ./plan { Plan }
import ./week { Showing, Week }

pub fn as_csv(plan: Plan, first_date: Thursday) -> Text {
  var out = csv.Writer.for_people(',')
  out.write_row(["business_day", "calendar_date", "start", "end", "screen", "film", "version"])
  for index in running_order(plan) { out.write_row(csv_row(plan, first_date, index)) }

  // Without this mark, Excel garbles the accents.
  "\u{feff}{out.take_text()}"
}

// The position of each showing, in the order that they start.
fn running_order(plan: Plan) -> List<Int> {
  claim is_permutation(result, range_list(0, plan.week.showings.size))
  claim every at in 1..result.size {
    plan.slots[result[at - 1]].start <= plan.slots[result[at]].start
  }

  var order = List.filled_by(plan.week.showings.size, index => index)
  order.sort_by(index => (plan.slots[index].start, plan.slots[index].screen))
  order
}

fn csv_row(plan: Plan, first_date: Thursday, index: Size) -> List<Text> {
  require index < plan.week.showings.size

  // Its business day is the one that it was entered for, and after midnight its date is the next.
  spec entered = plan.week.showings[index]
  claim result.size == 7
    and first_date.plus_days(entered.day) is some(business)
    and business.plus_days(if entered.start >= 24 * 60 { 1 } else { 0 }) is some(date)
    and result[0] == "{business}"
    and result[1] == "{date}"
    and result[2] == clock_text(entered.start)

  (showing, slot) = (plan.week.showings[index], plan.slots[index])
  [
    "{business_date(first_date, showing.day)}",
    "{calendar.start_date(first_date, showing.day, showing.start)}",
    clock_text(showing.start),
    clock_text(slot.end),
    plan.week.screens[showing.screen].name,
    plan.week.films[showing.film].title,
    showing.version.code,
  ]
}

const weekdays = ["Lunes", "Martes", "Miércoles", "Jueves", "Viernes", "Sábado", "Domingo"]

const months = [
  "enero", "febrero", "marzo", "abril", "mayo", "junio",
  "julio", "agosto", "septiembre", "octubre", "noviembre", "diciembre",
]

fn spanish_date(date: Date) -> Text {
  "{weekdays[date.weekday() - 1]} {date.day} de {months[date.month - 1]} de {date.year}"
}

pub fn as_page(week: Week, first_date: Thursday) -> Text {
  var page = "CARTELERA\n"
  for section in sections(week, first_date) {
    if section.showings.is_empty() { continue }
    page.add("\n{spanish_date(section.date)}\n{day_table(week, section.showings)}")
  }

  if week.showings.any(showing => is_after_midnight(showing.start)) {
    page.add("\n* Después de medianoche, en la madrugada del día siguiente.\n")
  }

  page
}

// A heading on the page, and what's listed under it.
data Section { date: Date, showings: List<Showing> }

fn sections(week: Week, first_date: Thursday) -> List<Section> {
  claim result.size == 7
  claim every day in 0..7 { calendar.days_between(first_date, result[day].date) == day }

  // Each showing is listed once, under its business day, whatever its time.
  claim every showing: Showing {
    every day in 0..7 {
      result[day].showings.count_of(showing)
        == if day == showing.day and week.showings.has(showing) { 1 } else { 0 }
    }
  }

  List.filled_by(calendar.days_per_week, day => Section {
    date: business_date(first_date, day),
    showings: week.showings.filter(showing => showing.day == day),
  })
}

// A line for each film, version and screen.
fn day_table(week: Week, showings: [Showing]) -> Text {
  sorted = showings.sorted_by(each => (each.film, Int(each.version), each.screen, each.start))
  var rows = List<List<Text>>()
  for run in sorted.chunks_by(each => (each.film, each.version, each.screen)) {
    rows.push([
      week.films[run[0].film].title,
      run[0].version.code,
      week.screens[run[0].screen].name,
      run.map(start_text).join("  "),
    ])
  }

  unicode.format_table(rows, [])
}

fn start_text(showing: Showing) -> Text {
  claim if showing.start < 24 * 60 { result == clock_text(showing.start) }
  claim if showing.start >= 24 * 60 { result == "{clock_text(showing.start - 24 * 60)}*" }

  "{clock_text(showing.start)}{if is_after_midnight(showing.start) { "*" } else { "" }}"
}
