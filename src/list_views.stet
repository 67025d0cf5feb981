// The tabs that are plain tables.
import extra/term_ui as ui
import extra/tui
import ./app { App, Place }
import ./calendar { clock_text }
import ./load
import ./names
import ./plan { Plan }
import ./premieres
import ./promises
import ./styles
import ./week { Version }
import ./wording

const film_columns = [
  ui.TableColumn { title: "Film (showings/promised)" },
  ui.TableColumn { title: "Length", width: :fixed(8), align: :right },
  ui.TableColumn { title: "Dubbed", width: :fixed(8), align: :right },
  ui.TableColumn { title: "Subtitled", width: :fixed(9), align: :right },
  ui.TableColumn { title: "Spanish", width: :fixed(8), align: :right },
  ui.TableColumn { title: "Promise", width: :fixed(10), align: :right },
]

pub fn films(edit app: App) {
  week = app.plan.week
  if week.films.is_empty() { return empty("No films yet. Press a to add one.") }
  selected = ui.table_list(
    "films",
    film_columns,
    week.films.size,
    app.place.film,
    (row, column) => {
      match column {
        0 => name_cell(week.films[row].title)
        1 => ui.label("{week.films[row].minutes} min", align: :right)
        2 => progress_cell(app.plan, row, :dubbed)
        3 => progress_cell(app.plan, row, :subtitled)
        4 => progress_cell(app.plan, row, :spanish)
        else => match promises.owed(app.plan, row) {
          0 => ui.label("met", style: styles.good, align: :right)
          owed => ui.label("{owed} short", style: styles.caution, align: :right)
        }
      }
    },
  )

  included = Version.all.sum(version => premieres.from_last_week(app.plan, selected, version))
  if included > 0 {
    ui.label(wording.premieres_included(app.first_date, included))
  }

  if selected != app.place.film { app.go_to(Place { ..app.place, film: selected }) }
}

fn name_cell(name: Str) {
  ui.with_size(height: :fixed(1), (columns, _) => ui.label(names.shortened(name, columns)))
}

fn progress_cell(plan: Plan, film: Size, version: Version) {
  progress = promises.progress(plan, film, version)
  if progress.shown == 0 and progress.promised == 0 { return ui.label("-", align: :right) }
  style = if progress.missing() > 0 { styles.caution } else { styles.good }
  ui.label("{progress.shown}/{progress.promised}", style: style, align: :right)
}

const screen_columns = [
  ui.TableColumn { title: "Screen", width: :fixed(24) },
  ui.TableColumn { title: "Seats", width: :fixed(6), align: :right },
  ui.TableColumn { title: "Cleaning", width: :fixed(10), align: :right },
  ui.TableColumn { title: "Showings", width: :fixed(10), align: :right },
]

pub fn screens(edit app: App) {
  week = app.plan.week
  if week.screens.is_empty() { return empty("No screens yet. Press a to add one.") }
  selected = ui.table_list(
    "screens",
    screen_columns,
    week.screens.size,
    app.place.screen,
    (row, column) => {
      screen = week.screens[row]
      text = match column {
        0 => return name_cell(screen.name)
        1 => "{screen.seats}"
        2 => "{screen.cleaning_minutes} min"
        else => "{week.showings.count(showing => showing.screen == row)}"
      }

      ui.label(text, align: screen_columns[column].align)
    },
  )

  if selected != app.place.screen { app.go_to(Place { ..app.place, screen: selected }) }
}

// Each crew's round for the day.
pub fn crews(app: App) {
  plan = app.plan
  var round = List.filled_by(plan.week.showings.size, index => index)
  round.retain(index => plan.week.showings[index].day == app.place.day)
  round.sort_by(index => (plan.rota[index].crew, plan.rota[index].from))
  if round.is_empty() { return empty("There's nothing to clean on this day.") }

  ui.with_size((columns, _) => ui.scroll_list("crews {app.place.day}", round.size, row => {
    index = round[row]
    cleaning = plan.rota[index]
    if row == 0 or plan.rota[round[row - 1]].crew != cleaning.crew {
      ui.label("Crew {cleaning.crew + 1}", style: styles.heading)
    }

    ui.row(gap: 2, padding: (2, 0), () => {
      ui.label(wording.span(cleaning.from, cleaning.until))
      screen_to_clean(plan, index, max(columns - round_margins, 0))
    })
  }))
}

// The columns of a round that its times, its spacing and the scroll bar take.
const round_margins = 18
const min_name_width = 16
const remarks_width = "  dirty from 00:00  too late".size

// The remarks go under a name that leaves no room for them.
fn screen_to_clean(plan: Plan, index: Size, columns: Size) {
  name = names.whole(plan.week.screens[plan.slots[index].screen].name, columns)
  width = max(tui.display_width(name), min_name_width)
  if width + remarks_width <= columns {
    ui.label(name, width: :fixed(width))
    return remarks(plan, index)
  }

  ui.column(width: :fill, () => {
    ui.text(name)
    ui.row(gap: 2, () => remarks(plan, index))
  })
}

fn remarks(plan: Plan, index: Size) {
  emptied = plan.slots[index].end
  if plan.rota[index].from > emptied {
    ui.label("dirty from {clock_text(emptied)}", style: styles.muted)
  }

  if load.is_too_late(plan, index) { ui.label("too late", style: styles.trouble) }
}

pub fn empty(hint: Str) {
  ui.column(height: :fill, padding: (1, 1), () => ui.text(hint, style: styles.caution))
}
