// The films tab and the screens tab, which are tables with a row for each.
import extra/term_ui as ui
import ./app { App, Place }
import ./plan { Plan }
import ./premieres
import ./promises
import ./styles
import ./week { Version }
import ./widgets
import ./wording

const film_columns = [
  ui.TableColumn { title: "Film (showings/promised)" },
  ui.TableColumn { title: "Length", width: :fixed(8), align: :right },
  ui.TableColumn { title: "Dubbed", width: :fixed(8), align: :right },
  ui.TableColumn { title: "Subtitled", width: :fixed(9), align: :right },
  ui.TableColumn { title: "Spanish", width: :fixed(8), align: :right },
  ui.TableColumn { title: "Promise", width: :fixed(10), align: :right },
]

pub fn films(edit app: App) {
  week = app.plan.week
  if week.films.is_empty() {
    return widgets.empty_tab("No films yet. Press a to add one.")
  }

  selected = ui.table_list(
    "films",
    film_columns,
    week.films.size,
    app.place.film,
    (row, column) => {
      match column {
        0 => widgets.name_cell(week.films[row].title)
        1 => ui.label("{week.films[row].minutes} min", align: :right)
        2 => progress_cell(app.plan, row, :dubbed)
        3 => progress_cell(app.plan, row, :subtitled)
        4 => progress_cell(app.plan, row, :spanish)
        else => match promises.owed(app.plan, row) {
          0 => ui.label("met", style: styles.good, align: :right)
          owed => ui.label("{owed} short", style: styles.caution, align: :right)
        }
      }
    },
  )

  included = Version.all.sum(version => premieres.from_last_week(app.plan, selected, version))
  if included > 0 {
    ui.label(wording.premieres_included(app.first_date, included))
  }

  if selected != app.place.film { app.go_to(Place { ..app.place, film: selected }) }
}

fn progress_cell(plan: Plan, film: Size, version: Version) {
  progress = promises.progress(plan, film, version)
  if progress.shown == 0 and progress.promised == 0 { return ui.label("-", align: :right) }
  style = if progress.missing() > 0 { styles.caution } else { styles.good }
  ui.label("{progress.shown}/{progress.promised}", style: style, align: :right)
}

const screen_columns = [
  ui.TableColumn { title: "Screen", width: :fixed(24) },
  ui.TableColumn { title: "Seats", width: :fixed(6), align: :right },
  ui.TableColumn { title: "Cleaning", width: :fixed(10), align: :right },
  ui.TableColumn { title: "Showings", width: :fixed(10), align: :right },
]

pub fn screens(edit app: App) {
  week = app.plan.week
  if week.screens.is_empty() {
    return widgets.empty_tab("No screens yet. Press a to add one.")
  }

  selected = ui.table_list(
    "screens",
    screen_columns,
    week.screens.size,
    app.place.screen,
    (row, column) => {
      screen = week.screens[row]
      text = match column {
        0 => return widgets.name_cell(screen.name)
        1 => "{screen.seats}"
        2 => "{screen.cleaning_minutes} min"
        else => "{week.showings.count(showing => showing.screen == row)}"
      }

      ui.label(text, align: screen_columns[column].align)
    },
  )

  if selected != app.place.screen { app.go_to(Place { ..app.place, screen: selected }) }
}
