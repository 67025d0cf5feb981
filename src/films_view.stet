// The films tab: a table of the films and their promises, and a line about any premieres.
import extra/term_ui as ui
import ./app { App, Place }
import ./plan { Plan }
import ./premieres
import ./promises
import ./styles
import ./week { Version }
import ./widgets
import ./wording

const film_columns = [
  ui.TableColumn { title: "Film (showings/promised)" },
  ui.TableColumn { title: "Length", width: :fixed(8), align: :right },
  ui.TableColumn { title: "Dubbed", width: :fixed(8), align: :right },
  ui.TableColumn { title: "Subtitled", width: :fixed(9), align: :right },
  ui.TableColumn { title: "Spanish", width: :fixed(8), align: :right },
  ui.TableColumn { title: "Promise", width: :fixed(10), align: :right },
]

pub fn show(edit app: App) {
  week = app.plan.week
  if week.films.is_empty() {
    return widgets.empty_tab("No films yet. Press a to add one.")
  }

  selected = ui.table_list(
    "films",
    film_columns,
    week.films.size,
    app.place.film,
    (row, column) => {
      match column {
        0 => widgets.name_cell(week.films[row].title)
        1 => ui.label("{week.films[row].minutes} min", align: :right)
        2 => progress_cell(app.plan, row, :dubbed)
        3 => progress_cell(app.plan, row, :subtitled)
        4 => progress_cell(app.plan, row, :spanish)
        else => match promises.owed(app.plan, row) {
          0 => ui.label("met", style: styles.good, align: :right)
          owed => ui.label("{owed} short", style: styles.caution, align: :right)
        }
      }
    },
  )

  included = Version.all.sum(version => premieres.from_last_week(app.plan, selected, version))
  if included > 0 {
    ui.label(wording.premieres_included(app.first_date, included))
  }

  if selected != app.place.film { app.go_to(Place { ..app.place, film: selected }) }
}

fn progress_cell(plan: Plan, film: Size, version: Version) {
  progress = promises.progress(plan, film, version)
  if progress.shown == 0 and progress.promised == 0 { return ui.label("-", align: :right) }
  style = if progress.missing() > 0 { styles.caution } else { styles.good }
  ui.label("{progress.shown}/{progress.promised}", style: style, align: :right)
}
