// The screens tab: a table of the screens.
import extra/term_ui as ui
import ./app { App, Place }
import ./widgets

const screen_columns = [
  ui.TableColumn { title: "Screen", width: :fixed(24) },
  ui.TableColumn { title: "Seats", width: :fixed(6), align: :right },
  ui.TableColumn { title: "Cleaning", width: :fixed(10), align: :right },
  ui.TableColumn { title: "Showings", width: :fixed(10), align: :right },
]

pub fn show(edit app: App) {
  week = app.plan.week
  if week.screens.is_empty() {
    return widgets.empty_tab("No screens yet. Press a to add one.")
  }

  selected = ui.table_list(
    "screens",
    screen_columns,
    week.screens.size,
    app.place.screen,
    (row, column) => {
      screen = week.screens[row]
      text = match column {
        0 => return widgets.name_cell(screen.name)
        1 => "{screen.seats}"
        2 => "{screen.cleaning_minutes} min"
        else => "{week.showings.count(showing => showing.screen == row)}"
      }

      ui.label(text, align: screen_columns[column].align)
    },
  )

  if selected != app.place.screen { app.go_to(Place { ..app.place, screen: selected }) }
}
