// The crews tab, which lists each crew's round for the day.
import extra/term_ui as ui
import extra/tui
import ./app { App }
import ./calendar { clock_text }
import ./names
import ./plan { Plan }
import ./rounds
import ./styles
import ./widgets
import ./wording

// The columns of a round that its times, its spacing and the scroll bar take.
const round_margins = 18
const min_name_width = 16
const remarks_width = "  dirty from 00:00  too late".size

pub fn show(app: App) {
  plan = app.plan
  order = rounds.in_order(plan, app.place.day)
  if order.is_empty() {
    return widgets.empty_tab("There's nothing to clean on this day.")
  }

  ui.with_size((columns, _) => ui.scroll_list("crews {app.place.day}", order.size, row => {
    index = order[row]
    cleaning = plan.rota[index]
    if row == 0 or plan.rota[order[row - 1]].crew != cleaning.crew {
      ui.label("Crew {cleaning.crew + 1}", style: styles.heading)
    }

    ui.row(gap: 2, padding: (2, 0), () => {
      ui.label(wording.span(cleaning.from, cleaning.until))
      screen_to_clean(plan, index, max(columns - round_margins, 0))
    })
  }))
}

// The remarks go under a name that leaves no room for them.
fn screen_to_clean(plan: Plan, index: Size, columns: Size) {
  name = names.shortened_if_very_long(plan.week.screens[plan.slots[index].screen].name, columns)
  width = max(tui.display_width(name), min_name_width)
  if width + remarks_width <= columns {
    ui.label(name, width: :fixed(width))
    return remarks(plan, index)
  }

  ui.column(width: :fill, () => {
    ui.text(name)
    ui.row(gap: 2, () => remarks(plan, index))
  })
}

fn remarks(plan: Plan, index: Size) {
  emptied = plan.slots[index].end
  if plan.rota[index].from > emptied {
    ui.label("dirty from {clock_text(emptied)}", style: styles.muted)
  }

  if rounds.is_too_late(plan, index) { ui.label("too late", style: styles.trouble) }
}
