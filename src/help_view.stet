// The list of keys, and what the grid's marks mean.
import extra/term_ui as ui
import ./app { App }
import ./styles

const keys = [
  ("1 2 3 4", "the grid, films, screens or crews"),
  ("arrows", "move the cursor"),
  ("[ ]", "the day before or after"),
  ("a e d", "add, edit (or Enter), delete"),
  ("f", "fill a screen with a film's showings"),
  ("+ -", "move a showing by five minutes"),
  ("n", "go to the next flag"),
  ("s", "take the suggested start"),
  ("c", "copy this day to other days"),
  ("h", "house rules: trailers, crews, lobby and hours"),
  ("u", "undo"),
  ("x", "export the listings"),
  ("q", "quit (changes are saved as you go)"),
]

const marks = [
  ("#2", "the crew that cleans after a showing"),
  ("X", "overlaps another, or leaves no time to clean"),
  ("C", "no crew is free in time"),
  ("L", "too many people in the lobby"),
  ("owed", "promised, and not yet in the week or a premiere"),
]

pub fn show(edit app: App) {
  if not app.is_showing_help { return }
  ui.dialog("help", "Keys and marks (Esc closes)", width: :fixed(64), () => {
    for (key, meaning) in keys { line(key, meaning) }
    ui.separator()
    for (mark, meaning) in marks { line(mark, meaning) }
    if ui.is_pressed(:escape) or ui.is_pressed(:char('?')) or ui.is_pressed(:char('q')) {
      app.is_showing_help = false
    }
  })
}

fn line(name: Str, meaning: Str) {
  ui.row(() => {
    ui.label(name, style: styles.heading, width: :fixed(9))
    ui.label(meaning)
  })
}
