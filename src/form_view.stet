// Draws the form that's open, if there is one.
import extra/term_ui as ui
import extra/tui { Style }
import ./app { App }
import ./form { Choice, Field }
import ./styles

pub fn show(edit app: App) {
  edit dialog = app.dialog else return
  var is_submitted = false, is_canceled = false
  title = copy dialog.form.title
  ui.dialog("form", title, width: :fixed(64), () => {
    for edit field in dialog.form.fields {
      if field_row(edit field) { is_submitted = true }
    }

    ui.text(dialog.error, style: styles.trouble)
    ui.label("↑↓ field  ←→ choose  Enter save  Esc cancel", style: styles.muted)
    is_canceled = ui.is_pressed(:escape)
  })

  if is_canceled { app.dialog = none }
  if is_submitted and app.submit() is some(wrong) { ui.focus(wrong.name) }
}

// Returns true at Enter.
fn field_row(edit field: Field) -> Bool {
  name = field.label.name
  var is_submitted = false
  ui.row(() => {
    has_focus = ui.has_focus(name)
    marker = if has_focus { "›" } else { " " }
    ui.label("{marker} {field.label.text}", style: Style { bold: has_focus }, width: :fixed(27))
    is_submitted = match edit field.input {
      :words(text) => ui.text_input(name, edit text)
      :value(current, typed) => ui.text_input(name, edit typed, placeholder: current)
      :choice(choice) => choice_input(name, edit choice)
    }
  })

  is_submitted
}

fn choice_input(name: Str, edit choice: Choice) -> Bool {
  var is_submitted = false
  ui.control(name, width: :fill, has_focus => {
    ui.label(
      "‹ {choice.options[choice.chosen]} ›",
      style: Style { reverse: has_focus },
      width: :fit,
    )
    if ui.is_pressed(:left) { choice.turn(-1) }
    if ui.is_pressed(:right) { choice.turn(1) }
    is_submitted = ui.is_pressed(:enter)
    ui.on_event(event => {
      :key(:char(letter), :plain) = event else return false
      choice.seek(letter)
      true
    })
  })

  is_submitted
}
