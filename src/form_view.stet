// Draws the form that's open, if there is one.
import extra/term_ui as ui
import extra/tui { Style }
import ./app { App }
import ./form { Choice, Field, Form, Label }
import ./names
import ./styles

const min_width = 64
const max_width = 80
const border_width = 4
const label_width = 27

// Only a film's or a screen's name makes a choice wide, and the screen's has the longer label.
const name_label_width = tui.display_width("› {Label.screen.text} ")
const max_choice_width = max_width - border_width - name_label_width
const max_option_width = max_choice_width - tui.display_width(between_arrows(""))

pub fn show(edit app: App) {
  edit dialog = app.dialog else return
  var is_submitted = false, is_canceled = false
  title = copy dialog.form.title
  ui.dialog("form", title, width: :fixed(width_for(dialog.form)), () => {
    for edit field in dialog.form.fields {
      if field_row(edit field) { is_submitted = true }
    }

    ui.text(dialog.error, style: styles.trouble)
    ui.label("↑↓ field  ←→ choose  Enter save  Esc cancel", style: styles.muted)
    is_canceled = ui.is_pressed(:escape)
  })

  if is_canceled { app.dialog = none }
  if is_submitted and app.submit() is some(wrong) { ui.focus(wrong.name) }
}

// It's wide enough for every option, so that it stays still while they're gone through.
fn width_for(form: Form) -> Size {
  widest = form.fields.map(field => choice_width(field)).max() else 0
  (border_width + label_width + widest).clamp(min_width, max_width)
}

fn choice_width(field: Field) -> Int {
  :choice(choice) = field.input else return 0
  min(
    choice.options.map(option => tui.display_width(option_text(option))).max() else 0,
    max_choice_width,
  )
}

fn option_text(option: Str) -> Text {
  between_arrows(names.shortened_if_very_long(option, max_option_width))
}

fn between_arrows(text: Str) -> Text { "‹ {text} ›" }

// Returns true at Enter.
fn field_row(edit field: Field) -> Bool {
  name = field.label.name
  var is_submitted = false
  ui.row(() => {
    has_focus = ui.has_focus(name)
    marker = if has_focus { "›" } else { " " }

    // A long choice takes the room after its label.
    width = min(label_width, max_width - border_width - choice_width(field))
    ui.label("{marker} {field.label.text}", style: Style { bold: has_focus }, width: :fixed(width))
    is_submitted = match edit field.input {
      :words(text) => words_input(name, edit text)
      :value(current, typed) => ui.text_input(name, edit typed, placeholder: current)
      :choice(choice) => choice_input(name, edit choice)
    }
  })

  is_submitted
}

// An input scrolls while it's typed in, and otherwise would cut off the end of a long name.
fn words_input(name: Str, edit text: Text) -> Bool {
  if ui.has_focus(name) { return ui.text_input(name, edit text) }
  ui.label(names.shortened(text, min_width - border_width - label_width), width: :fill)

  // The label stands in for the input, which still has to be there for the focus to come back to.
  ui.text_input(name, edit text, width: :fixed(0))
}

fn choice_input(name: Str, edit choice: Choice) -> Bool {
  var is_submitted = false
  ui.control(name, width: :fill, has_focus => {
    ui.text(
      option_text(choice.options[choice.chosen]),
      style: Style { reverse: has_focus },
      width: :fit,
    )
    if ui.is_pressed(:left) { choice.turn(-1) }
    if ui.is_pressed(:right) { choice.turn(1) }
    is_submitted = ui.is_pressed(:enter)
    ui.on_event(event => {
      :key(:char(letter), :plain) = event else return false
      choice.seek(letter)
      true
    })
  })

  is_submitted
}
