// The forms with which a manager enters a week, and what each one changes.
import ./calendar { minutes_per_day }
import ./form { Form, value, words }
import ./week { Screen, Week, max_count }

// What a form is about. A position is none for something that's being added.
pub type Subject = screen(Size?)

pub fn form_for(week: Week, subject: Subject) -> Form {
  match subject {
    :screen(index) => screen_form(week, index)
  }
}

// If this fails, the week is as it was.
pub fn apply(edit week: Week, subject: Subject, form: Form) {
  match subject {
    :screen(index) => apply_screen(edit week, index, form)
  }
}

fn screen_form(week: Week, index: Size?) -> Form {
  screen = if index is some(at) {
    week.screens[at]
  } else {
    Screen { name: "Sala {week.screens.size + 1}", seats: 150, cleaning_minutes: 15 }
  }

  Form {
    title: if index is none { "Add a screen" } else { "Edit the screen" },
    fields: [
      words(:name, screen.name),
      value(:seats, "{screen.seats}"),
      value(:cleaning, "{screen.cleaning_minutes}"),
    ],
  }
}

fn apply_screen(edit week: Week, index: Size?, form: Form) {
  screen = Screen {
    name: form.name(:name, other_names(week.screens.map(each => each.name), index)),
    seats: form.number(:seats, 1, max_count),
    cleaning_minutes: form.number(:cleaning, 1, minutes_per_day),
  }

  if index is some(at) { week.change_screen(at, screen) } else { week.add_screen(screen) }
}

fn other_names(take names: List<Text>, index: Size?) -> List<Text> {
  if index is some(at) { names.remove(at) }
  names
}
