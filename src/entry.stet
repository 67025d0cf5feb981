// The forms with which a manager enters a week, and what each one changes.
import ./calendar { minutes_per_day }
import ./form { Form, value, words }
import ./week { Film, Promise, Screen, Week, max_count }

// What a form is about. A position is none for something that's being added.
pub type Subject = screen(Size?) | film(Size?)

pub fn form_for(week: Week, subject: Subject) -> Form {
  match subject {
    :screen(index) => screen_form(week, index)
    :film(index) => film_form(week, index)
  }
}

// If this fails, the week is as it was.
pub fn apply(edit week: Week, subject: Subject, form: Form) {
  match subject {
    :screen(index) => apply_screen(edit week, index, form)
    :film(index) => apply_film(edit week, index, form)
  }
}

fn screen_form(week: Week, index: Size?) -> Form {
  screen = if index is some(at) {
    week.screens[at]
  } else {
    Screen { name: "Sala {week.screens.size + 1}", seats: 150, cleaning_minutes: 15 }
  }

  Form {
    title: if index is none { "Add a screen" } else { "Edit the screen" },
    fields: [
      words(:name, screen.name),
      value(:seats, "{screen.seats}"),
      value(:cleaning, "{screen.cleaning_minutes}"),
    ],
  }
}

fn apply_screen(edit week: Week, index: Size?, form: Form) {
  screen = Screen {
    name: form.name(:name, other_names(week.screens.map(each => each.name), index)),
    seats: form.number(:seats, 1, max_count),
    cleaning_minutes: form.number(:cleaning, 1, minutes_per_day),
  }

  if index is some(at) { week.change_screen(at, screen) } else { week.add_screen(screen) }
}

fn film_form(week: Week, index: Size?) -> Form {
  film = index.map(at => week.films[at])
  promise = film?.promise else Promise {}
  Form {
    title: if index is none { "Add a film" } else { "Edit the film" },
    fields: [
      words(:title, film?.title else ""),
      value(:length, if film is some(known) { "{known.minutes}" } else { "" }),
      value(:dubbed, "{promise.dubbed}"),
      value(:subtitled, "{promise.subtitled}"),
      value(:spanish, "{promise.spanish}"),
    ],
  }
}

fn apply_film(edit week: Week, index: Size?, form: Form) {
  film = Film {
    title: form.name(:title, other_names(week.films.map(each => each.title), index)),
    minutes: form.number(:length, 1, minutes_per_day),
    promise: Promise {
      dubbed: form.number(:dubbed, 0, max_count),
      subtitled: form.number(:subtitled, 0, max_count),
      spanish: form.number(:spanish, 0, max_count),
    },
  }

  if index is some(at) { week.change_film(at, film) } else { week.add_film(film) }
}

fn other_names(take names: List<Text>, index: Size?) -> List<Text> {
  if index is some(at) { names.remove(at) }
  names
}
