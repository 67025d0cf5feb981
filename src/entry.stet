// The forms with which a manager enters a week, and how each one is read. App makes the change.
import ./calendar { Day, Thursday, Time, clock_text, days_per_week, minutes_per_day }
import ./fill { Amount, Request }
import ./form { Form, Invalid, Label, choice, value, words }
import ./week { Film, House, Promise, Screen, Showing, Version, Week, max_count }

// What a form is about. A position is none for something that's being added. A showing's or a
// fill's form begins with the values that are given here.
pub type Subject =
  | screen(Size?)
  | film(Size?)
  | showing(Size?, Showing)
  | house
  | copy_day(Day)
  | fill(Request)

pub fn form_for(week: Week, first_date: Thursday, subject: Subject) -> Form {
  match subject {
    :screen(index) => screen_form(week, index)
    :film(index) => film_form(week, index)
    :showing(index, showing) => showing_form(week, first_date, index, showing)
    :house => house_form(week.house)
    :copy_day(day) => copy_form(first_date, day)
    :fill(request) => fill_form(week, first_date, request)
  }
}

fn screen_form(week: Week, index: Size?) -> Form {
  screen = if index is some(at) {
    week.screens[at]
  } else {
    Screen { name: "Sala {week.screens.size + 1}", seats: 150, cleaning_minutes: 15 }
  }

  Form {
    title: if index is none { "Add a screen" } else { "Edit the screen" },
    fields: [
      words(:name, screen.name),
      value(:seats, "{screen.seats}"),
      value(:cleaning, "{screen.cleaning_minutes}"),
    ],
  }
}

pub fn read_screen(form: Form, week: Week, index: Size?) -> Screen {
  Screen {
    name: form.name(:name, other_names(week.screens.map(each => each.name), index)),
    seats: form.number(:seats, 1, max_count),
    cleaning_minutes: form.number(:cleaning, 1, minutes_per_day),
  }
}

fn film_form(week: Week, index: Size?) -> Form {
  film = index.map(at => week.films[at])
  promise = film?.promise else Promise {}
  Form {
    title: if index is none { "Add a film" } else { "Edit the film" },
    fields: [
      words(:title, film?.title else ""),
      value(:length, if film is some(known) { "{known.minutes}" } else { "" }),
      value(:dubbed, "{promise.dubbed}"),
      value(:subtitled, "{promise.subtitled}"),
      value(:spanish, "{promise.spanish}"),
    ],
  }
}

pub fn read_film(form: Form, week: Week, index: Size?) -> Film {
  Film {
    title: form.name(:title, other_names(week.films.map(each => each.title), index)),
    minutes: form.number(:length, 1, minutes_per_day),
    promise: Promise {
      dubbed: form.number(:dubbed, 0, max_count),
      subtitled: form.number(:subtitled, 0, max_count),
      spanish: form.number(:spanish, 0, max_count),
    },
  }
}

fn showing_form(week: Week, first_date: Thursday, index: Size?, showing: Showing) -> Form {
  Form {
    title: if index is none { "Add a showing" } else { "Edit the showing" },
    fields: [
      value(:start, clock_text(showing.start)),
      choice(:film, week.films.map(film => film.title), showing.film),
      choice(:version, Version.all.map(version => "{version.title}"), Int(showing.version)),
      value(:percent_full, "{showing.percent_full}"),
      choice(:screen, week.screens.map(screen => screen.name), showing.screen),
      choice(:day, day_names(first_date), showing.day),
    ],
  }
}

fn day_names(first_date: Thursday) -> List<Text> {
  List.filled_by(days_per_week, day => calendar.long_date(calendar.business_date(first_date, day)))
}

pub fn read_showing(form: Form) -> Showing {
  Showing {
    start: form.time(:start),
    film: form.chosen(:film),
    version: Version.all[form.chosen(:version)],
    percent_full: form.number(:percent_full, 1, 100),
    screen: form.chosen(:screen),
    day: form.chosen(:day),
  }
}

fn house_form(house: House) -> Form {
  Form {
    title: "House rules",
    fields: [
      value(:trailers, "{house.trailer_minutes}"),
      value(:crews, "{house.crews}"),
      value(:lobby, "{house.lobby_capacity}"),
      value(:arrival, "{house.arrival_minutes}"),
      value(:first_start, clock_text(house.first_start)),
      value(:last_start, clock_text(house.last_start)),
    ],
  }
}

fn read_hours(form: Form, first: Label, last: Label) -> (Time, Time) {
  (first_start, last_start) = (form.time(first), form.time(last))
  if first_start > last_start {
    fail Invalid {
      label: last,
      message: "The last start is before the first. A day runs from 06:00.",
    }
  }

  (first_start, last_start)
}

pub fn read_house(form: Form) -> House {
  (first_start, last_start) = read_hours(form, :first_start, :last_start)
  House {
    trailer_minutes: form.number(:trailers, 0, minutes_per_day),
    crews: form.number(:crews, 1, max_count),
    lobby_capacity: form.number(:lobby, 1, max_count),
    arrival_minutes: form.number(:arrival, 1, minutes_per_day),
    first_start,
    last_start,
  }
}

// The choices are the other days, starting with the next, and then all of them.
fn copy_form(first_date: Thursday, from: Day) -> Form {
  names = day_names(first_date)
  targets = other_days(from).map(day => names[day]) + ["All the other days"]
  Form { title: "Copy {names[from]}", fields: [choice(:target, targets, 0)] }
}

fn other_days(day: Day) -> List<Day> {
  List.filled_by(days_per_week - 1, step => (day + step + 1) % days_per_week)
}

// The days to replace with a copy of that one.
pub fn read_copy(form: Form, from: Day) -> List<Day> {
  (days, chosen) = (other_days(from), form.chosen(:target))
  if chosen == days.size { days } else { [days[chosen]] }
}

fn fill_form(week: Week, first_date: Thursday, request: Request) -> Form {
  Form {
    title: "Fill a screen",
    fields: [
      choice(:film, week.films.map(film => film.title), request.film),
      choice(:version, Version.all.map(version => "{version.title}"), Int(request.version)),
      choice(:screen, week.screens.map(screen => screen.name), request.screen),
      value(:percent_full, "{request.percent_full}"),
      choice(:first_day, day_names(first_date), request.first_day),
      choice(:last_day, day_names(first_date), request.last_day),
      value(:fill_from, clock_text(request.first_start)),
      value(:fill_until, clock_text(request.last_start)),
      choice(:amount, Amount.all.map(amount => "{amount.title}"), Int(request.amount)),
    ],
  }
}

pub fn read_fill(form: Form) -> Request {
  percent_full = form.number(:percent_full, 1, 100)
  (first_day, last_day) = (form.chosen(:first_day), form.chosen(:last_day))
  if first_day > last_day {
    fail Invalid {
      label: :last_day,
      message: "The last day is before the first. A week runs from Thursday.",
    }
  }

  (first_start, last_start) = read_hours(form, :fill_from, :fill_until)
  Request {
    film: form.chosen(:film),
    version: Version.all[form.chosen(:version)],
    screen: form.chosen(:screen),
    percent_full,
    first_day,
    last_day,
    first_start,
    last_start,
    amount: Amount.all[form.chosen(:amount)],
  }
}

fn other_names(take names: List<Text>, index: Size?) -> List<Text> {
  if index is some(at) { names.remove(at) }
  names
}
