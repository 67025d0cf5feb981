// Types random edits to the showings, and compares the week with a plain list of them.
import ./calendar { Day }
import ./desk { Desk }
import ./helpers { Booking, booked }
import ./keystrokes { down, escape, left, right, up }
import ./week { Showing, Version }

// Which of the week's showings to act on is given as a number, to be taken modulo their count.
type Edit =
  | add(Booking)
  | change(u8, Booking)
  | delete(u8)
  | copy_day(from: Day, to: Day)
  | copy_to_all(Day)
  | undo

// Puts the cursor on a day and a screen, and as far along as the showing at this start.
fn Desk.point_at(edit self, day: Day, screen: Size, start: Int = 0) {
  column = @app.plan.week.showings.count(
    each => (each.day, each.screen) == (day, screen) and each.start < start
  )
  turns = "]".repeat((day - @app.place.day).floor_mod(7))
  _ = @press(
    "{turns}{up.repeat(2)}{down.repeat(screen)}{left.repeat(@app.place.column)}{right.repeat(column)}"
  )
}

// Fills in the showing's form that's open, and leaves it even if it's refused.
fn Desk.fill_in(edit self, wanted: Showing) {
  some(:showing(_, shown)) = @app.dialog?.subject else panic("the form is open")
  fields = [
    calendar.clock_text(wanted.start),
    right.repeat((wanted.film - shown.film).floor_mod(2)),
    right.repeat((Int(wanted.version) - Int(shown.version)).floor_mod(3)),
    "",
    right.repeat((wanted.screen - shown.screen).floor_mod(3)),
    right.repeat((wanted.day - shown.day).floor_mod(7)),
  ]

  _ = @press("{fields.join("\t")}\r")
  if @app.dialog is not none { _ = @press(escape) }
}

fn with_day_copied(model: [Showing], from: Day, to: Day) -> List<Showing> {
  copies = model.filter(each => each.day == from).map(each => Showing { ..each, day: to })
  model.filter(each => each.day != to) + copies
}

fn is_free(model: [Showing], wanted: Showing) -> Bool {
  model.all(
    each => (each.day, each.screen, each.start) != (wanted.day, wanted.screen, wanted.start)
  )
}

// Types the keys for an edit, and returns the showings that there should then be.
fn Desk.make(edit self, edit_to_make: Edit, take model: List<Showing>) -> List<Showing> {
  match edit_to_make {
    :add(booking) => {
      wanted = booked([booking]).showings[0]
      _ = @press("a")
      @fill_in(wanted)
      if is_free(model, wanted) { model.push(wanted) }
    }
    :change(choice, booking) if not model.is_empty() => {
      (index, wanted) = (Int(choice) % model.size, booked([booking]).showings[0])
      @point_at(model[index].day, model[index].screen, model[index].start)
      _ = @press("e")
      @fill_in(wanted)
      if is_free(model[..index] + model[index + 1..], wanted) { model[index] = wanted }
    }
    :delete(choice) if not model.is_empty() => {
      gone = model.remove(Int(choice) % model.size)
      @point_at(gone.day, gone.screen, gone.start)
      _ = @press("d")
    }
    :copy_day(from, to) if from != to => {
      @point_at(from, 0)
      _ = @press("c{right.repeat((to - from - 1).floor_mod(7))}\r")
      model = with_day_copied(model, from, to)
    }
    :copy_to_all(from) => {
      @point_at(from, 0)
      _ = @press("ca\r")
      for step in 1..7 { model = with_day_copied(model, from, (from + step) % 7) }
    }
    :undo => _ = @press("u")
    :change(_, _) | :delete(_) | :copy_day(_, _) => {}
  }

  model
}

test "typed edits match a plain list of showings, and so does the number owed" (
  bookings: List<Booking>,
  edits: List<Edit>,
) {
  var desk = Desk.new(booked(bookings.first_items(6)))
  var model = copy desk.app.plan.week.showings, history = List<List<Showing>>()
  for each in edits.first_items(8) {
    next = desk.make(each, model)
    if each is :undo {
      model = history.pop() else model
    } else if next != model {
      history.push(replace(edit model, next))
    }

    expect desk.app.plan.week.showings == model
    promised: List<(Size, Version, Int)> = [(0, :dubbed, 2), (0, :subtitled, 1), (1, :spanish, 1)]
    owed = promised.sum(((film, version, count)) => {
      max(count - model.count(one => (one.film, one.version) == (film, version)), 0)
    })

    expect desk.press("").contains("flagged {owed} owed")
  }
}
