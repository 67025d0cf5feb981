// These tests type in the forms. A fill's form is in fill.tests.
import ./desk { Desk }
import ./helpers { at, cenote, cinema, cinema_with, first_date, showing }
import ./keystrokes { clear_field, delete, down, escape, left, pasted, right, up }
import ./listings

test "screens are added, edited and deleted, and each change can be undone" {
  var desk = Desk.new(Week.new())
  expect desk.press("3d").contains("No screens yet")
  expect desk.press("a\r").contains("Sala 1 150 15 min 0")
  expect desk.press("a{clear_field}Macro XE\t320{down}25\r").contains("Macro XE 320 25 min 0")
  expect desk.press("{up}e\t90\r").contains("Sala 1 90 15 min 0")
  expect not desk.press("d").contains("Sala 1")
  expect desk.press("u").contains("Sala 1 90")
  expect desk.press("uuuu").contains("nothing to undo") and desk.app.plan.week == Week.new()
}

test "a form with a mistake stays open at that field, and Escape drops it" {
  var desk = Desk.new(cinema())
  expect desk.press("3a\t{each("0", "100000", "1.5", "many")}\t\r")
    .contains("Seats must be a whole number")
  expect desk.session.focused_name() == "seats"
  expect desk.press("{up}{clear_field} \r").contains("Name can't be blank")
  expect desk.press("SALA 2\r").contains("already one called SALA 2")
  expect not desk.press(escape).contains("Add a screen") and desk.app.plan.week == cinema()
}

test "a screen with showings isn't deleted" {
  var desk = Desk.new(cinema_with([showing(0, "12:00")]))
  expect desk.press("3d").contains("It still has showings") and desk.app.plan.week.screens.size == 3
  expect not desk.press(down).contains("It still has showings")
}

test "a film is entered with its length and its promises" {
  var desk = Desk.new(Week.new())
  expect desk.press("2aEl Último Vagón\r").contains("Running minutes must be")
  expect desk.press("95\t14\t7\r").contains("El Último Vagón 95 min 0/14 0/7 - 21 short")
  expect desk.press("e\t\t0\t0\r").contains("El Último Vagón 95 min - - - met")
  expect desk.press("d").contains("No films yet")
}

test "a title that's pasted with a tab in it is listed with a space" {
  var desk = Desk.new(cinema_with([showing(0, "12:00")]))
  _ = desk.press("2e{clear_field}")
  _ = desk.press(pasted("Roma\t(reestreno)"))
  _ = desk.press("\r")
  expect listings.as_page(desk.app.plan.week, first_date).contains("Roma (reestreno)  DOB")
}

test "whatever is pasted into a name, the listings can print it" (middle: Text) {
  var desk = Desk.new(cinema_with([showing(0, "12:00")]))
  _ = desk.press(each("2e", "3e"))
  _ = desk.press(pasted("{middle}Z"))
  _ = desk.press("\r")
  plan = desk.app.plan
  page = listings.as_page(plan.week, first_date)
  expect page.contains("Z  ") and page.count("\u{fffd}") == middle.count("\u{fffd}")

  rows = listings.as_csv(plan, first_date).lines()
  expect rows.size == 2 and not rows[1].char_list().any(each => each.is_unsafe_to_print())
}

test "a showing needs a screen and a film" {
  var desk = Desk.new(Week.new())
  expect desk.press("a").contains("Add a screen first")
  expect desk.press("3a\r1a").contains("Add a film first")
}

test "a new showing follows the screen's last, unless another start is typed" {
  var desk = Desk.new(cinema())
  expect desk.press("a1202\tl\ts\t80\r").contains("12:02-13:47 #1\nSUB La Niña")
  expect desk.press("a\r").contains("Sala 1, Thu 14 14:10: La Niña, SUB")
  expect desk.press("").contains("160 expected")
  expect desk.press("a25:00\r").contains("Start must be a time")
  expect desk.press("{clear_field}14:10\r").contains("already has a showing at that very time")
  expect desk.app.plan.week.showings.size == 2
}

test "if the screen isn't clean until another business day, it's offered the house's first start" {
  (last, offered) = each(("03:35", "05:55"), ("03:36", "11:00"))
  var desk = Desk.new(cenote([showing(0, last)]))
  expect desk.press("a").contains("Start {offered}")
}

test "the Delete key deletes a showing, and Enter on an empty row adds one" {
  var desk = Desk.new(cenote([showing(0, "12:00")]))
  expect desk.press(delete).ends_with("Deleted. Press u to undo.")
  expect desk.app.plan.week == cenote()

  screen = desk.press("\r")
  expect screen.contains("Add a showing") and screen.contains("Start 11:00")
  expect desk.press("\r").contains("Sala 1 11:00-13:00")
}

test "the cursor follows a showing to another screen and day" {
  var desk = Desk.new(cinema_with([showing(0, "12:00"), showing(2, "23:00", day: 1)]))
  expect desk.press("e0030{down.repeat(4)}{left}{down}{right}\r")
    .contains("Sala 3, Fri 15 00:30 (early Sat 16)")
  expect not desk.press("d").contains("00:30") and desk.app.plan.week.showings.size == 1
  expect desk.press("uu").contains("Sala 1, Thu 14 12:00")
}

test "a change to the house rules is worked through the grid" {
  var desk = Desk.new(cinema_with([showing(0, "12:00"), showing(0, "14:20")]))
  screen = desk.press("h20\t1\t250\t30\t1000\t0100\r")
  expect screen.contains("X12:00-14:05 #1 X14:20-16:25 #1") and screen.contains("2 flagged")
  expect desk.app.plan.week.house == House {
    trailer_minutes: 20,
    crews: 1,
    lobby_capacity: 250,
    arrival_minutes: 30,
    first_start: at("10:00"),
    last_start: at("01:00"),
  }

  expect desk.press("h\t0\r").contains("Cleaning crews must be")
  expect desk.press("{clear_field}\t\t\t0200\r").contains("The last start is before the first")
}

test "a form that's saved untouched changes nothing" {
  // No value here is one that a new form starts with.
  var week = cinema()
  week.change_screen(1, Screen { name: "VIP", seats: 41, cleaning_minutes: 7 })
  week.change_film(1, Film {
    title: "Roma",
    minutes: 135,
    promise: Promise { dubbed: 3, subtitled: 4, spanish: 5 },
  })

  week.add_showing(Showing { ..showing(1, "00:37", 1, 1, :spanish), percent_full: 83 })
  week.house = House {
    trailer_minutes: 11,
    crews: 6,
    lobby_capacity: 123,
    arrival_minutes: 33,
    first_start: at("09:10"),
    last_start: at("02:20"),
  }

  var desk = Desk.new(week)
  _ = desk.press(each("h", "2{down}e", "3{down}e", "]{down}e"))
  expect desk.app.dialog is not none
  _ = desk.press("\r")
  expect desk.app.dialog is none and desk.app.plan.week == week
}

test "a day is copied to the next, or to all the others" {
  var desk = Desk.new(cinema_with([showing(0, "12:00", day: 6)]))
  expect desk.press("[c\r]").contains("Sala 1, Thu 14 12:00")
  expect desk.press("2").contains("Río Bravo 105 min 2/2 0/1")
  expect desk.press("1ca\r2").contains("Río Bravo 105 min 7/2 0/1")
  expect desk.press("u2").contains("Río Bravo 105 min 2/2 0/1")
}

test "a copy that changes nothing doesn't offer an undo, which would take back something else" {
  var desk = Desk.new(cinema())
  screen = desk.press("a\r]c\r")
  expect screen.contains("Nothing changed") and not screen.contains("Press u")
}
