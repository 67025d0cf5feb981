import ./desk { Desk }
import ./helpers { cenote, cinema, cinema_with, showing }
import ./keystrokes { alt, escape, right }

test "the brackets go round the week's days" {
  var desk = Desk.new(cinema())
  expect desk.press("]]").contains("Week of Thu 14 Jan 2027")
  expect ui.highlighted_text(desk.frame()).contains("Sat 16")
  _ = desk.press("[[[")
  expect ui.highlighted_text(desk.frame()).contains("Wed 20")
}

test "the help lists the keys, and takes none of them while it's open" {
  var desk = Desk.new(cinema_with([showing(0, "12:00")]))
  expect desk.press("?d").contains("take the suggested start")
  expect desk.press(escape).contains("Sala 1 12:00-14:00")
}

test "the help is closed by ? or q, without quitting, and not by Alt with a letter" {
  var desk = Desk.new(cenote([showing(0, "12:00")]))
  expect desk.press("?{alt('d')}").contains("Keys and marks")

  screen = desk.press(each("?", "q"))
  expect screen.contains("Sala 1 12:00-14:00") and not screen.contains("Keys and marks")
  expect not desk.session.has_quit()
}

test "every tab can be drawn on a terminal of any size" {
  var desk = Desk.new(cinema_with([showing(0, "06:00"), showing(0, "06:05"), showing(2, "05:59")]))
  desk.session.resize((each(1, 7, 30, 300), each(1, 12, 100)))
  for keys in [right, "2", "3", "4", "1a", escape, "?"] { _ = desk.press(keys) }

  desk.session.resize((80, 24))
  expect desk.press(escape).contains("Sala 1, Thu 14 06:05")
}
