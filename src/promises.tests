import ./desk { Desk }
import ./helpers { cinema_with, showing }

test "a showing counts only for its own film and version" {
  plan = Plan.new(cinema_with([
    showing(0, "12:00"),
    showing(1, "12:00"),
    showing(2, "12:00"),
    showing(0, "16:00", film: 1, version: :subtitled),
  ]))

  expect progress(plan, 0, :dubbed) == Progress { shown: 3, promised: 2 }
  expect progress(plan, 0, :subtitled) == Progress { shown: 0, promised: 1 }
  expect progress(plan, 1, :subtitled) == Progress { shown: 1, promised: 0 }
  expect owed(plan, 0) == 1 and owed(plan, 1) == 1 and total_owed(plan) == 2
}

test "a showing across or after midnight counts once, even on the week's last night" {
  plan = Plan.new(cinema_with([showing(0, "23:30"), showing(0, "00:30", day: 6)]))
  expect progress(plan, 0, :dubbed).shown == 2
}

test "extra dubbed showings don't meet a promise of subtitled ones" {
  var desk = Desk.new(cinema_with([showing(0, "12:00"), showing(1, "12:00"), showing(2, "12:00")]))
  expect desk.press("2").contains("Río Bravo 105 min 3/2 0/1 - 1 short")
}
