import ./helpers { cinema_with, showing }
import ./week { Screen }

test "a showing ends after its trailers and its film" {
  expect slots_of(cinema_with([showing(1, "23:30", day: 2)])) == [
    Slot { screen: 1, start: 71 * 60 + 30, end: 73 * 60 + 30, cleaning_minutes: 20, people: 100 },
  ]
}

test "an audience is rounded up to a whole person" {
  var week = cinema_with([showing(0, "12:00")])
  week.change_screen(0, Screen { name: "VIP", seats: 25, cleaning_minutes: 20 })
  expect slots_of(week)[0].people == 13
}
