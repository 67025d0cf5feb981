import ./helpers { cinema_with, showing }
import ./plan { Plan }
import ./week { Film }

test "the longest showing that there can be reaches across from Monday, or to Sunday" {
  var long = cinema_with([showing(0, "06:01", day: 4), showing(1, "05:59", day: 6)])
  long.house.trailer_minutes = 1440
  long.change_film(0, Film { title: "Maratón", minutes: 1440 })
  for at in 0..2 {
    long.change_screen(at, Screen { ..long.screens[at], cleaning_minutes: 1440 })
  }

  // The screens are clean at 06:01 on Thursday, and at 05:59 on Sunday.
  next = cinema_with([showing(0, "06:00"), showing(1, "05:58", day: 2)])
  expect Plan.new(next, Neighbors { before: long }).flagged() == [0, 1]
  expect Plan.new(long, Neighbors { after: next }).flagged() == [0, 1]
}
