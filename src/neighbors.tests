import ./helpers { cinema_with, showing }
import ./plan { Plan }
import ./week { Film }

fn named(names: [Str]) -> List<Screen> {
  names.map(name => Screen { name, seats: 100, cleaning_minutes: 10 })
}

fn matched(ours: [Str]) -> List<Size> {
  List.filled_by(3, at => same_screen(named(ours), named(["A", "B", "C"]), at))
}

test "a screen is known by its name, or by its position if it has been renamed" {
  expect matched(["A", "B", "C", "D"]) == [0, 1, 2]
  expect matched(["C", "A", "B"]) == [1, 2, 0]
  expect matched(["A", "Macro", "C"]) == [0, 1, 2]
}

test "a screen that has been deleted isn't taken for another" {
  expect matched(["B", "C"]) == [2, 0, 1]
  expect matched(["A", "B"]) == [0, 1, 4]
}

test "the longest showing that there can be reaches across from Monday, or to Sunday" {
  var long = cinema_with([showing(0, "06:01", day: 4), showing(1, "05:59", day: 6)])
  long.house.trailer_minutes = 1440
  long.change_film(0, Film { title: "Maratón", minutes: 1440 })
  for at in 0..2 {
    long.change_screen(at, Screen { ..long.screens[at], cleaning_minutes: 1440 })
  }

  // The screens are clean at 06:01 on Thursday, and at 05:59 on Sunday.
  next = cinema_with([showing(0, "06:00"), showing(1, "05:58", day: 2)])
  expect Plan.new(next, Neighbors { before: long }).flagged() == [0, 1]
  expect Plan.new(long, Neighbors { after: next }).flagged() == [0, 1]
}
