import ./helpers { Cleanings, Draft, at, cinema_with, cleaned_in, drafted, showing }
import ./week { Week }

fn suggested(week: Week, index: Size) -> Text {
  calendar.clock_text(nearest_start(Plan.new(week), index) else return "none")
}

test "it suggests the nearest start, earlier or later" {
  week = cinema_with([showing(0, "14:00"), showing(0, "15:52")])
  expect suggested(week, 1) == "16:20"
  expect suggested(week, 0) == "13:30"
}

test "of two starts that are as near, it suggests the later" {
  var week = cinema_with([showing(0, "18:00"), showing(1, "18:00")])
  week.house.lobby_capacity = 150
  expect suggested(week, 1) == "18:20"
}

test "it waits for the crew if another screen needs it first" {
  var week = cinema_with([showing(0, "11:55"), showing(1, "12:00"), showing(1, "14:10")])
  week.house.crews = 1
  expect suggested(week, 2) == "14:20"

  week.add_showing(showing(0, "14:15"))
  expect suggested(week, 2) == "14:35"
}

test "it doesn't take the crew that another screen needs" {
  var week = cinema_with([
    showing(0, "12:00"),
    showing(0, "14:20"),
    showing(1, "09:35"),
    showing(1, "11:30"),
    showing(1, "14:25"),
  ])

  expect suggested(week, 3) == "11:55"

  // The first screen needs the only crew from 14:00 to 14:20.
  week.house.crews = 1
  expect suggested(week, 3) == "16:45"
}

test "the crew leaves a screen that's closed for the night until two others are ready" {
  var week = cinema_with([
    showing(0, "12:00"),
    showing(1, "12:10"),
    showing(1, "14:50"),
    showing(2, "12:10"),
    showing(2, "14:20"),
  ])

  // It can clean the other two from 14:10 to 14:50.
  week.house.crews = 1
  expect suggested(week, 4) == "14:30"

  week.change_showing(4, showing(2, "14:50"))
  expect Plan.new(week).flagged() == []
}

test "it goes past midnight, but not past the last start" {
  var week = cinema_with([showing(0, "22:00"), showing(0, "23:50")])
  expect suggested(week, 1) == "00:20"

  week.house.last_start = at("00:15")
  expect suggested(week, 1) == "19:40"

  week.house.first_start = at("19:45")
  expect suggested(week, 1) == "none"
}

test "an audience that overfills the lobby alone is given it to itself" {
  var week = cinema_with([showing(0, "18:00"), showing(1, "18:05")])
  week.house.lobby_capacity = 50
  expect suggested(week, 1) == "18:20"
}

// Tries the move on the week itself, and looks only at the flags that a manager would see.
fn clears_flags(week: Week, index: Size, start: Time) -> Bool {
  var tried = copy week
  tried.change_showing(index, Showing { ..week.showings[index], start }) catch _ { return false }
  (before, after) = (Plan.new(week), Plan.new(tried))
  if not after.flags(index).is_clear() { return false }

  for a in 0..week.showings.size {
    for b in 0..a {
      was_clash = clashes.is_clash(before.slots, before.rota, a, b)
      if clashes.is_clash(after.slots, after.rota, a, b) and not was_clash { return false }
    }
  }

  true
}

test "it matches trying every start in turn" (
  drafts: List<Draft>,
  cleanings: Cleanings,
  choice: u8,
  has_two_crews: Bool,
) {
  var week = cleaned_in(drafted(drafts), cleanings)
  if week.showings.is_empty() { return }
  week.house.crews = if has_two_crews { 2 } else { 1 }
  week.house.lobby_capacity = 200
  index = Int(choice) % week.showings.size

  var starts = List<Time>()
  for start in at("11:00")..=at("00:30") by 5 {
    if clears_flags(week, index, start) { starts.push(start) }
  }

  expected = starts.min_by(start => ((start - week.showings[index].start).abs(), -start))
  expect nearest_start(Plan.new(week), index) == expected
}

test "a crowd alone is given a start, unless the audience is too large by itself" {
  var week = cinema_with([showing(0, "18:00"), showing(1, "18:05"), showing(2, "21:00")])
  week.house.lobby_capacity = each(100, 199)
  expect [0, 1, 2].map(index => advice(Plan.new(week), index))
    == [:move_to(at("17:45")), :move_to(at("18:20")), none]

  week.house.lobby_capacity = 99
  expect [0, 1, 2].map(index => advice(Plan.new(week), index))
    == [:move_to(at("17:45")), :move_to(at("18:20")), :audience_too_large]
}
