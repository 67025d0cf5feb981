import ./helpers { cinema_with, showing }

test "a crowd is flagged only once it's more than the lobby holds" {
  var week = cinema_with([showing(0, "18:10"), showing(1, "18:00"), showing(2, "20:00")])
  week.house.lobby_capacity = 200
  expect Plan.new(week).flagged() == []

  week.house.lobby_capacity = 199
  expect Plan.new(week).flagged() == [1, 0]
  expect Plan.new(week).flags(0) == Flags { clash: none, crowd: 200 }

  week.house.lobby_capacity = 99
  expect Plan.new(week).flagged() == [1, 0, 2]
}

test "another crew clears a clash that was for want of one" {
  var week = cinema_with([
    showing(0, "12:00"),
    showing(0, "14:20"),
    showing(1, "12:00"),
    showing(1, "14:20"),
  ])
  week.house.crews = 1
  expect Plan.new(week).flagged() == [2, 3]

  week.house.crews = 2
  expect Plan.new(week).flagged() == []
}
