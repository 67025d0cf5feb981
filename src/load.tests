import ./helpers { at, cinema_with, showing }

test "the working hours stretch to the first arrival and the last cleaning" {
  plan = Plan.new(cinema_with([showing(0, "10:10"), showing(0, "01:00")]))
  expect working_hours(plan, 0) == (at("09:00"), at("04:00"))
  expect working_hours(plan, 1) == (minute_of_week(1, at("11:00")), minute_of_week(1, at("01:00")))
}

test "crews are short only while a wait makes a showing late" {
  var week = cinema_with([showing(0, "12:00"), showing(0, "14:20"), showing(1, "12:00")])
  week.house.crews = 1
  expect during(Plan.new(week), at("14:00"), at("14:40"))
    == Load { people: 100, busy_crews: 1, is_short_of_crews: false }

  week.add_showing(showing(1, "14:30"))
  expect during(Plan.new(week), at("14:15"), at("14:20"))
    == Load { people: 200, busy_crews: 1, is_short_of_crews: true }
  expect not during(Plan.new(week), at("14:20"), at("14:40")).is_short_of_crews
}
