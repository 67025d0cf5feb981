import ./helpers { cinema_with, showing }
import ./week { Showing }

// Each audience is 100 people, who wait for 20 minutes.
fn crowds(showings: [Showing]) -> List<Int> {
  slots = timeline.slots_of(cinema_with(showings))
  List.filled_by(slots.size, index => crowd_at(slots, 20, index))
}

test "audiences add up only while they wait together" {
  expect crowds([showing(0, "18:00"), showing(1, "18:19")]) == [200, 200]
  expect crowds([showing(0, "18:00"), showing(1, "18:20")]) == [100, 100]
  expect crowds([showing(0, "18:00"), showing(1, "18:00", day: 1)]) == [100, 100]
}

test "two audiences that each meet a third needn't meet each other" {
  expect crowds([showing(0, "18:00"), showing(1, "18:15"), showing(2, "18:30")]) == [200, 200, 200]
  expect crowds([showing(0, "18:00"), showing(1, "18:15"), showing(2, "18:15")]) == [300, 300, 300]
}

test "audiences meet across midnight, and across business days" {
  expect crowds([showing(0, "23:55"), showing(1, "00:05")]) == [200, 200]
  expect crowds([showing(0, "05:55"), showing(1, "06:05", day: 1)]) == [200, 200]
}
