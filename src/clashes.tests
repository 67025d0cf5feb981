import ./helpers { cinema_with, showing }
import ./week { Showing }

// Each showing's clash, in a cinema with one crew.
fn clashes_in(showings: [Showing]) -> List<Clash?> {
  slots = timeline.slots_of(cinema_with(showings))
  rota = crews.assign(slots, 1)
  List.filled_by(slots.size, index => clash_of(slots, rota, index))
}

fn cause_after_noon_showing(start: Str) -> Cause? {
  clashes_in([showing(0, "12:00"), showing(0, start)])[1]?.cause
}

test "a showing needs the film before it to end, and the screen to be cleaned" {
  expect cause_after_noon_showing(each("12:01", "13:59")) == :still_playing
  expect cause_after_noon_showing(each("14:00", "14:19")) == :no_time_to_clean
  expect cause_after_noon_showing("14:20") is none
}

test "both showings are flagged, each with its worst clash" {
  expect clashes_in([showing(0, "12:00"), showing(0, "14:10"), showing(0, "15:00")]) == [
    Clash { other: 1, cause: :no_time_to_clean },
    Clash { other: 2, cause: :still_playing },
    Clash { other: 1, cause: :still_playing },
  ]
}

test "one crew can't turn two screens round at once" {
  found =
    clashes_in([showing(0, "12:00"), showing(0, "14:20"), showing(1, "12:00"), showing(1, "14:30")])
  expect found.map(clash => clash?.cause) == [none, none, :no_free_crew, :no_free_crew]
}

test "the end of one business day can run into the next" {
  expect clashes_in([showing(0, "05:00"), showing(0, "06:30", day: 1)])[1]?.cause == :still_playing
  expect clashes_in([showing(0, "05:00"), showing(0, "06:30")]) == [none, none]
}
