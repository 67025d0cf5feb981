import ./desk { Desk }
import ./helpers { cinema_of, film_titled, screens_named, showing, with_showings }
import ./keystrokes { escape, right, up }
import ./week { Week }

test "a name that doesn't fit loses its middle" {
  expect shortened("Sala Tradicional 1", 18) == "Sala Tradicional 1"
  expect shortened("Sala Tradicional 1", 14) == "Sala Tr…onal 1"
  expect shortened("Sala Tradicional 1", 6) == "S…al 1"
  expect shortened("千と千尋の神隠し", 11) == "千…の神隠し"
}

test "a shortened name never takes more columns than it has" (name: Text) {
  columns = each(-1, 0, 1, 2, 5, 11, 14)
  expect tui.display_width(shortened(name, columns)) <= max(columns, 0)
}

// One crew, and a showing of each film on the screen in the same position, hourly from 12:00.
fn named_cinema(screens: [Str], films: [Str]) -> Week {
  var week = cinema_of(screens_named(screens), films.map(title => film_titled(title)))
  week.house.crews = 1
  with_showings(
    week,
    List.filled_by(films.size, film => showing(film, "{12 + film}:00", film: film)),
  )
}

test "long names that begin alike can be told apart" {
  saga = "Los Juegos del Hambre: Sinsajo - Parte"
  var desk =
    Desk.new(named_cinema(["Sala Tradicional 1", "Sala Tradicional 2"], ["{saga} 1", "{saga} 2"]))
  expect desk.press("4")
    .contains("14:00-14:20 Sala Tradicional 1\n15:00-15:20 Sala Tradicional 2\n")

  grid = desk.press("1")
  expect grid.contains("al 1 12:00-14:00") and grid.contains("al 2 13:00-15:00")
  for screen in [grid, desk.press("2")] {
    expect screen.contains("te 1") and screen.contains("te 2")
  }

  expect desk.press(each("1e\t", "1f")).contains("Film ‹ {saga} 1 ›")
  expect desk.press(right).contains("Film ‹ {saga} 2 ›")

  _ = desk.press(escape)
  expect desk.press("2e\t").contains("Title Los Juegos del H…insajo - Parte 1")
  expect desk.press("{up}0").contains("Hambre: Sinsajo - Parte 10")
}

type NameLength = Int where 6 <= it <= 90

// A name of that many characters, which may be wide or have an accent as a separate mark.
fn long_name(first: Str, filler: Str, length: NameLength, last_four: Str) -> Text {
  "{first}{unicode.first_graphemes(filler.repeat(length), length - 6)}x{last_four}"
}

// What's on the screen, without the spaces, line breaks and borders at which a name may wrap.
fn Desk.run_together(edit self, keys: Str) -> Text { squeezed(@press(keys)) }

fn squeezed(text: Str) -> Text {
  text.replace("│", "").replace("┃", "").words().list().join("")
}

test "a name of up to 60 characters is whole in the rounds and the choices" (
  lengths: (NameLength, NameLength),
) {
  set_time_limit(120s)
  filler = each("abc", "de la ", "映画", "e\u{301}")
  name = long_name("S", filler, min(lengths.0, 60), "1234")
  title = long_name("T", filler, min(lengths.1, 60), "5678")

  // The round is long enough to scroll, and every cleaning after the first is late.
  var week = named_cinema([name], [title])
  for minute in 10..40 { week.add_showing(showing(0, "12:{minute}")) }
  var desk = Desk.new(week)
  expect desk.run_together("4").contains(squeezed("14:20-14:40 {name} dirty from 14:10 too late"))

  form = desk.run_together(each("1a", "1e", "1f"))
  expect form.contains(squeezed("‹ {name} ›")) and form.contains(squeezed("‹ {title} ›"))
  expect form.contains("Esccancel")
}

test "wherever a name is drawn, it has its start and its last four characters" (
  lengths: (NameLength, NameLength),
) {
  set_time_limit(120s)
  (filler, ending) = each(
    ("abc", "1234"),
    ("de la ", "te 2"),
    ("映画", "第二部分"),
    ("e\u{301}", "e\u{301}".repeat(4)[..]),
  )
  name = long_name("Ж", filler, lengths.0, ending)
  title = long_name("Щ", filler, lengths.1, ending)
  var week = named_cinema([name], [title])
  for start in ["15:00", "18:00", "21:00", "00:30"] { week.add_showing(showing(0, start)) }
  var desk = Desk.new(week)
  desk.session.resize((each(80, 200), 24))
  for (keys, names, titles) in [
    ("", 2, 4),
    (right.repeat(4)[..], 2, 4),
    ("2", 0, 1),
    ("3", 1, 0),
    ("4", 5, 0),
    ("2e\t", 0, 2),
  ] {
    screen = desk.run_together(keys)
    expect screen.count("Ж") == names and screen.count("Щ") >= titles
    for drawn in screen.replace("Щ", "Ж").split_text("Ж").list()[1..] {
      expect drawn.contains(squeezed(ending))
    }
  }
}
