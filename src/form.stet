// A form that's being filled in, and how its fields are read.
import unicode
import ./calendar { Time }
import ./week { Name }

pub table Label | text: Str {
  name          | "Name"
  seats         | "Seats"
  cleaning      | "Minutes to clean"
  title         | "Title"
  length        | "Running minutes"
  dubbed        | "Promised dubbed"
  subtitled     | "Promised subtitled"
  spanish       | "Promised in Spanish"
  film          | "Film"
  version       | "Version"
  start         | "Start"
  percent_full  | "Expected % full"
  screen        | "Screen"
  day           | "Business day"
  trailers      | "Minutes of trailers"
  crews         | "Cleaning crews"
  lobby         | "People the lobby holds"
  arrival       | "Minutes they wait there"
  first_start   | "First start to suggest"
  last_start    | "Last start to suggest"
  target        | "Replace the showings of"
  first_day     | "First day"
  last_day      | "Last day"
  fill_from     | "First start"
  fill_until    | "Last start"
  amount        | "How many"
}

pub type Input =
  // Text that's edited where it is.
  | words(Text)
  // A number or a time. It keeps its current value unless another is typed.
  | value(current: Text, typed: Text)
  | choice(Choice)

pub data Choice { options: List<Text>, chosen: Size } where chosen < options.size

// Goes forward or back, and round from one end to the other.
pub fn Choice.turn(edit self, step: Int) { @chosen = (@chosen + step).floor_mod(@options.size) }

// Goes to the next option that begins with this letter, if there's one.
pub fn Choice.seek(edit self, letter: Char) {
  prefix = unicode.name_key("{letter}")
  for step in 1..=@options.size {
    if unicode.name_key(@options[(@chosen + step) % @options.size]).starts_with(prefix) {
      return @turn(step)
    }
  }
}

pub data Field { label: Label, input: Input }

pub fn words(label: Label, text: Str) -> Field { Field { label, input: :words(text) } }

pub fn value(label: Label, current: Str) -> Field { Field { label, input: :value(current, "") } }

pub fn choice(label: Label, take options: List<Text>, chosen: Size) -> Field {
  Field { label, input: :choice(Choice { options, chosen }) }
}

pub data Form { title: Text, fields: List<Field> }

pub data Invalid { label: Label, message: Text }

fn Form.input(self, label: Label) -> read Input {
  field = @fields.first_where(each => each.label == label) else panic("the form has that field")
  field.input
}

fn Form.text(self, label: Label) -> Str {
  unicode.trim(match @input(label) {
    :words(text) => text
    :value(current, typed) => if typed.is_blank() { current } else { typed }
    :choice(_) => panic("a choice isn't read as text")
  })
}

// Reads a name that's none of the `taken` ones.
pub fn Form.name(self, label: Label, taken: [Text]) -> Name {
  name = as_printable(@text(label))
  if name.is_blank() {
    fail Invalid { label, message: "{label.text} can't be blank." }
  }

  key = unicode.name_key(name)
  if taken.any(other => unicode.name_key(other) == key) {
    fail Invalid { label, message: "There's already one called {name}." }
  }

  name
}

// Pasted text can have tabs and hidden marks. This leaves its words, with a space between each two.
fn as_printable(text: Str) -> Text {
  unicode
    .split_where(text, each => each.is_space() or each.is_unsafe_to_print())
    .filter(word => not word.is_empty())
    .join(" ")
}

pub fn Form.number(self, label: Label, low: Int, high: Int) -> Int {
  claim if succeeds { low <= result <= high }

  if @text(label).to_int() is some(number) and low <= number <= high { return number }
  fail Invalid {
    label,
    message: "{label.text} must be a whole number from {low} to {high.with_commas()}.",
  }
}

pub fn Form.time(self, label: Label) -> Time {
  calendar.parse_time(@text(label))
    else fail Invalid { label, message: "{label.text} must be a time, such as 21:30 or 0030." }
}

pub fn Form.chosen(self, label: Label) -> Size {
  :choice(found) = @input(label) else panic("that field is a choice")
  found.chosen
}
