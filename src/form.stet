// A form that's being filled in, and how its fields are read.
import unicode
import ./week { Name }

pub table Label | text: Str {
  name          | "Name"
  seats         | "Seats"
  cleaning      | "Minutes to clean"
  title         | "Title"
  length        | "Running minutes"
  dubbed        | "Promised dubbed"
  subtitled     | "Promised subtitled"
  spanish       | "Promised in Spanish"
}

pub type Input =
  // Text that's edited where it is.
  | words(Text)
  // A number or a time. It keeps its current value unless another is typed.
  | value(current: Text, typed: Text)

pub data Field { label: Label, input: Input }

pub fn words(label: Label, text: Str) -> Field { Field { label, input: :words(text) } }

pub fn value(label: Label, current: Str) -> Field { Field { label, input: :value(current, "") } }

pub data Form { title: Text, fields: List<Field> }

pub data Invalid { label: Label, message: Text }

fn Form.input(self, label: Label) -> read Input {
  field = @fields.first_where(each => each.label == label) else panic("the form has that field")
  field.input
}

fn Form.text(self, label: Label) -> Str {
  unicode.trim(match @input(label) {
    :words(text) => text
    :value(current, typed) => if typed.is_blank() { current } else { typed }
  })
}

// Reads a name that's none of the `taken` ones.
pub fn Form.name(self, label: Label, taken: [Text]) -> Name {
  name = @text(label)
  if name.is_blank() {
    fail Invalid { label, message: "{label.text} can't be blank." }
  }

  key = unicode.name_key(name)
  if taken.any(other => unicode.name_key(other) == key) {
    fail Invalid { label, message: "There's already one called {name}." }
  }

  name
}

pub fn Form.number(self, label: Label, low: Int, high: Int) -> Int {
  claim if succeeds { low <= result <= high }

  if @text(label).to_int() is some(number) and low <= number <= high { return number }
  fail Invalid {
    label,
    message: "{label.text} must be a whole number from {low} to {high.with_commas()}.",
  }
}
