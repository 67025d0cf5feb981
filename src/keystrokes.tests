// What a terminal sends for the keys that the tests type.
pub const up = "\x1b[A"
pub const down = "\x1b[B"
pub const right = "\x1b[C"
pub const left = "\x1b[D"
pub const delete = "\x1b[3~"
pub const escape = "\x1b"
pub const control_c = "\x03"
pub const clear_field = "\x15"  // Ctrl-U

pub fn alt(letter: Char) -> Text { "{escape}{letter}" }

// A terminal doesn't let pasted text hold the mark that ends a paste.
pub fn pasted(text: Str) -> Text { "\x1b[200~{text.replace("\x1b[201~", " ")}\x1b[201~" }

// Opens a fill's form, types the given keys in each of these fields, and saves it.
pub fn fill_keys(
  version: Str = "",
  percent_full: Str = "",
  first_day: Str = "",
  last_day: Str = "",
  hours: (Str, Str) = ("", ""),
  amount: Str = "",
) -> Text {
  "f\t{version}\t\t{percent_full}\t{first_day}\t{last_day}\t{hours.0}\t{hours.1}\t{amount}\r"
}
