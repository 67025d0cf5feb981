// Fits the name of a screen or a film into the columns that there are for it.
import unicode
import extra/tui

const longest_whole_name = 60
const kept_at_end = 4

// Names that begin alike tend to differ at the end, so one that's too wide loses its middle.
pub fn shortened(name: Str, columns: Int) -> Text {
  if tui.display_width(name) <= columns { return name }

  var end = ""
  for count, character in unicode.graphemes(name).list().reversed() {
    room = if count < kept_at_end { columns - 1 } else { (columns - 1) / 2 }
    if tui.display_width(character + end) > room { break }
    end = character + end
  }

  tui.truncate(name, max(columns - tui.display_width(end), 0)) + end
}

// For a place that can wrap, where a name may be wider than the columns.
pub fn shortened_if_very_long(name: Str, columns: Int) -> Text {
  if unicode.grapheme_count(name) <= longest_whole_name { name } else { shortened(name, columns) }
}
