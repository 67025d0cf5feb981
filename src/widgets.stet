// The pieces that several tabs draw.
import extra/term_ui as ui
import ./names
import ./styles

// What a tab shows while it has nothing in it.
pub fn empty_tab(hint: Str) {
  ui.column(height: :fill, padding: (1, 1), () => ui.text(hint, style: styles.caution))
}

pub fn name_cell(name: Str) {
  ui.with_size(height: :fixed(1), (columns, _) => ui.label(names.shortened(name, columns)))
}
