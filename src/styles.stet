// The colors. Whatever they mark is also marked by a letter or a word.
import extra/tui { Style }

pub const heading = Style { bold: true }
pub const muted = Style { dim: true }
pub const trouble = Style { color: :red, bold: true }

// Reverse video still stands out on a terminal with no colors.
pub const alarm = Style { color: :red, bold: true, reverse: true }
pub const caution = Style { color: :yellow }
pub const good = Style { color: :green }
