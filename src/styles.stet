// The styles of text. They use the terminal's own colors, so they suit a light theme or a dark one.
import extra/tui { Style }

pub const plain = Style {}
pub const strong = Style { bold: true }
pub const focused = Style { bold: true, reverse: true }
pub const muted = Style { dim: true }
pub const old_word = Style { color: :yellow }
pub const modern_word = Style { color: :cyan, bold: true }
pub const own_line = Style { color: :green }
pub const warning = Style { color: :red }
