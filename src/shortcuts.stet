// Shortcuts that more than one dialog uses.
import extra/term_ui as ui

// A capital counts too, as it does in a name.
pub fn is_letter_pressed(letter: Char, help: Str = "") -> Bool {
  ui.is_pressed(:char(letter), help: help) or ui.is_pressed(:char(letter.upper_ascii()))
}
