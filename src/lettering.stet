// How the language's words are written on the screen.
import extra/tui { Run }
import ./change { spell }
import ./history { Pair }
import ./styles

pub const arrow = Run { text: " → ", style: styles.muted }

// "old → modern". Each word is padded to `width`, so that a list's pairs can line up.
pub fn pair(example: Pair, width: Size = 0) -> List<Run> {
  [
    Run { text: form(example.word).pad_end(width), style: styles.old_word },
    arrow,
    Run { text: form(example.modern).pad_end(width), style: styles.modern_word },
  ]
}

// A slate's lines can take every letter of a word.
pub fn form(word: [u8]) -> Text {
  if word.is_empty() { "(nothing)" } else { spell(word) }
}
