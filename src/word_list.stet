// The examples of every street that's above water, with the newest street first.
import extra/term_ui as ui
import extra/tui { Run }
import ./app { App }
import ./change { spell }
import ./excavate { max_example_size }
import ./game { Game }
import ./story
import ./styles

pub fn show(state: App) {
  game = state.game
  ui.panel("Words, old → modern", height: :fill, padding: (1, 0), () => {
    // The name changes with the street, so that a new street's list starts at its top.
    ui.scroll("words {game.depth}", () => {
      for depth in reverse 0..game.uncovered().size { street_words(game, depth) }
    })
  })
}

fn street_words(game: Game, depth: Size) {
  if depth < game.depth { ui.label("") }
  place = story.places[depth]
  ui.label(place.name, style: styles.strong)

  examples = game.uncovered()[depth].examples
  for first in 0..examples.size by 2 {
    ui.row(() => {
      for at in first..min(first + 2, examples.size) {
        meaning = Run { text: " {place.meanings[at]}", style: styles.muted }
        ui.styled_text(pair(game, examples[at]) + [meaning], wraps: false, width: :percent(50))
      }
    })
  }
}

fn pair(game: Game, word: [u8]) -> List<Run> {
  [
    Run { text: spell(word).pad_end(max_example_size), style: styles.old_word },
    Run { text: " → ", style: styles.muted },
    Run {
      text: spell(game.village.modern(word)).pad_end(max_example_size),
      style: styles.modern_word,
    },
  ]
}
