// The examples of every street that's above water, with the newest street first.
import extra/term_ui as ui
import extra/tui { Run }
import ./above_water
import ./app { App }
import ./change { spell }
import ./excavate { max_example_size }
import ./history { Pair }
import ./story
import ./styles

pub fn show(state: App) {
  game = state.game
  ui.panel("Words, old → modern", height: :fill, padding: (1, 0), () => {
    // The name changes with the street, so that a new street's list starts at its top.
    ui.scroll("words {game.depth}", () => {
      for depth, words in reverse above_water.words_by_street(game.village, game.depth) {
        if depth < game.depth { ui.label("") }
        street_words(story.places[depth], history.pairs(game.village.history, words))
      }
    })
  })
}

fn street_words(place: story.Place, examples: [Pair]) {
  ui.label(place.name, style: styles.strong)
  for first in 0..examples.size by 2 {
    ui.row(() => {
      for at in first..min(first + 2, examples.size) {
        meaning = Run { text: " {place.meanings[at]}", style: styles.muted }
        ui.styled_text(pair(examples[at]) + [meaning], wraps: false, width: :percent(50))
      }
    })
  }
}

fn pair(example: Pair) -> List<Run> {
  [
    Run { text: spell(example.word).pad_end(max_example_size), style: styles.old_word },
    Run { text: " → ", style: styles.muted },
    Run { text: spell(example.modern).pad_end(max_example_size), style: styles.modern_word },
  ]
}
