// The examples of every street that's above water, with the newest street first.
import extra/term_ui as ui
import extra/tui { Run }
import ./above_water
import ./app { App }
import ./excavate { max_example_size }
import ./history { Pair }
import ./lettering { pair }
import ./story
import ./styles

pub fn show(state: App) {
  game = state.game
  ui.panel("Words, old → modern", height: :fill, padding: (1, 0), () => {
    // The name changes with the street, so that a new street's list starts at its top.
    ui.scroll("words {game.depth}", () => {
      for depth, words in reverse above_water.words_by_street(game.village, game.depth) {
        if depth < game.depth { ui.label("") }
        street_words(story.places[depth], history.pairs(game.village.history, words))
      }
    })
  })
}

fn street_words(place: story.Place, examples: [Pair]) {
  ui.label(place.name, style: styles.strong)
  for first in 0..examples.size by 2 {
    ui.row(() => {
      for at in first..min(first + 2, examples.size) {
        meaning = Run { text: " {place.meanings[at]}", style: styles.muted }
        runs = pair(examples[at], max_example_size) + [meaning]
        ui.styled_text(runs, wraps: false, width: :percent(50))
      }
    })
  }
}
