// The scenes that tell the story: the opening, the arrival at each street, and the ending.
import extra/term_ui as ui
import extra/tui { Run }
import ./above_water
import ./game { Game }
import ./lettering
import ./sign_panel
import ./story

pub fn opening() { passage("The drought", story.opening, :fill) }

// Under the longest story, the panel has room for this many examples. It grows for any more.
const returns_that_fit = 2

pub fn arrival(game: Game) {
  place = story.places[game.depth]
  returns = above_water.returns(game.village, game.depth)
  height = sign_panel.height + max(returns.size - returns_that_fit, 0)
  ui.panel(place.name, height: :fixed(height), gap: 1, padding: (1, 1), () => {
    ui.text(place.arrival)
    ui.column(() => {
      for each in returns {
        lead = Run { text: "Also found on {story.places[each.depth].name}: " }
        ui.styled_text([lead] + lettering.pair(each.example))
      }
    })
  })
}

pub fn closing(game: Game) {
  tally = game.tally()
  count = "You had {tally.unaided} of {tally.claimed} names at the first call, with no hint."
  passage("Everyone is home", [story.closing, count], :fixed(sign_panel.height))
}

fn passage(title: Str, paragraphs: [Str], height: ui.Length) {
  ui.panel(title, height: height, gap: 1, padding: (1, 1), () => {
    for paragraph in paragraphs { ui.text(paragraph) }
  })
}
