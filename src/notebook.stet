// The changes that the player has already worked out, so that they needn't be kept in mind.
import extra/term_ui as ui
import extra/tui { Run }
import ./game { Game }
import ./styles
import ./wording

pub fn show(game: Game, height: ui.Length) {
  notes = game.notebook()
  ui.panel("Notebook, earliest change first", height: height, padding: (1, 0), () => {
    if notes.is_empty() {
      ui.text(
        "Each street's changes are written here once its families are home.",
        style: styles.muted,
      )
    }

    for at, note in notes {
      ui.styled_text([
        Run { text: "{at + 1}. ", style: styles.muted },
        Run { text: wording.describe(note) },
      ])
    }
  })
}
