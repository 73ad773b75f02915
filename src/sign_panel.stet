// The house that the player stands at: its sign, the name being typed, and what came of it.
import extra/term_ui as ui
import extra/tui { Frame, Run }
import ./app { App, Miss }
import ./change { spell }
import ./first_hint
import ./game { Game }
import ./history
import ./lettering { arrow, pair }
import ./rivals { Mistake }
import ./story
import ./styles
import ./wording

pub const height = 11

pub fn show(state: App) {
  game = state.game
  home = story.places[game.depth].homes[game.house]
  title = "{home.title} · {game.house + 1} of {game.houses.size}"
  ui.panel(title, height: :fixed(height), padding: (1, 0), () => {
    ui.canvas(height: :fixed(3), (edit frame) => draw_sign(edit frame, state))
    if not state.is_asking() {
      ui.styled_text(derivation(game))
      ui.label("")
      ui.text(home.welcome)
    } else if state.miss is some(miss) {
      explain(miss)
    } else {
      prompt(game, home)
    }
  })
}

fn draw_sign(edit frame: Frame, state: App) {
  sign = state.game.sign()
  rule = "═".repeat(sign.size + 4)
  for row, line in ["╔{rule}╗", "║{" ".repeat(sign.size + 4)}║", "╚{rule}╝"] {
    frame.put(0, row, line, styles.old_word)
  }

  frame.put(3, 1, spell(sign), styles.old_word)
  frame.put(sign.size + 8, 1, "→", styles.muted)

  name_column = sign.size + 11
  if state.is_asking() {
    frame.put(name_column, 1, spell(state.typed), styles.modern_word)
    if state.slate_visit is none { frame.cursor = (name_column + state.typed.size, 1) }
  } else {
    frame.put(name_column, 1, "{spell(state.game.village.modern(sign))} ✓", styles.modern_word)
  }
}

fn prompt(game: Game, home: story.Home) {
  steps = history.steps(game.village.history, game.sign())
  match game.here().hint {
    :unasked => {
      ui.text(home.waiting)
      ui.label("")
      ui.text("Type the name as it's said today.", style: styles.muted)
      if game.depth == 0 {
        ui.text("Press = to try out a theory on your slate.", style: styles.muted)
      }
    }
    :examples => {
      ui.text("This name went through {steps.size.with_noun("change", "changes")}. Compare:")
      for group in first_hint.clues(game) {
        ui.styled_text(group.map(clue => pair(clue)).join([Run { text: "  " }]))
      }
    }
    :changes => {
      for at, step in steps {
        rule = wording.describe(game.village.history[step.turn])
        ui.text(if at == 0 { "Here {rule}." } else { "Then {rule}." })
      }
    }
    :answer => {
      ui.styled_text(derivation(game))
      ui.label("")
      ui.text("Type the last of these.", style: styles.muted)
    }
  }
}

table nudge(mistake: Mistake) -> Str {
  :wrong_order   => "The order of the changes matters."
  :missed_change => "Something that changed is still as it was."
  :wrong_setting => "A change depends on where its letter stands."
  :lost_too_much => "Only certain letters are lost."
}

fn explain(miss: Miss) {
  ui.text("Nobody answers to {spell(miss.name)}.", style: styles.warning)
  ui.label("")
  match miss.review {
    :old_name => ui.text("That's the old name. Nobody has said it that way for centuries.")
    :refuted(mistake, example) => {
      ui.text(nudge(mistake))
      ui.styled_text([Run { text: "Look again at " }] + pair(example))
    }
    :right_start(0) => ui.text("Even the first letter is different.")
    :right_start(size) => ui.text("Someone stirs. It does begin with {spell(miss.name[..size])}.")
  }
}

// The sign's name at each stage of its history.
fn derivation(game: Game) -> List<Run> {
  sign = game.sign()
  steps = history.steps(game.village.history, sign)
  var runs: List<Run> = [Run { text: spell(sign), style: styles.old_word }]
  for at, step in steps {
    style = if at == steps.size - 1 { styles.modern_word } else { styles.plain }
    runs.push(arrow)
    runs.push(Run { text: spell(step.form), style })
  }

  runs
}
