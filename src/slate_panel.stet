// The slate as it's drawn, and its keys. Nothing here is handed the game.
import extra/term_ui as ui
import extra/tui { Run }
import ./change { spell }
import ./excavate { max_example_size }
import ./history
import ./slate { Slate, Trial }
import ./styles

// One look at the slate, from = to Esc. `line` and `example` are the ones that are picked.
pub data Visit { line: Size = 0, example: Size = 0, is_over: Bool = false }

// These have room for the longest line, and for four examples below the most lines.
const min_columns = 80
const min_rows = 24

const examples_width = 48

pub fn show(edit slate: Slate, edit visit: Visit, columns: Size, rows: Size) {
  is_small = columns < min_columns or rows < min_rows
  title = if is_small { "Best in a window of 80 by 24" } else { "Slate, earliest change first" }
  ui.dialog("slate", title, width: :fixed(columns), height: :fixed(rows), () => {
    lines(slate, edit visit)
    ui.separator()
    results(slate, edit visit)
    ui.column(height: :fixed(2), () => message())
    ui.label("↑↓ pick  Tab next list  Esc back", style: styles.muted)
    if ui.is_pressed(:escape) { visit.is_over = true }
  })
}

fn lines(slate: Slate, edit visit: Visit) {
  if slate.lines.is_empty() { return ui.label("No lines yet.", style: styles.muted) }
  visit.line = ui.list("lines", slate.lines.size, visit.line, height: :fit, at => {
    ui.styled_text([number(at), Run { text: slate.lines[at].text }], wraps: false)
  })
}

fn number(at: Size) -> Run {
  Run { text: "{at + 1}.  ".pad_start(5), style: styles.muted }
}

fn results(slate: Slate, edit visit: Visit) {
  trials = slate.trials()
  ui.row(height: :fill, gap: 1, () => {
    ui.column(width: :fixed(examples_width), () => {
      ui.label(count(trials), style: styles.strong)
      visit.example = ui.list("examples", trials.size, visit.example, at => trial_row(trials[at]))
    })

    if trials.get(visit.example) is some(trial) { steps(slate, trial.example.word) }
  })
}

fn count(trials: [Trial]) -> Text {
  fitting = trials.count(trial => trial.fits)
  "{fitting} of {trials.size} examples {if fitting == 1 { "fits" } else { "fit" }}"
}

fn trial_row(trial: Trial) {
  var runs: List<Run> = [
    if trial.fits { Run { text: "✓ " } } else { Run { text: "✗ ", style: styles.warning } },
    Run { text: form(trial.example.word).pad_end(max_example_size), style: styles.old_word },
    Run { text: " → ", style: styles.muted },
    Run { text: form(trial.example.modern).pad_end(max_example_size), style: styles.modern_word },
  ]

  if not trial.fits {
    runs.push(Run { text: "  but the lines give ", style: styles.muted })
    runs.push(Run { text: form(trial.outcome), style: styles.warning })
  }

  ui.styled_text(runs, wraps: false)
}

fn steps(slate: Slate, word: [u8]) {
  taken = history.steps(slate.theory(), word)
  ui.column(width: :fill, () => {
    ui.label("Steps of {form(word)}", style: styles.strong)
    if taken.is_empty() { return ui.label("No line alters it.", style: styles.muted) }

    // The name changes with the word, so that another word's steps start at their top.
    _ = ui.scroll_list("steps of {form(word)}", taken.size, at => {
      ui.label("{form(taken[at].form)} by line {taken[at].turn + 1}")
    })
  })
}

fn form(word: [u8]) -> Text {
  if word.is_empty() { "(nothing)" } else { spell(word) }
}

fn message() {
  ui.text(
    "Each example goes through the lines from top to bottom. A wrong theory can fit too.",
    style: styles.muted,
  )
}
