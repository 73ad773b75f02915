// The slate as it's drawn, and its keys. Nothing here is handed the game.
import extra/term_ui as ui
import extra/tui { Run }
import ./excavate { max_example_size }
import ./history
import ./lettering { form, pair }
import ./remarks
import ./shortcuts { is_letter_pressed }
import ./slate { Slate, Trial, max_own_lines }
import ./styles
import ./window { Screen, size_warning }

// One look at the slate, from = to Esc. `line` and `example` are the ones that are picked.
pub data Visit {
  line: Size = 0,
  example: Size = 0,
  draft: Draft? = none,
  // Why the last thing that the player tried was refused.
  refusal: Text? = none,
  is_over: Bool = false,
}

// What's being written in place of the line at `at`, or below the last line.
pub data Draft { at: Size, text: Text }

pub const examples_width = 48

pub fn show(edit slate: Slate, edit visit: Visit, columns: Size, rows: Size) {
  title = if Screen.slate.fits(columns, rows) {
    "Slate · * marks your own lines"
  } else {
    size_warning
  }

  ui.dialog("slate", title, width: :fixed(columns), height: :fixed(rows), () => {
    if visit.draft is none { lines(slate, edit visit) } else { editor(edit slate, edit visit) }
    ui.separator()
    results(slate, edit visit)
    ui.column(height: :fixed(2), () => message(slate, visit))
    ui.label(key_help(visit), style: styles.muted)
    if visit.draft is none { commands(edit slate, edit visit) }
  })
}

fn commands(edit slate: Slate, edit visit: Visit) {
  if ui.is_pressed(:escape) { visit.is_over = true }
  if is_letter_pressed('a') {
    if slate.has_room() {
      visit.write(Draft { at: slate.lines.size, text: "" })
    } else {
      visit.refusal = "You can have up to {max_own_lines} lines of your own. Edit or delete one."
    }
  }

  if is_letter_pressed('e') and visit.may_alter(slate) {
    visit.write(Draft { at: visit.line, text: slate.lines[visit.line].text })
  }

  if is_letter_pressed('x') and visit.may_alter(slate) {
    slate.delete(visit.line)
    visit = Visit { line: visit.line }
  }

  if is_letter_pressed('u') and visit.may_alter(slate) { move_line(edit slate, edit visit, -1) }
  if is_letter_pressed('d') and visit.may_alter(slate) { move_line(edit slate, edit visit, 1) }
}

// A line stops at the top or the bottom.
fn move_line(edit slate: Slate, edit visit: Visit, rows: i8) {
  to = visit.line + rows
  if to < 0 or to >= slate.lines.size { return }
  slate.move(visit.line, to)
  visit = Visit { line: to }
}

// Whether the picked line is the player's own. If it isn't, the player is told.
fn Visit.may_alter(edit self, slate: Slate) -> Bool {
  if slate.is_own(@line) { return true }
  @refusal = if slate.lines.is_empty() {
    "There's no line yet. Press a to add one."
  } else {
    "Line {@line + 1} is from the notebook, so it can't be edited, deleted or moved."
  }

  false
}

fn Visit.write(edit self, take draft: Draft) { (@draft, @refusal) = (draft, none) }

fn lines(slate: Slate, edit visit: Visit) {
  if slate.lines.is_empty() { return ui.label("No lines yet.", style: styles.muted) }
  ui.autofocus("lines")
  visit.line =
    ui.list("lines", slate.lines.size, visit.line, height: :fit, at => line_row(slate, at))
}

fn editor(edit slate: Slate, edit visit: Visit) {
  edit draft = visit.draft else return
  var is_entered = false
  for at in 0..max(slate.lines.size, draft.at + 1) {
    if at != draft.at {
      line_row(slate, at)
      continue
    }

    ui.row(() => {
      ui.styled_text([number(at, is_own: true)], wraps: false)
      is_entered = ui.text_input("draft", edit draft.text)
    })
  }

  ui.autofocus("draft")
  if is_entered {
    enter(edit slate, draft) catch e {
      visit.refusal = e.reason()
      return
    }

    visit = Visit { line: draft.at }
  } else if ui.is_pressed(:escape) {
    (visit.draft, visit.refusal) = (none, none)
  }
}

fn enter(edit slate: Slate, draft: Draft) {
  if draft.at < slate.lines.size { return slate.rewrite(draft.at, draft.text) }
  if not slate.has_room() { panic("a new line is begun only if there's room for it") }
  slate.add(draft.text)
}

fn line_row(slate: Slate, at: Size) {
  line = slate.lines[at]
  style = if line.is_own { styles.own_line } else { styles.plain }
  ui.styled_text([number(at, line.is_own), Run { text: line.text, style }], wraps: false)
}

fn number(at: Size, is_own: Bool) -> Run {
  Run { text: "{at + 1}.{if is_own { "*" } else { " " }} ".pad_start(5), style: styles.muted }
}

fn results(slate: Slate, edit visit: Visit) {
  trials = slate.trials()
  takes_focus = visit.draft is none
  ui.row(height: :fill, gap: 1, () => {
    ui.column(width: :fixed(examples_width), () => {
      ui.label(count(trials), style: styles.strong)
      visit.example =
        ui.list("examples", trials.size, visit.example, takes_focus, at => trial_row(trials[at]))
    })

    if trials.get(visit.example) is some(trial) { steps(slate, trial.example.word, takes_focus) }
  })
}

fn count(trials: [Trial]) -> Text {
  fitting = trials.count(trial => trial.fits)
  "{fitting} of {trials.size} examples {if fitting == 1 { "fits" } else { "fit" }}"
}

fn trial_row(trial: Trial) {
  mark = if trial.fits { Run { text: "✓ " } } else { Run { text: "✗ ", style: styles.warning } }
  var runs = [mark] + pair(trial.example, max_example_size)
  if not trial.fits {
    runs.push(Run { text: "  but the lines give ", style: styles.muted })
    runs.push(Run { text: form(trial.outcome), style: styles.warning })
  }

  ui.styled_text(runs, wraps: false)
}

fn steps(slate: Slate, word: [u8], takes_focus: Bool) {
  taken = history.steps(slate.theory(), word)

  // The name changes with the word, so that another word's steps start at their top.
  name = "steps of {form(word)}"
  ui.column(width: :fill, () => {
    ui.label(
      "Steps of {form(word)}",
      style: if ui.has_focus(name) { styles.focused } else { styles.strong },
    )
    if taken.is_empty() { return ui.label("No line alters it.", style: styles.muted) }
    _ = ui.scroll_list(name, taken.size, takes_focus: takes_focus, at => {
      ui.label("{form(taken[at].form)} by line {taken[at].turn + 1}")
    })
  })
}

// These are the same in every village, so they're no hint.
const how_to_read =
  "Each example goes through the lines from top to bottom. A wrong theory can fit too."

const how_to_write = `Write a change such as "z becomes x" or "q, z are lost". It can end with `
  + `"between vowels", "at the end", "before q or z" or "after q and before z".`

fn message(slate: Slate, visit: Visit) {
  if visit.refusal is some(reason) { return ui.text(reason, style: styles.warning) }
  if visit.draft is not none { return ui.text(how_to_write, style: styles.muted) }
  if remarks.on(slate.theory()) is some(remark) { return ui.text(remark.text()) }
  ui.text(how_to_read, style: styles.muted)
}

fn key_help(visit: Visit) -> Str {
  if visit.draft is not none { return "Enter keep the line  Esc abandon it" }
  "a add  e edit  x delete  u move up  d down  ↑↓ pick  Tab next list  Esc back"
}
