// How the screen is laid out.
import extra/term_ui as ui
import ./app { App, is_same_but_for_slate }
import ./keys
import ./notebook
import ./picture
import ./shortcuts { is_letter_pressed }
import ./sign_panel
import ./slate_panel
import ./story_panel
import ./styles
import ./window { Screen, size_warning }
import ./word_list

// The notebook's border and all of a village's changes.
const notebook_height = 10

// With this many rows, the notebook and the words are shown together.
const tall_screen = 32

// With fewer columns than this, the picture gives up its room to the words.
const wide_screen = 80

// A larger window gets margins, so that the words stay near the sign.
const max_columns = 88
const max_rows = 42

const beat = 250ms

// This runs again after every key or timer, so change the state only inside a handler.
pub fn show(edit state: App) {
  ui.with_size((columns, rows) => {
    margins = (max(columns - max_columns, 0) / 2, max(rows - max_rows, 0) / 2)
    ui.column(height: :fill, padding: margins, () => page(state, columns, rows))

    // The page is still drawn under the slate, so that its word list keeps its place.
    show_slate(edit state, columns - 2 * margins.0, rows - 2 * margins.1)
  })

  if ui.every("weather", beat) { state.tick() }
  if state.is_leaving { return leaving_dialog(edit state) }
  if state.slate_visit is none { ui.intercept_keys(event => keys.handle(edit state, event)) }
}

fn show_slate(edit state: App, columns: Size, rows: Size) {
  // Nothing that's done on the slate reaches the game, or the name that's being typed.
  claim is_same_but_for_slate(old state, state)

  edit visit = state.slate_visit else return
  slate_panel.show(edit state.slate, edit visit, columns, rows)
  if visit.is_over { state.slate_visit = none }
}

fn page(state: App, columns: Size, rows: Size) {
  if Screen.page.fits(columns, rows) {
    header(state)
  } else {
    ui.label(" {size_warning}", style: styles.warning)
  }

  (is_tall, is_wide) = (rows >= tall_screen, columns >= wide_screen)
  ui.row(height: :fill, () => {
    if is_wide { valley(state) }
    ui.column(width: :fill, () => scene(state, is_tall))
  })

  ui.label(keys.help(state, is_tall, is_wide), style: styles.muted)
}

fn leaving_dialog(edit state: App) {
  ui.dialog("leave", "Leave the village?", width: :fixed(44), gap: 1, () => {
    ui.text("You can come back to the start of the street that you've reached.")
    if is_letter_pressed('y', help: "leave") { ui.quit() }
    if is_letter_pressed('n', help: "stay") or ui.is_pressed(:escape) { state.is_leaving = false }

    ui.key_help()
  })
}

fn header(state: App) {
  game = state.game
  title = "Names From the Drowned Village"
  place = "Village {state.number} · street {game.depth + 1} of {game.village.streets.size}"
  ui.row(padding: (1, 0), () => {
    if state.is_hard {
      // If a long number leaves too little room, it's the title that's cut, and not the mode.
      ui.label(title, style: styles.strong, width: :fill)
      ui.label(" {place} · hard", style: styles.muted)
    } else {
      ui.label(title, style: styles.strong)
      ui.spacer()
      ui.label(place, style: styles.muted)
    }
  })
}

fn valley(state: App) {
  pointer: Size? = if state.scene is :house { state.game.house } else { none }
  ui.canvas(
    width: :fixed(picture.width),
    (edit frame) => picture.draw(edit frame, state.game, state.weather, pointer),
  )
}

fn scene(state: App, is_tall: Bool) {
  match state.scene {
    :opening => return story_panel.opening()
    :arrival => story_panel.arrival(state.game)
    :house => sign_panel.show(state)
    :closing => story_panel.closing(state.game)
  }

  if is_tall {
    word_list.show(state)
    notebook.show(state.game, :fixed(notebook_height))
  } else if state.shows_notebook {
    notebook.show(state.game, :fill)
  } else {
    word_list.show(state)
  }
}
