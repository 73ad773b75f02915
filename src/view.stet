// How the screen is laid out, and what each key does.
import extra/term_ui as ui
import extra/tui { Event }
import ./app { App }
import ./sign_panel
import ./styles
import ./word_list

// This runs again after every key or timer, so change the state only inside a handler.
pub fn show(edit state: App) {
  ui.label(" Names From the Drowned Village", style: styles.strong)
  sign_panel.show(state)
  word_list.show(state)
  ui.label(key_help(state), style: styles.muted)

  ui.intercept_keys(event => handle(edit state, event))
  if ui.is_pressed(:escape) { ui.quit() }
}

// Returns false for a key that's left to the widgets, such as Up and Down.
fn handle(edit state: App, event: Event) -> Bool {
  match event {
    :key(:char(key), :plain) => state.type_key(key)
    :key(:backspace, _) | :key(:char('h'), :ctrl) => state.erase()
    :key(:enter, _) => state.proceed()
    :key(:left, _) => state.walk(-1)
    :key(:right, _) => state.walk(1)
    else => return false
  }

  true
}

fn key_help(state: App) -> Text {
  enter = if state.is_asking() { "call the name" } else { "go on" }
  " Enter {enter}  ←→ houses  ↑↓ scroll  Esc leave"
}
