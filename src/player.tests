// Runs the view with no terminal.
import extra/term_ui as ui
import ./app { App }
import ./view

pub data Player { state: App, session: ui.Session }

pub fn Player.new(take state: App, size: (Int, Int) = (80, 24)) -> Player {
  Player { state, session: ui.Session.new(size) }
}

// Types the keys, and returns what's then on the screen.
pub fn Player.press(edit self, keys: Str) -> Text {
  @session.send_keys(keys)
  @session.render((edit provider) => with ui.View = edit provider { view.show(edit @state) }).text()
}
