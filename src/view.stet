// How the screen is laid out, and what each key does.
import extra/term_ui as ui
import extra/tui { Event, Run }
import ./above_water
import ./app { App, is_misled, is_same_but_for_slate }
import ./change { max_word_size }
import ./game { Game, keeps_progress, right_name }
import ./keys { is_letter_pressed }
import ./lettering
import ./notebook
import ./picture
import ./sign_panel
import ./slate_panel
import ./story
import ./styles
import ./window { Screen, size_warning }
import ./word_list

// The notebook's border and all of a village's changes.
const notebook_height = 10

// With this many rows, the notebook and the words are shown together.
const tall_screen = 32

// With fewer columns than this, the picture gives up its room to the words.
const wide_screen = 80

// A larger window gets margins, so that the words stay near the sign.
const max_columns = 88
const max_rows = 42

const beat = 250ms

// This runs again after every key or timer, so change the state only inside a handler.
pub fn show(edit state: App) {
  ui.with_size((columns, rows) => {
    margins = (max(columns - max_columns, 0) / 2, max(rows - max_rows, 0) / 2)
    ui.column(height: :fill, padding: margins, () => page(state, columns, rows))

    // The page is still drawn under the slate, so that its word list keeps its place.
    show_slate(edit state, columns - 2 * margins.0, rows - 2 * margins.1)
  })

  if ui.every("weather", beat) { state.tick() }
  if state.is_leaving { return leaving_dialog(edit state) }
  if state.slate_visit is none { ui.intercept_keys(event => handle(edit state, event)) }
}

fn show_slate(edit state: App, columns: Size, rows: Size) {
  // Nothing that's done on the slate reaches the game, or the name that's being typed.
  claim is_same_but_for_slate(old state, state)

  edit visit = state.slate_visit else return
  slate_panel.show(edit state.slate, edit visit, columns, rows)
  if visit.is_over { state.slate_visit = none }
}

fn page(state: App, columns: Size, rows: Size) {
  if Screen.page.fits(columns, rows) {
    header(state)
  } else {
    ui.label(" {size_warning}", style: styles.warning)
  }

  (is_tall, is_wide) = (rows >= tall_screen, columns >= wide_screen)
  ui.row(height: :fill, () => {
    if is_wide { valley(state) }
    ui.column(width: :fill, () => scene(state, is_tall))
  })

  ui.label(key_help(state, is_tall, is_wide), style: styles.muted)
}

fn leaving_dialog(edit state: App) {
  ui.dialog("leave", "Leave the village?", width: :fixed(44), gap: 1, () => {
    ui.text("You can come back to the start of the street that you've reached.")
    if is_letter_pressed('y', help: "leave") { ui.quit() }
    if is_letter_pressed('n', help: "stay") or ui.is_pressed(:escape) { state.is_leaving = false }

    ui.key_help()
  })
}

fn header(state: App) {
  game = state.game
  title = "Names From the Drowned Village"
  place = "Village {state.number} · street {game.depth + 1} of {game.village.streets.size}"
  ui.row(padding: (1, 0), () => {
    if state.is_hard {
      // If a long number leaves too little room, it's the title that's cut, and not the mode.
      ui.label(title, style: styles.strong, width: :fill)
      ui.label(" {place} · hard", style: styles.muted)
    } else {
      ui.label(title, style: styles.strong)
      ui.spacer()
      ui.label(place, style: styles.muted)
    }
  })
}

fn valley(state: App) {
  pointer: Size? = if state.scene is :house { state.game.house } else { none }
  ui.canvas(
    width: :fixed(picture.width),
    (edit frame) => picture.draw(edit frame, state.game, state.weather, pointer),
  )
}

fn scene(state: App, is_tall: Bool) {
  match state.scene {
    :opening => return passage("The drought", story.opening, :fill)
    :arrival => arrival(state.game)
    :house => sign_panel.show(state)
    :closing =>
      passage("Everyone is home", [story.closing, tally_line(state)], :fixed(sign_panel.height))
  }

  if is_tall {
    word_list.show(state)
    notebook.show(state.game, :fixed(notebook_height))
  } else if state.shows_notebook {
    notebook.show(state.game, :fill)
  } else {
    word_list.show(state)
  }
}

// Under the longest story, the panel has room for this many examples. It grows for any more.
const returns_that_fit = 2

fn arrival(game: Game) {
  place = story.places[game.depth]
  returns = above_water.returns(game.village, game.depth)
  height = sign_panel.height + max(returns.size - returns_that_fit, 0)
  ui.panel(place.name, height: :fixed(height), gap: 1, padding: (1, 1), () => {
    ui.text(place.arrival)
    ui.column(() => {
      for each in returns {
        lead = Run { text: "Also found on {story.places[each.depth].name}: " }
        ui.styled_text([lead] + lettering.pair(each.example))
      }
    })
  })
}

fn tally_line(state: App) -> Text {
  tally = state.game.tally()
  "You had {tally.unaided} of {tally.claimed} names at the first call, with no hint."
}

fn passage(title: Str, paragraphs: [Str], height: ui.Length) {
  ui.panel(title, height: height, gap: 1, padding: (1, 1), () => {
    for paragraph in paragraphs { ui.text(paragraph) }
  })
}

// Returns false for a key that's left to the widgets, such as Up and Down.
fn handle(edit state: App, event: Event) -> Bool {
  spec before = old state
  spec is_enter = event is :key(:enter, _)
  spec moves_away = is_enter and before.scene is :closing
  spec calls_right_name =
    is_enter and before.is_asking() and before.typed == right_name(before.game)

  // No key takes a claim away, or lets the water fall from a street that has an empty house.
  claim moves_away or keeps_progress(before.game, state.game)

  // Enter on the modern name claims this house, and no other key or name claims any.
  claim if calls_right_name { state.game.depth == before.game.depth }
  claim if not moves_away {
    every at, house in state.game.houses {
      house.is_claimed
        == (state.game.depth == before.game.depth
          and (before.game.houses[at].is_claimed or (calls_right_name and at == before.game.house)))
    }
  }

  // No call, even of the same name again, sends the player to an example that their lines explain.
  claim if is_enter and before.is_asking() and not before.typed.is_empty() { not is_misled(state) }

  // Enter goes on from a street that's all home, to the next one or to the ending.
  claim if is_enter and before.scene is :house and before.game.is_street_home() {
    state.scene is :closing or state.game.depth == before.game.depth + 1
  }

  // A letter is added to the name, until that's as long as a name can be.
  claim if event is :key(:char(key), :plain) and key is 'a'..='z' and before.is_asking() {
    before.typed.size >= max_word_size or state.typed == before.typed + [u8(Int(key))]
  }

  // A house has no hint until the player asks for one there, and then gets one step at a time.
  claim every at, house in state.game.houses {
    if moves_away or state.game.depth != before.game.depth {
      house.hint is :unasked
    } else if event is :key(:char('?'), :plain) and at == before.game.house {
      Int(house.hint) <= Int(before.game.houses[at].hint) + 1
    } else {
      house.hint == before.game.houses[at].hint
    }
  }

  // No key switches the mode.
  claim state.is_hard == before.is_hard

  // Opening the slate changes nothing else.
  claim if event is :key(:char('='), :plain) { is_same_but_for_slate(before, state) }

  // The slate stays as it is all along a street, and has none of the player's lines on the next.
  claim if moves_away or state.game.depth != before.game.depth {
    every line in state.slate.lines { not line.is_own }
  } else {
    identical(state.slate, before.slate)
  }

  match event {
    :key(:char('?'), :plain) => state.ask_for_hint()
    :key(:char('='), :plain) => state.open_slate()
    :key(:char(key), :plain) => state.type_key(key)
    :key(:backspace, _) | :key(:char('h'), :ctrl) => state.erase()
    :key(:enter, _) => state.proceed()
    :key(:left, _) => state.walk(-1)
    :key(:right, _) => state.walk(1)
    :key(:tab, _) if state.scene is not :opening => state.shows_notebook = not state.shows_notebook
    :key(:escape, _) => state.is_leaving = true
    else => return false
  }

  true
}

// Nothing calls this. It's here to prove that any house can be claimed from the keyboard.
pub fn typing_the_name_claims_the_house(take state: App) -> Bool {
  require state.is_asking(), state.typed.is_empty()
  claim result

  spec game = state.game
  name = state.game.village.modern(state.game.sign())
  for at, letter in name {
    invariant state.typed == name[..at] and state.is_asking() and identical(state.game, game)

    _ = handle(edit state, :key(:char(Char(letter)), :plain))
  }

  _ = handle(edit state, :key(:enter, :plain))
  state.game.here().is_claimed
}

fn key_help(state: App, is_tall: Bool, is_wide: Bool) -> Text {
  keys = match state.scene {
    :opening => return " Enter begin  Esc leave"
    :arrival => "Enter go to the houses"
    :house if state.is_asking() => "Enter call  ? hint  ←→ houses"
    :house => "Enter go on  ←→ houses"
    :closing => "Enter next village"
  }

  pages = if is_tall {
    "↑↓ scroll"
  } else if state.shows_notebook {
    "Tab words"
  } else {
    "↑↓ scroll  Tab notebook"
  }

  // A narrow screen has no room for another key.
  slate = if is_wide and state.can_open_slate() { "  = slate" } else { "" }
  " {keys}{slate}  {pages}  Esc leave"
}
