// What each key does on the page, and the row that lists them. The claims on `handle` are the
// game's rules as a player meets them. The slate and the question on leaving read their own keys.
import extra/tui { Event }
import ./app { App, is_misled, is_same_but_for_slate }
import ./change { max_word_size }
import ./game { keeps_progress, right_name }

// Returns false for a key that's left to the widgets, such as Up and Down.
pub fn handle(edit state: App, event: Event) -> Bool {
  spec before = old state
  spec is_enter = event is :key(:enter, _)
  spec moves_away = is_enter and before.scene is :closing
  spec calls_right_name =
    is_enter and before.is_asking() and before.typed == right_name(before.game)

  // No key takes a claim away, or lets the water fall from a street that has an empty house.
  claim moves_away or keeps_progress(before.game, state.game)

  // Enter on the modern name claims this house, and no other key or name claims any.
  claim if calls_right_name { state.game.depth == before.game.depth }
  claim if not moves_away {
    every at, house in state.game.houses {
      house.is_claimed
        == (state.game.depth == before.game.depth
          and (before.game.houses[at].is_claimed or (calls_right_name and at == before.game.house)))
    }
  }

  // No call, even of the same name again, sends the player to an example that their lines explain.
  claim if is_enter and before.is_asking() and not before.typed.is_empty() { not is_misled(state) }

  // Enter goes on from a street that's all home, to the next one or to the ending.
  claim if is_enter and before.scene is :house and before.game.is_street_home() {
    state.scene is :closing or state.game.depth == before.game.depth + 1
  }

  // A letter is added to the name, until that's as long as a name can be.
  claim if event is :key(:char(key), :plain) and key is 'a'..='z' and before.is_asking() {
    before.typed.size >= max_word_size or state.typed == before.typed + [u8(Int(key))]
  }

  // A house has no hint until the player asks for one there, and then gets one step at a time.
  claim every at, house in state.game.houses {
    if moves_away or state.game.depth != before.game.depth {
      house.hint is :unasked
    } else if event is :key(:char('?'), :plain) and at == before.game.house {
      Int(house.hint) <= Int(before.game.houses[at].hint) + 1
    } else {
      house.hint == before.game.houses[at].hint
    }
  }

  // No key switches the mode.
  claim state.is_hard == before.is_hard

  // Opening the slate changes nothing else.
  claim if event is :key(:char('='), :plain) { is_same_but_for_slate(before, state) }

  // The slate stays as it is all along a street, and has none of the player's lines on the next.
  claim if moves_away or state.game.depth != before.game.depth {
    every line in state.slate.lines { not line.is_own }
  } else {
    identical(state.slate, before.slate)
  }

  match event {
    :key(:char('?'), :plain) => state.ask_for_hint()
    :key(:char('='), :plain) => state.open_slate()
    :key(:char(key), :plain) => state.type_key(key)
    :key(:backspace, _) | :key(:char('h'), :ctrl) => state.erase()
    :key(:enter, _) => state.proceed()
    :key(:left, _) => state.walk(-1)
    :key(:right, _) => state.walk(1)
    :key(:tab, _) if state.scene is not :opening => state.shows_notebook = not state.shows_notebook
    :key(:escape, _) => state.is_leaving = true
    else => return false
  }

  true
}

// Nothing calls this. It's here to prove that any house can be claimed from the keyboard.
pub fn typing_the_name_claims_the_house(take state: App) -> Bool {
  require state.is_asking(), state.typed.is_empty()
  claim result

  spec game = state.game
  name = state.game.village.modern(state.game.sign())
  for at, letter in name {
    invariant state.typed == name[..at] and state.is_asking() and identical(state.game, game)

    _ = handle(edit state, :key(:char(Char(letter)), :plain))
  }

  _ = handle(edit state, :key(:enter, :plain))
  state.game.here().is_claimed
}

pub fn help(state: App, is_tall: Bool, is_wide: Bool) -> Text {
  keys = match state.scene {
    :opening => return " Enter begin  Esc leave"
    :arrival => "Enter go to the houses"
    :house if state.is_asking() => "Enter call  ? hint  ←→ houses"
    :house => "Enter go on  ←→ houses"
    :closing => "Enter next village"
  }

  pages = if is_tall {
    "↑↓ scroll"
  } else if state.shows_notebook {
    "Tab words"
  } else {
    "↑↓ scroll  Tab notebook"
  }

  // A narrow screen has no room for another key.
  slate = if is_wide and state.can_open_slate() { "  = slate" } else { "" }
  " {keys}{slate}  {pages}  Esc leave"
}
