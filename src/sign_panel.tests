// Checks what's written under the signs of whole villages against the plain model.
import ./change { Word }
import ./excavate { excavate }
import ./model
import ./player { Player, examples_above_water, pairs_in, read_message }

// Calls `check` at each of the village's houses, with a player who has just walked up to it.
fn at_each_house(number: Int, check: fn(edit Player, Word)) {
  made = excavate(number)
  for depth, street in made.streets {
    var player = Player(App { ..App.new(number, made, depth), scene: :house })
    for sign in street.signs {
      expect player.look("").contains("║  {spell(sign)}  ║")
      check(edit player, sign)
      _ = player.look("\x1b[C")
    }
  }
}

test "the first hint counts the sign's changes, and has an example in view for each of them" {
  set_time_limit(120s)
  at_each_house(each(1..=32), (edit player, sign) => {
    message = read_message(player.look("?"))
    rules = player.state.game.village.history
    turns = model.used(rules, sign)
    noun = if turns.size == 1 { "change" } else { "changes" }
    expect message.starts_with("This name went through {turns.size} {noun}. Compare:")

    clues = pairs_in(message)
    expect clues.all(clue => examples_above_water(player.state.game).has(clue))
    expect turns.all(turn => clues.any(clue => model.shows(rules, clue.0, turn)))
    expect clues.all(clue => turns.any(turn => model.shows(rules, clue.0, turn)))
  })
}

test "the last hint and the claimed house both give each stage of the name, in order" {
  set_time_limit(120s)
  at_each_house(each(1..=8), (edit player, sign) => {
    rules = player.state.game.village.history
    stages = [sign] + model.used(rules, sign).map(turn => model.evolve(rules[..turn + 1], sign))
    line = stages.map(stage => spell(stage)).join(" → ")
    expect read_message(player.look("???")) == "{line} Type the last of these."

    welcomed = read_message(player.look("{spell(model.evolve(rules, sign))}\r"))
    game = player.state.game
    expect welcomed == "{line} {story.places[game.depth].homes[game.house].welcome}"
  })
}
