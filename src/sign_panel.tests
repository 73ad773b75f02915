// Checks what's written under the signs of whole villages against the plain model.
import ./change { Change, Context, Word }
import ./excavate { excavate }
import ./model
import ./player { Player, examples_above_water, pairs_in, read_message }

// Calls `check` at each of the village's houses, with a player who has just walked up to it.
fn at_each_house(number: Int, check: fn(edit Player, Word)) {
  made = excavate(number)
  for depth, street in made.streets {
    var player = Player(App { ..App.new(number, made, depth), scene: :house })
    for sign in street.signs {
      expect player.look("").contains("║  {spell(sign)}  ║")
      check(edit player, sign)
      _ = player.look("\x1b[C")
    }
  }
}

test "the first hint counts the sign's changes, and has an example in view for each of them" {
  set_time_limit(120s)
  at_each_house(each(1..=32), (edit player, sign) => {
    message = read_message(player.look("?"))
    rules = player.state.game.village.history
    turns = model.used(rules, sign)
    noun = if turns.size == 1 { "change" } else { "changes" }
    expect message.starts_with("This name went through {turns.size} {noun}. Compare:")

    clues = pairs_in(message)
    expect clues.all(clue => examples_above_water(player.state.game).has(clue))
    expect turns.all(turn => clues.any(clue => model.shows(rules, clue.0, turn)))
    expect clues.all(clue => turns.any(turn => model.shows(rules, clue.0, turn)))
  })
}

test "the last hint and the claimed house both give each stage of the name, in order" {
  set_time_limit(120s)
  at_each_house(each(1..=8), (edit player, sign) => {
    rules = player.state.game.village.history
    stages = [sign] + model.used(rules, sign).map(turn => model.evolve(rules[..turn + 1], sign))
    line = stages.map(stage => spell(stage)).join(" → ")
    expect read_message(player.look("???")) == "{line} Type the last of these."

    welcomed = read_message(player.look("{spell(model.evolve(rules, sign))}\r"))
    game = player.state.game
    expect welcomed == "{line} {story.places[game.depth].homes[game.house].welcome}"
  })
}

// The changes that the examples above water go through, in order.
fn changes_in_view(game: Game) -> List<Change> {
  rules = game.village.history
  turns = examples_above_water(game).keys().flat_map(example => model.used(rules, example.0))
  Set.of(turns).keys().sorted().map(turn => rules[turn])
}

// One change is left out, or is put anywhere in the order, in its own setting or a broad one.
fn slips(rules: [Change]) -> List<List<Change>> {
  broad: List<Context> = [:anything, :edge, :vowel, :consonant]
  var found = List<List<Change>>()
  for turn, rule in rules {
    others = rules[..turn] + rules[turn + 1..]
    found.push(copy others)
    reworded = broad.flat_map(left => broad.map(right => Change { ..rule, left, right }))
    for guess in reworded + [copy rule] {
      for place in 0..=others.size { found.push(others[..place] + [copy guess] + others[place..]) }
    }
  }

  found
}

// Calls out a wrong name and rubs it out again. Returns the reason that the game gave.
fn Player.call_wrongly(edit self, name: [u8]) -> Text {
  message = read_message(@look("{spell(name)}\r"))
  _ = @look("\x7f".repeat(name.size))
  message.strip_prefix("Nobody answers to {spell(name)}. ") else panic("it said {message}")
}

// The game once answered vabove, in village 21, with an example that its theory explained.
test "a wrong name gets an example that refutes every slip that gives it, if there's one" {
  set_time_limit(300s)
  var pointed = 0
  at_each_house(each(1, 2, 3, 4, 5, 6, 7, 8, 21), (edit player, sign) => {
    rules = changes_in_view(player.state.game)
    examples = examples_above_water(player.state.game)
    for name, behind in slips(rules).group_by(slip => model.evolve(slip, sign)) {
      if name == model.evolve(rules, sign) { continue }
      [example] = pairs_in(player.call_wrongly(name)) else continue
      decisive =
        examples.keys().filter(pair => { behind.all(slip => model.evolve(slip, pair.0) != pair.1) })

      expect examples.has(example) and (decisive.has(example) or decisive.is_empty())
      pointed += 1
    }
  })

  expect pointed >= 40
}
