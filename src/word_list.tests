import ./change { spell }
import ./excavate { excavate }
import ./keyboard { down, escape, right, up }
import ./model
import ./player { Player, at_first_house, examples_above_water, in_village, read_pairs }

test "the arrows reach every example above water and no other, on each street of a whole game" {
  set_time_limit(120s)
  number = each(1..=4)
  made = excavate(number)
  var player = Player(App.new(number, made), each((80, 24), (68, 23), (88, 42)))
  for street in made.streets {
    // A new street's own examples come first, wherever the last street's list was left.
    in_view = read_pairs(player.look("\r")).map(pair => pair.0)
    expect street.examples.all(word => in_view.has(word))

    _ = player.look("\r")
    expected = examples_above_water(player.state.game)
    expect player.scroll(down) == expected
    expect player.scroll(up) == expected
    expect player.scroll(down) == expected
    for at, sign in street.signs {
      if at > 0 { _ = player.look("\r") }
      _ = player.look("{spell(model.evolve(made.history, sign))}\r")
    }
  }
}

test "at 80 by 24, the first street's examples can be reached from the last, after any other key" {
  var player = Player(in_village(1, 6))
  first = player.state.game.village.streets[0].examples[0]
  expect not read_pairs(player.look("\r")).any(pair => pair.0 == first)

  for keys in each("", "\t,\t", "{escape},n", "{escape},{escape}", right, "ab").split(',') {
    _ = player.look(keys)
  }

  expect player.scroll(down) == examples_above_water(player.state.game)
}

test "a street's words are listed in order, two to a row, with their meanings" {
  var player = at_first_house(in_village(1, 5))
  expect player.word_list()[..5] == [
    "Mill Race",
    "kapu → kabu wheel wepa → weba flour",
    "ipuma → ibuma eel panta → panta reed",
    "napur → nabur weir gupu → gubu otter",
    "Bell Square",
  ]
}
