import ./change { spell }
import ./fixtures { hamlet }

fn Game.call_all(edit self, names: [Str]) {
  for name in names {
    expect @call(name)
    @walk_to_empty_house()
  }
}

test "only the modern name claims a house" {
  var game = Game.new(hamlet())
  expect not game.call(each("maki", "", "mac", "macia", "cika"))
  expect game.here() == House { misses: 1 }
  expect game.call("maci") and game.here().is_claimed
  expect not game.call("maki") and game.here() == House { is_claimed: true, misses: 1 }
}

test "the street wraps around, and the walk to an empty house passes claimed ones" {
  var game = Game.new(hamlet())
  expect game.call("maci")
  game.walk(-1)
  expect spell(game.sign()) == "kilu"
  game.walk_to_empty_house()
  expect spell(game.sign()) == "kika"
}

test "the water falls only when the whole street is home, and stops at the bottom" {
  var game = Game.new(hamlet())
  game.call_all(["maci", "cika"])
  expect not game.descend() and game.depth == 0 and game.examples().size == 3
  game.call_all(["cilu"])
  expect not game.is_finished() and game.descend()
  expect game.depth == 1 and game.examples().size == 5
  game.call_all(["tipo", "cima"])
  expect game.is_finished() and not game.descend()
}

test "a miss or a hint keeps a house out of the unaided count, but only before it's claimed" {
  var game = Game.new(hamlet())
  expect not game.call("maki")
  game.call_all(["maci"])
  game.ask_for_hint()
  game.call_all(["cika", "cilu"])
  game.ask_for_hint()
  expect game.descend() and game.call("tipo")
  expect game.tally() == Tally { claimed: 4, unaided: 2 }
}

test "a player who comes back lower down is credited only with the houses claimed since" {
  var game = Game.new(hamlet(), 1)
  expect game.tally() == Tally { claimed: 0, unaided: 0 }
  game.call_all(["tipo", "cima"])
  expect game.is_finished() and game.tally() == Tally { claimed: 2, unaided: 2 }
}
