// A small village whose words the tests can spell out.
import ./change { becomes, letters, one_of }
import ./game { Game }
import ./history { Pair }
import ./village { Street, Village }

pub fn pair(word: Str, modern: Str) -> Pair {
  Pair { word: letters(word), modern: letters(modern) }
}

pub fn street_of(examples: [Str], signs: [Str]) -> Street {
  Street { examples: examples.map(word => letters(word)), signs: signs.map(word => letters(word)) }
}

// First e became i, and then k became c before i.
pub fn hamlet() -> Village {
  Village.of(
    [becomes("e", "i"), becomes("k", "c", right: one_of("i"))],
    [
      street_of(["kira", "kano", "soki"], ["maki", "kika", "kilu"]),
      street_of(["mela", "kesu"], ["tepo", "kema"]),
    ],
  ) else panic("the hamlet is fair")
}

// Plays the hamlet as far as this sign.
pub fn game_at(sign: Str) -> Game {
  var game = Game.new(hamlet())
  while game.sign() != letters(sign) {
    _ = game.call(game.village.modern(game.sign()))
    if not game.descend() { game.walk_to_empty_house() }
  }

  game
}
