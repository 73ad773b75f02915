// Answers a name that isn't the right one, using only the examples that are above water.
import ./above_water { is_example }
import ./game { Game, right_name }
import ./history { Pair }
import ./rivals { Mistake }
import ./slate { Slate }

pub type Review =
  | old_name
  // The name follows from a wrong theory, and this example refutes that theory.
  | refuted(Mistake, Pair)
  // There's no example to point to, but the name has so many letters right at its start.
  | right_start(Size)

// Says what's wrong with a name that isn't the sign's modern one.
pub fn review(game: Game, slate: Slate, name: [u8]) -> Review {
  claim (result is :old_name) == (name == game.sign())
  claim if result is :refuted(_, example) { is_example(game.village, game.depth, example) }

  // The start that's said to be right is right, and is all that's right.
  claim if result is :right_start(size) {
    size <= name.size
      and size <= right_name(game).size
      and name[..size] == right_name(game)[..size]
      and (size == name.size or right_name(game).get(size) != name[size])
  }

  sign = game.sign()
  if name == sign { return :old_name }

  // Several theories can give one name, so the best example is the one that the fewest explain.
  called = Pair { word: sign, modern: name }
  found = objections(game, called)
  if found.min_by(each => each.explained_by) is some(best) {
    // Those theories are only guesses, and the player may have written down another.
    theory = slate.theory()
    is_explained = slate.has_own_line() and called.fits(theory) and best.example.fits(theory)
    if not is_explained { return :refuted(best.mistake, best.example) }
  }

  :right_start(shared_start(name, game.village.modern(sign)))
}

// An example that refutes a rival which gives the wrong name. `explained_by` counts the first
// guesses, and then the rivals, that give the name and that the example doesn't refute.
data Objection { example: Pair, mistake: Mistake, explained_by: (Size, Size) }

fn objections(game: Game, called: Pair) -> List<Objection> {
  claim every each in result { is_example(game.village, game.depth, each.example) }

  known = above_water.changes(game.village, game.depth)
  likely = rivals.of(known).filter(rival => called.fits(rival.changes))
  guesses = rivals.first_guesses(known).filter(guess => called.fits(guess))
  game.examples().filter_map(example => {
    refuted = try likely.first_where(rival => not example.fits(rival.changes))
    explained_by = (
      guesses.count(guess => example.fits(guess)),
      likely.count(rival => example.fits(rival.changes)),
    )

    Objection { example, mistake: refuted.mistake, explained_by }
  })
}

fn shared_start(one: [u8], other: [u8]) -> Size {
  var size: Size = 0
  while size < one.size and other.get(size) == one[size] { size += 1 }
  size
}
