// What the game can tell a player, using only the examples that are above water.
import ./above_water { is_example }
import ./game { Game, right_name }
import ./history { Pair, cases, is_case_shown, is_needed, is_shown }
import ./rivals { Mistake }
import ./slate { Slate }

pub type Review =
  | old_name
  // The name follows from a wrong theory, and this example refutes that theory.
  | refuted(Mistake, Pair)
  // There's no example to point to, but the name has so many letters right at its start.
  | right_start(Size)

// Says what's wrong with a name that isn't the sign's modern one.
pub fn review(game: Game, slate: Slate, name: [u8]) -> Review {
  claim (result is :old_name) == (name == game.sign())
  claim if result is :refuted(_, example) { is_example(game.village, game.depth, example) }

  // The start that's said to be right is right, and is all that's right.
  claim if result is :right_start(size) {
    size <= name.size
      and size <= right_name(game).size
      and name[..size] == right_name(game)[..size]
      and (size == name.size or right_name(game).get(size) != name[size])
  }

  sign = game.sign()
  if name == sign { return :old_name }

  // Several theories can give one name, so the best example is the one that the fewest explain.
  called = Pair { word: sign, modern: name }
  found = objections(game, called)
  if found.min_by(each => each.explained_by) is some(best) {
    // Those theories are only guesses, and the player may have written down another.
    theory = slate.theory()
    is_explained = slate.has_own_line() and called.fits(theory) and best.example.fits(theory)
    if not is_explained { return :refuted(best.mistake, best.example) }
  }

  :right_start(shared_start(name, game.village.modern(sign)))
}

// An example that refutes a rival which gives the wrong name. `explained_by` counts the first
// guesses, and then the rivals, that give the name and that the example doesn't refute.
data Objection { example: Pair, mistake: Mistake, explained_by: (Size, Size) }

fn objections(game: Game, called: Pair) -> List<Objection> {
  claim every each in result { is_example(game.village, game.depth, each.example) }

  known = above_water.changes(game.village, game.depth)
  likely = rivals.of(known).filter(rival => called.fits(rival.changes))
  guesses = rivals.first_guesses(known).filter(guess => called.fits(guess))
  game.examples().filter_map(example => {
    refuted = try likely.first_where(rival => not example.fits(rival.changes))
    explained_by = (
      guesses.count(guess => example.fits(guess)),
      likely.count(rival => example.fits(rival.changes)),
    )

    Objection { example, mistake: refuted.mistake, explained_by }
  })
}

// For each change that the sign needs, the simplest example of each case that the sign has, and one
// more if in all of those it only undoes an earlier change.
pub fn clues(game: Game) -> List<List<Pair>> {
  claim every group in result {
    every clue in group { is_example(game.village, game.depth, clue) }
  }

  claim every turn in 0..game.village.history.size {
    if is_needed(game.village.history, game.sign(), turn) {
      any group in result {
        any clue in group { is_shown(game.village.history, clue.word, turn) }
      }
    }
  }

  // The player sees the sign's own letters change, beside the neighbors that matter in the sign.
  claim every turn in 0..game.village.history.size {
    every case in cases(game.village.history, game.sign(), turn) {
      any group in result {
        any clue in group { is_case_shown(game.village.history, clue.word, turn, case) }
      }
    }
  }

  // A change's own line shows it plainly, if any example above water does.
  claim every at, step in history.steps(game.village.history, game.sign()) {
    if game.examples().any(each => shows_plainly(game, each, step.turn)) {
      result[at].any(clue => shows_plainly(game, clue, step.turn))
    }
  }

  history.steps(game.village.history, game.sign()).map(step => clues_to(game, step.turn))
}

fn clues_to(game: Game, turn: Size) -> List<Pair> {
  require turn < game.village.history.size
  claim every clue in result { is_example(game.village, game.depth, clue) }
  claim every case in cases(game.village.history, game.sign(), turn) {
    any clue in result { is_case_shown(game.village.history, clue.word, turn, case) }
  }

  claim if game.examples().any(each => shows_plainly(game, each, turn)) {
    result.any(clue => shows_plainly(game, clue, turn))
  }

  changes = game.village.history
  examples = game.examples()
  var found = List<Pair>()
  for case in cases(changes, game.sign(), turn) {
    showing = examples.filter(each => history.shows_case(changes, each.word, turn, case))
    simplest =
      showing.min_by(each => history.steps(changes, each.word).size) else panic("a village is fair")
    found.push_unique(simplest)
  }

  if not found.any(clue => shows_plainly(game, clue, turn)) {
    plain = examples.filter(each => shows_plainly(game, each, turn))
    if plain.min_by(each => history.steps(changes, each.word).size) is some(extra) {
      found.push(extra)
    }
  }

  found
}

// An example in which a change only undoes another doesn't look like one of that change.
fn shows_plainly(game: Game, example: Pair, turn: Size) -> Bool {
  changes = game.village.history
  history.shows(changes, example.word, turn)
    and history.does_more_than_undo(changes, example.word, turn)
}

// The slate as it is before the player has written on it.
pub fn fresh_slate(game: Game) -> Slate {
  claim result.theory() == game.notebook()
  claim every example in result.examples { is_example(game.village, game.depth, example) }

  Slate(game.notebook(), game.examples())
}

fn shared_start(one: [u8], other: [u8]) -> Size {
  var size: Size = 0
  while size < one.size and other.get(size) == one[size] { size += 1 }
  size
}
