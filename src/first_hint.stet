// Picks the examples that the first hint asks the player to compare.
import ./above_water { is_example }
import ./change { Change }
import ./game { Game }
import ./history { Pair, cases, is_case_shown }

// For each change that the sign needs, the simplest example of each case that the sign has, and one
// more if in all of those it only undoes an earlier change.
pub fn clues(game: Game) -> List<List<Pair>> {
  claim every group in result {
    every clue in group { is_example(game.village, game.depth, clue) }
  }

  // The player sees the sign's own letters change, beside the neighbors that matter in the sign.
  claim every turn in 0..game.village.history.size {
    every case in cases(game.village.history, game.sign(), turn) {
      any group in result {
        any clue in group { is_case_shown(game.village.history, clue.word, turn, case) }
      }
    }
  }

  // A change's own line shows it plainly, if any example above water does.
  claim every at, step in history.steps(game.village.history, game.sign()) {
    if game.examples().any(example => shows_plainly(game.village.history, example, step.turn)) {
      result[at].any(clue => shows_plainly(game.village.history, clue, step.turn))
    }
  }

  changes = game.village.history
  (sign, examples) = (game.sign(), game.examples())
  history.steps(changes, sign).map(step => clues_to(changes, examples, sign, step.turn))
}

fn clues_to(changes: [Change], examples: [Pair], sign: [u8], turn: Size) -> List<Pair> {
  require turn < changes.size
  claim every clue in result { examples.has(clue) }
  claim every case in cases(changes, sign, turn) {
    any clue in result { is_case_shown(changes, clue.word, turn, case) }
  }

  claim if examples.any(example => shows_plainly(changes, example, turn)) {
    result.any(clue => shows_plainly(changes, clue, turn))
  }

  var found = List<Pair>()
  for case in cases(changes, sign, turn) {
    showing = examples.filter(example => history.shows_case(changes, example.word, turn, case))
    found.push_unique(simplest(changes, showing) else panic("a village is fair"))
  }

  if not found.any(clue => shows_plainly(changes, clue, turn)) {
    plain = examples.filter(example => shows_plainly(changes, example, turn))
    if simplest(changes, plain) is some(extra) { found.push(extra) }
  }

  found
}

// The first of the examples that go through the fewest changes.
fn simplest(changes: [Change], examples: [Pair]) -> Pair? {
  examples.min_by(example => history.steps(changes, example.word).size)
}

// An example in which a change only undoes another doesn't look like one of that change.
fn shows_plainly(changes: [Change], example: Pair, turn: Size) -> Bool {
  history.shows(changes, example.word, turn)
    and history.does_more_than_undo(changes, example.word, turn)
}
