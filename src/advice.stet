// What the game can tell a player, using only the examples that are above water.
import ./change { Word }
import ./game { Game }
import ./history
import ./rivals { Mistake }
import ./village { Street }

pub type Review =
  | old_name
  // The name follows from a wrong theory, and this example refutes that theory.
  | refuted(Mistake, Word)
  // No theory explains the name, but it has so many letters right at its start.
  | right_start(Size)

// The newest street's come first, since those are at the top of the screen.
fn examples_of(streets: [Street]) -> List<Word> {
  streets.reversed().flat_map(street => street.examples)
}

// Says what's wrong with a name that isn't the sign's modern one.
pub fn review(game: Game, name: [u8]) -> Review {
  sign = game.sign()
  if name == sign { return :old_name }

  village = game.village
  examples = examples_of(game.uncovered())
  known = shown_turns(game, game.uncovered()).map(turn => village.history[turn])
  for rival in rivals.of(known) {
    if rival.predicts(sign, name)
        and examples.first_where(word => not rival.predicts(word, village.modern(word)))
          is some(example) {
      return :refuted(rival.mistake, example)
    }
  }

  :right_start(shared_start(name, village.modern(sign)))
}

// For each change that the sign needs, the simplest example that shows it.
pub fn clues(game: Game) -> List<Word> {
  changes = game.village.history
  examples = examples_of(game.uncovered())
  var found = List<Word>()
  for step in history.steps(changes, game.sign()) {
    showing = examples.filter(word => history.shows(changes, word, step.turn))
    simplest =
      showing.min_by(word => history.steps(changes, word).size) else panic("a village is fair")
    found.push_unique(simplest)
  }

  found
}

// The turns of the changes that the finished streets have shown. The present street's are still for
// the player to find.
pub fn settled_turns(game: Game) -> List<Size> {
  finished = if game.is_street_home() { game.depth + 1 } else { game.depth }
  shown_turns(game, game.uncovered()[..finished])
}

// The turns of the changes that these streets' examples show, in order.
fn shown_turns(game: Game, streets: [Street]) -> List<Size> {
  examples = examples_of(streets)
  var turns = List<Size>()
  for turn in 0..game.village.history.size {
    if examples.any(word => history.shows(game.village.history, word, turn)) { turns.push(turn) }
  }

  turns
}

fn shared_start(one: [u8], other: [u8]) -> Size {
  var size: Size = 0
  while size < one.size and other.get(size) == one[size] { size += 1 }
  size
}
