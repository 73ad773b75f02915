// Judges a village's streets by the plain model and the solver. It knows the true history, and
// hands the solver only what a player would see.
import ./change { Change, Word }
import ./model
import ./solver
import ./village { Street, Village }

// All the streets' examples, even those that hard mode leaves out.
pub fn examples_of(streets: [Street]) -> List<Word> { streets.flat_map(street => street.examples) }

// The changes that the examples of the first `count` streets go through.
pub fn changes_in_first(full: Village, count: Size) -> List<Change> {
  model.changes_used(full.history, examples_of(full.streets[..count]))
}

// Whether rules 2 and 7 of NOTES.md hold at this depth, for a player who has just these examples:
// they prepare for each sign, and leave one way to name the signs, which is the right one.
pub fn is_solvable(full: Village, depth: Size, examples: [Word]) -> Bool {
  (rules, signs) = (full.history, full.streets[depth].signs)
  if not signs.all(sign => model.prepares_for(rules, examples, sign)) { return false }

  notebook = changes_in_first(full, depth)
  new_changes = changes_in_first(full, depth + 1).size - notebook.size
  seen = examples.reversed().map(word => (word, model.evolve(rules, word)))
  solver.readings(notebook, new_changes, seen, signs).keys()
    == [signs.map(sign => model.evolve(rules, sign))]
}
