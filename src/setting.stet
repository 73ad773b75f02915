// A change's setting is what has to be on its left and its right. It's plain if it has at most one
// condition on each side, or either of two letters on one side and none on the other. Any other
// setting is involved, and no village has one.
//
// Rule 7 of NOTES.md needs the two functions here to agree. The slate remarks on a setting that
// `is_involved`, so `each_plain` has to give the search for wrong theories all the others.
import ./change { Change, Context, Word }

// The conditions that name no letter.
pub const broad: List<Context> = [:anything, :edge, :vowel, :consonant]

// Whether the setting is of a kind that `each_plain` never gives.
pub fn is_involved(rule: Change) -> Bool {
  names_too_many(rule.left, rule.right) or names_too_many(rule.right, rule.left)
}

// A side can name two different letters, but only if the other side has no condition.
fn names_too_many(side: Context, other: Context) -> Bool {
  :one_of(choices) = side else return false
  Set.of(choices).size > if other is :anything { 2 } else { 1 }
}

// The change in each setting for which `is_involved` is false. A letter that's never beside the
// change's own in these forms would make no difference, so it's left out.
pub fn each_plain(rule: Change, forms: [Word]) -> List<Change> {
  (before, after) = (neighbors(rule, forms, -1), neighbors(rule, forms, 1))
  rights = single_conditions(after)
  single_conditions(before).flat_map(left => rights.map(right => Change { ..rule, left, right }))
    + either_of_two(before).map(left => Change { ..rule, left })
    + either_of_two(after).map(right => Change { ..rule, right })
}

fn neighbors(rule: Change, forms: [Word], offset: i8) -> Word {
  sources = rule.sources()
  var found = Word()
  for form in forms {
    for at, letter in form {
      if sources.has(letter) and form.get(at + offset) is some(near) { found.push_unique(near) }
    }
  }

  found
}

fn single_conditions(letters: [u8]) -> List<Context> {
  broad + letters.map(letter => Context.one_of([letter]))
}

fn either_of_two(letters: [u8]) -> List<Context> {
  var found = List<Context>()
  for at, second in letters {
    for first in letters[..at] { found.push(:one_of([first, second])) }
  }

  found
}
