// A puzzle: one history, and the streets that reveal it. Only old forms are stored, so the one way
// to get a modern form is to pass a word through the history.
import ./change { Case, Change, Word, max_word_size }
import ./history { cases, descendant, is_case_shown, shows_case }

// An example is shown beside its modern form. A sign's modern form is for the player to find.
pub data Street {
  examples: List<Word>,
  signs: List<Word>,
  // The last example is left out until the player reaches this depth, which may be past the bottom.
  last_shown_from: Size = 0,
}

// The street's examples, as a player at this depth has them.
pub fn Street.examples_at(self, depth: Int) -> [Word] {
  // Only the last can be missing. The others keep their places, and so their meanings.
  claim @examples.size - 1 <= result.size <= @examples.size and result == @examples[..result.size]

  is_whole = depth >= @last_shown_from or @examples.is_empty()
  if is_whole { @examples } else { @examples[..@examples.size - 1] }
}

pub proof fn a_seen_example_stays(street: Street, depth: Int, deeper: Int) {
  require depth <= deeper
  claim every example in street.examples_at(depth) { street.examples_at(deeper).has(example) }
}

// The streets go from the highest to the deepest.
pub type Village { pub readonly history: List<Change>, pub readonly streets: List<Street> }
  claim is_inhabited(@streets)
  claim is_fair(@history, @streets)
  claim is_answerable(@history, @streets)

pub spec fn is_inhabited(streets: [Street]) -> Bool {
  streets.size > 0 and every street in streets { street.signs.size > 0 }
}

// Whether an example on this street, or on a higher one, shows this case of the change.
pub spec fn is_taught(
  history: [Change],
  streets: [Street],
  depth: Int,
  turn: Int,
  case: Case,
) -> Bool {
  any higher in 0..streets.size {
    higher <= depth and any example in streets[higher].examples_at(depth) {
      is_case_shown(history, example, turn, case)
    }
  }
}

pub spec fn is_fair(history: [Change], streets: [Street]) -> Bool {
  every depth in 0..streets.size {
    every sign in streets[depth].signs {
      every turn in 0..history.size {
        every case in cases(history, sign, turn) { is_taught(history, streets, depth, turn, case) }
      }
    }
  }
}

pub spec fn is_typable(name: [u8]) -> Bool {
  1 <= name.size <= max_word_size and every letter in name { 'a' <= letter <= 'z' }
}

// Each sign's modern name is one that the player can type.
pub spec fn is_answerable(history: [Change], streets: [Street]) -> Bool {
  every street in streets {
    every sign in street.signs { is_typable(descendant(history, sign)) }
  }
}

fn can_answer(changes: [Change], sign: [u8]) -> Bool {
  claim result == is_typable(descendant(changes, sign))

  name = history.modern(changes, sign)
  1 <= name.size <= max_word_size and name.all(letter => letter is 'a'..='z')
}

fn teaches(history: [Change], streets: [Street], depth: Size, turn: Size, case: Case) -> Bool {
  require depth < streets.size, turn < history.size
  claim result == is_taught(history, streets, depth, turn, case)

  for higher in 0..depth + 1 {
    for example in streets[higher].examples_at(depth) {
      if shows_case(history, example, turn, case) { return true }
    }
  }

  false
}

// Returns none if there's an empty street, a sign that needs a case of a change before it has been
// shown, or one whose name can't be typed.
pub fn Village.of(take history: List<Change>, take streets: List<Street>) -> Village? {
  claim (result is not none)
    == (is_inhabited(old streets)
      and is_fair(old history, old streets)
      and is_answerable(old history, old streets))
  claim if result is some(made) { made.history == old history and made.streets == old streets }

  if streets.is_empty() or streets.any(street => street.signs.is_empty()) { return none }
  for depth, street in streets {
    for sign in street.signs {
      if not can_answer(history, sign) { return none }
      for turn in 0..history.size {
        needed = cases(history, sign, turn)
        if not needed.all(case => teaches(history, streets, depth, turn, case)) { return none }
      }
    }
  }

  Village { history, streets }
}

pub fn Village.modern(self, word: [u8]) -> Word {
  claim result == descendant(@history, word)

  history.modern(@history, word)
}
