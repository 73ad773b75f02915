// A history is a list of sound changes, the earliest first.
import ./change { Case, Change, Word, changed }

// The word after every change of the history, each applied to what the one before it left.
pub spec fn descendant(history: [Change], word: [u8]) -> [u8] {
  last = history.last() else return word
  earlier = descendant(history[..history.size - 1], word)
  changed(last, earlier, earlier.size)
}

// A word needs a change if the change alters it when its turn comes.
pub spec fn is_needed(history: [Change], word: [u8], turn: Int) -> Bool {
  0 <= turn < history.size
    and descendant(history[..turn + 1], word) != descendant(history[..turn], word)
}

// A word shows a change if its modern form would be different without it.
pub spec fn is_shown(history: [Change], word: [u8], turn: Int) -> Bool {
  0 <= turn < history.size
    and descendant(history[turn + 1..], descendant(history[..turn], word))
      != descendant(history, word)
}

// The cases that a word meets of the change at this turn.
pub fn cases(history: [Change], word: [u8], turn: Size) -> List<Case> {
  require turn < history.size
  claim is_needed(history, word, turn) == not result.is_empty()

  history[turn].cases(modern(history[..turn], word))
}

// To have seen b become p is not to have seen g become k, even if one change does both.
pub spec fn is_case_shown(history: [Change], word: [u8], turn: Int, case: Case) -> Bool {
  is_shown(history, word, turn) and cases(history, word, turn).has(case)
}

pub fn modern(history: [Change], word: [u8]) -> Word {
  claim result == descendant(history, word)

  var form = copy word
  for each in history { form = each.apply(form) }

  form
}

// An old word and its modern form.
pub data Pair { word: Word, modern: Word }

pub fn pairs(history: [Change], words: [Word]) -> List<Pair> {
  words.map(word => Pair { word, modern: modern(history, word) })
}

// A history that someone might believe in.
pub type Theory = List<Change>

pub fn Pair.fits(self, theory: [Change]) -> Bool { modern(theory, @word) == @modern }

pub fn needs(history: [Change], word: [u8], turn: Size) -> Bool {
  require turn < history.size
  claim result == is_needed(history, word, turn)

  modern(history[..turn + 1], word) != modern(history[..turn], word)
}

pub fn shows(history: [Change], word: [u8], turn: Size) -> Bool {
  require turn < history.size
  claim result == is_shown(history, word, turn)

  modern(history[turn + 1..], modern(history[..turn], word)) != modern(history, word)
}

pub fn shows_case(history: [Change], word: [u8], turn: Size, case: Case) -> Bool {
  require turn < history.size
  claim result == is_case_shown(history, word, turn, case)

  shows(history, word, turn) and cases(history, word, turn).has(case)
}

// Whether the change at this turn takes a letter away, or makes one what it has never been. If not,
// it at most puts back what earlier changes altered, as in matora, matura, macura, macora.
pub fn does_more_than_undo(history: [Change], word: [u8], turn: Size) -> Bool {
  require turn < history.size

  // Each letter that's left, as the list of all that it has been.
  var form = copy word, pasts: List<Word> = word.map(letter => [letter])
  for each in history[..turn] {
    var kept = List<Word>()
    for at, fate in each.fates(form) {
      if fate is some(letter) { kept.push(pasts[at] + [letter]) }
    }

    (form, pasts) = (each.apply(form), kept)
  }

  fates = history[turn].fates(form)
  any at in 0..fates.size { fates[at] is not some(letter) or not pasts[at].has(letter) }
}

// A change that altered a word, and what the word then was.
pub data Step { turn: Size, form: Word }

pub fn steps(history: [Change], word: [u8]) -> List<Step> {
  // There's one step for each change that the word needs, in order, and no other.
  claim every step in result {
    is_needed(history, word, step.turn) and step.form == descendant(history[..step.turn + 1], word)
  }

  claim every turn in 0..history.size {
    if is_needed(history, word, turn) {
      any step in result { step.turn == turn }
    }
  }

  claim every at in 1..result.size { result[at - 1].turn < result[at].turn }

  var taken = List<Step>(), form = copy word
  for turn, each in history {
    invariant form == descendant(history[..turn], word)
    invariant every step in taken {
      step.turn < turn
        and is_needed(history, word, step.turn)
        and step.form == descendant(history[..step.turn + 1], word)
    }

    next = each.apply(form)
    if next != form { taken.push(Step { turn, form: next }) }
    form = next
  }

  taken
}

// The history in which the change at `from` happened at `to` instead.
pub fn moved(history: [Change], from: Size, to: Size) -> List<Change> {
  require from < history.size, to < history.size

  var other = copy history
  other.insert(to, other.remove(from))
  other
}

// Whether the word would end differently if the change at `first` had waited for that at `second`.
pub fn order_matters(history: [Change], word: [u8], first: Size, second: Size) -> Bool {
  require first < second < history.size

  modern(moved(history, first, second), word) != modern(history, word)
}

// Whether the word ends as `outcome`, whichever order the changes come in.
pub fn always_gives(changes: [Change], word: [u8], outcome: [u8]) -> Bool {
  if changes.is_empty() { return word == outcome }
  every first in 0..changes.size {
    always_gives(without(changes, first), changes[first].apply(word), outcome)
  }
}

// Whether the change at `second` reaches the word only because the one at `first` came before it.
pub fn feeds(history: [Change], word: [u8], first: Size, second: Size) -> Bool {
  require first < second < history.size

  needs(history, word, second) and not needs(without(history, first), word, second - 1)
}

pub fn without(history: [Change], turn: Size) -> List<Change> {
  require turn < history.size

  var other = copy history
  _ = other.remove(turn)
  other
}
