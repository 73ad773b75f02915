// One sound change, such as "k becomes c before i". The language is spelled with one letter for
// each sound, so a word is a list of ASCII letters.

pub type Word = List<u8>

pub const alphabet = "abcdefghijklmnopqrstuvwxyz"

// Short enough to fit on a sign.
pub const max_word_size = 9

// What has to be on one side of a letter for a change to reach it.
pub type Context = anything | edge | vowel | consonant | one_of(Word)

// What becomes of one letter. It's lost if `to` is none.
pub data Shift { from: u8, to: u8? }

pub data Change { shifts: List<Shift>, left: Context = :anything, right: Context = :anything }

pub fn letters(text: Str) -> Word { copy text.bytes }

pub fn spell(word: [u8]) -> Text { word.utf8_lossy() }

pub fn is_vowel(letter: u8) -> Bool { letter is 'a' | 'e' | 'i' | 'o' | 'u' }

pub fn count_of(letter: u8, word: [u8]) -> Size { word.count(each => each == letter) }

// Each letter of `from` becomes the one at the same place in `to`.
pub fn becomes(
  from: Str,
  to: Str,
  left: Context = :anything,
  right: Context = :anything,
) -> Change {
  require from.size == to.size

  Change { shifts: List.filled_by(from.size, i => Shift { from: from[i], to: to[i] }), left, right }
}

pub fn lost(from: Str, left: Context = :anything, right: Context = :anything) -> Change {
  Change { shifts: from.bytes.map(letter => Shift { from: letter, to: none }), left, right }
}

pub fn one_of(text: Str) -> Context { :one_of(letters(text)) }

// "e is lost at the end" is easily taken for "any vowel is lost at the end".
pub fn with_whole_class_lost(rule: Change) -> Change? {
  shift = try rule.shifts.first_where(each => each.to is none)
  class = alphabet.bytes.filter(letter => is_vowel(letter) == is_vowel(shift.from))
  Change { ..rule, shifts: class.map(letter => Shift { from: letter, to: none }) }
}

// The letters that the change acts on.
pub fn Change.sources(self) -> Word { @shifts.map(shift => shift.from) }

// `neighbor` is none past either end of the word.
fn Context.fits(self, neighbor: u8?) -> Bool {
  match self {
    :anything => true
    :edge => neighbor is none
    :vowel => neighbor is some(letter) and is_vowel(letter)
    :consonant => neighbor is some(letter) and not is_vowel(letter)
    :one_of(choices) => neighbor is some(letter) and choices.has(letter)
  }
}

// What becomes of a letter depends on that letter and its two neighbors, and on nothing else. So no
// word can be an exception.
fn Change.fate(self, previous: u8?, letter: u8, next: u8?) -> u8? {
  shift = @shifts.first_where(each => each.from == letter) else return letter
  if @left.fits(previous) and @right.fits(next) { shift.to } else { letter }
}

// What becomes of each of the word's letters.
pub fn Change.fates(self, word: [u8]) -> List<u8?> {
  List.filled_by(word.size, at => @fate(word.get(at - 1), word[at], word.get(at + 1)))
}

// The word's first `count` letters once each has met its fate.
pub spec fn changed(change: Change, word: [u8], count: Int) -> [u8] {
  if count <= 0 or count > word.size { return [] }
  done = changed(change, word, count - 1)
  fate = change.fate(word.get(count - 2), word[count - 1], word.get(count))
  if fate is some(letter) { done + [letter] } else { done }
}

// All the letters change at once, so each is judged by the neighbors that it had before.
pub fn Change.apply(self, word: [u8]) -> Word {
  claim result == changed(self, word, word.size)

  // No word grows, so a modern form fits wherever its old one does.
  claim result.size <= word.size

  // A word that has none of the change's letters is left alone.
  claim if every shift in @shifts { not word.has(shift.from) } { result == word }

  var after = Word()
  for at, letter in word {
    if @fate(word.get(at - 1), letter, word.get(at + 1)) is some(kept) { after.push(kept) }
  }

  after
}

// One thing that a change does. "b, d become p, t at the end" has a case for each of its letters,
// and "e becomes i before m or n" has one for each neighbor that it names.
pub data Case { letter: u8, previous: u8?, next: u8? }

fn Context.named(self, neighbor: u8?) -> u8? {
  if self is :one_of(_) { neighbor } else { none }
}

// The case of each letter that the change alters in this word.
pub fn Change.cases(self, word: [u8]) -> List<Case> {
  claim result.is_empty() == (changed(self, word, word.size) == word)

  var found = List<Case>()
  for at, letter in word {
    invariant changed(self, word, at).size <= at
    invariant found.is_empty() == (changed(self, word, at) == word[..at])

    (previous, next) = (word.get(at - 1), word.get(at + 1))
    if @fate(previous, letter, next) != letter {
      found.push(Case { letter, previous: @left.named(previous), next: @right.named(next) })
    }
  }

  found
}
