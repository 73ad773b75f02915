// Reads a sound change that the player has written in the notebook's English.
import ./change { Change, Context, Shift, Word }

pub const max_line_size = 70

pub type Unreadable =
  | too_long(Size)
  // What should have come next, and the rest of the line.
  | expected(Text, Text)
  // How many letters change, and how many they become.
  | unequal_lists(Size, Size)
  | changed_twice(u8)

pub fn Unreadable.reason(self) -> Text {
  match self {
    :too_long(size) => "A line can have up to {max_line_size} characters, and this one has {size}."
    :expected(wanted, "") => "Expected {wanted}, but the line ends."
    :expected(wanted, rest) => "Expected {wanted}, not \"{rest}\"."
    :unequal_lists(from, to) =>
      "The lists are of unequal length: {from.with_noun("letter", "letters")} can't become {to}."
    :changed_twice(letter) => "The letter {Char(letter)} is changed twice in this line."
  }
}

pub fn read_change(line: Str) -> Change {
  if line.char_count() > max_line_size { fail Unreadable.too_long(line.char_count()) }

  var reader = Reader { rest: line.trim() }
  from = reader.letters_joined_by(",")
  to = reader.results()
  (left, right) = reader.setting()
  if not reader.rest.is_empty() { fail reader.wanted("the line to end") }

  Change { shifts: paired(from, to), left, right }
}

// The letters are lost if `to` is none.
fn paired(from: Word, to: Word?) -> List<Shift> {
  if to is some(results) and results.size != from.size {
    fail Unreadable.unequal_lists(from.size, results.size)
  }

  var shifts = List<Shift>()
  for at, letter in from {
    if from[..at].has(letter) { fail Unreadable.changed_twice(letter) }
    shifts.push(Shift { from: letter, to: to.map(results => results[at]) })
  }

  shifts
}

// The part of a line that's still to be read, with no spaces at either end.
type Reader { rest: Str }

fn Reader.wanted(self, what: Str) -> Unreadable { :expected(what, @rest) }

const word_ends = ascii_set_where(byte => byte.is_space() or byte == ',')

// A comma is a word by itself. At the end of the line, the word is empty.
fn Reader.take_word(edit self) -> Text {
  size = if @rest.starts_with(",") { 1 } else { @rest.find_in(word_ends) else @rest.size }
  word = @rest[..size].lower_ascii()
  @rest = @rest[size..].trim_start()
  word
}

// Moves past the phrase if it comes next, and returns whether it did.
fn Reader.skip(edit self, phrase: Str) -> Bool {
  var ahead = self
  for word in phrase.words() {
    if ahead.take_word() != word { return false }
  }

  self = ahead
  true
}

fn Reader.letters_joined_by(edit self, joint: Str) -> Word {
  var found = Word()
  loop {
    problem = @wanted("a letter from a to z")
    word = @take_word()
    if word.size != 1 or not word[0].is_letter() { fail problem }
    found.push(word[0])
    if not @skip(joint) { return found }
  }
}

// What the letters become, or none if they're lost.
fn Reader.results(edit self) -> Word? {
  if @skip("is lost") or @skip("are lost") { return none }
  if @skip("becomes") or @skip("become") { return @letters_joined_by(",") }
  fail @wanted(`a comma, "becomes" or "is lost"`)
}

fn Reader.setting(edit self) -> (Context, Context) {
  if @rest.is_empty() or @skip("everywhere") { return (:anything, :anything) }
  if @skip("between vowels") { return (:vowel, :vowel) }
  if @side("at the end", "before") is some(right) { return (:anything, right) }

  left = @side("at the start", "after")
    else fail @wanted(`a setting such as "at the start" or "before a vowel"`)

  if not @skip("and") { return (left, :anything) }
  (left, @side("at the end", "before") else fail @wanted(`"at the end" or "before"`))
}

// Returns none if this side doesn't come next.
fn Reader.side(edit self, at_edge: Str, preposition: Str) -> Context? {
  if @skip(at_edge) { return :edge }
  if not @skip(preposition) { return none }
  if @skip("a vowel") { return :vowel }
  if @skip("a consonant") { return :consonant }
  :one_of(@letters_joined_by("or"))
}
