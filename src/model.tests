// A plain model of sound change, written from the spec's words. It shares only the types with the
// game.
import ./change { Change, Context, Word }

// The letters that can stand in a context, where # is the edge of the word.
fn allowed(context: Context) -> Word {
  match context {
    :anything => copy "#abcdefghijklmnopqrstuvwxyz".bytes
    :edge => copy "#".bytes
    :vowel => copy "aeiou".bytes
    :consonant => copy "bcdfghjklmnpqrstvwxyz".bytes
    :one_of(choices) => choices
  }
}

fn after_one(rule: Change, word: [u8]) -> Word {
  with_gaps(rule, word).filter(letter => letter != ' ')
}

// The word after the change, with a space for each letter that's lost.
fn with_gaps(rule: Change, word: [u8]) -> Word {
  padded = concat(["#", word, "#"])
  var marked = copy word
  for shift in rule.shifts {
    for at in 0..word.size {
      is_placed = allowed(rule.left).has(padded[at]) and allowed(rule.right).has(padded[at + 2])
      if word[at] == shift.from and is_placed { marked[at] = shift.to else ' ' }
    }
  }

  marked
}

pub fn evolve(rules: [Change], word: [u8]) -> Word {
  if rules.is_empty() { copy word } else { evolve(rules[1..], after_one(rules[0], word)) }
}

pub fn evolve_skipping(rules: [Change], skipped: Size, word: [u8]) -> Word {
  evolve(rules[skipped + 1..], evolve(rules[..skipped], word))
}

// The turns at which the word is altered.
pub fn used(rules: [Change], word: [u8]) -> List<Size> {
  var turns = List<Size>()
  for turn in 0..rules.size {
    if evolve(rules[..turn], word) != evolve(rules[..turn + 1], word) { turns.push(turn) }
  }

  turns
}

// The turns at which any of the words is altered, in order.
pub fn turns_used(rules: [Change], words: [Word]) -> List<Size> {
  Set.of(words.flat_map(word => used(rules, word))).keys().sorted()
}

pub fn changes_used(rules: [Change], words: [Word]) -> List<Change> {
  turns_used(rules, words).map(turn => rules[turn])
}

// The most changes in a row that each reach the word only because of the one before.
pub fn longest_chain(rules: [Change], word: [u8]) -> Int {
  turns = used(rules, word)
  var lengths = List.filled(turns.size, 1)
  for later in 0..turns.size {
    for earlier in 0..later {
      deprived = evolve_skipping(rules[..turns[later]], turns[earlier], word)
      if after_one(rules[turns[later]], deprived) == deprived {
        lengths[later] = max(lengths[later], lengths[earlier] + 1)
      }
    }
  }

  lengths.max() else 0
}

// Whether the word would end differently without the change at this turn.
pub fn shows(rules: [Change], word: [u8], turn: Size) -> Bool {
  evolve_skipping(rules, turn, word) != evolve(rules, word)
}

// Whether the change at this turn puts something in one of the old word's places that has never
// stood there before.
pub fn makes_something_new(rules: [Change], word: [u8], turn: Size) -> Bool {
  var rows: List<Word> = [copy word]
  for done, rule in rules[..turn + 1] {
    var fates = with_gaps(rule, evolve(rules[..done], word)), row = Word()
    for letter in rows[done] {
      row.push(if letter == ' ' { letter } else { fates.remove(0) })
    }

    rows.push(row)
  }

  any at in 0..word.size { rows[..turn + 1].all(row => row[at] != rows[turn + 1][at]) }
}

fn one_at_a_time(context: Context) -> List<Context> {
  :one_of(choices) = context else return [context]
  choices.map(letter => Context.one_of([letter]))
}

// Whether, for each thing that happens to the sign, it makes a difference to one of the examples. A
// change is cut down for this to one letter, and to one of the neighbors that it names.
pub fn prepares_for(rules: [Change], examples: [Word], sign: [u8]) -> Bool {
  for turn, rule in rules {
    for shift in rule.shifts {
      for left in one_at_a_time(rule.left) {
        for right in one_at_a_time(rule.right) {
          narrow = rules[..turn] + [Change { shifts: [shift], left, right }] + rules[turn + 1..]
          is_seen = examples.any(example => shows(narrow, example, turn))
          if used(narrow, sign).has(turn) and not is_seen { return false }
        }
      }
    }
  }

  true
}

fn count_named(context: Context) -> Size {
  :one_of(choices) = context else return 0
  Set.of(choices).size
}

// A plain setting has at most one condition on each side, or two letters on one and none on the
// other.
pub fn is_plain(rule: Change) -> Bool {
  match (count_named(rule.left), count_named(rule.right)) {
    (0 | 1, 0 | 1) => true
    (2, _) => rule.right is :anything
    (_, 2) => rule.left is :anything
    else => false
  }
}
