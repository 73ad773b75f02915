// Puts a sound change into English.
import ./change { Change, Context, Word, spell }

// For example, "k becomes c before i".
pub fn describe(rule: Change) -> Text {
  results = rule.shifts.filter_map(shift => shift.to)
  is_single = rule.shifts.size == 1
  effect = if results.is_empty() {
    if is_single { "is lost" } else { "are lost" }
  } else {
    "{if is_single { "becomes" } else { "become" }} {listed(results, ", ")}"
  }

  "{listed(rule.sources(), ", ")} {effect} {setting(rule.left, rule.right)}"
}

fn setting(left: Context, right: Context) -> Text {
  if left is :vowel and right is :vowel { return "between vowels" }
  sides = [side(left, "after", "at the start"), side(right, "before", "at the end")]
  limits = sides.filter_map(each => each)
  if limits.is_empty() { "everywhere" } else { limits.join(" and ") }
}

fn side(context: Context, preposition: Str, at_edge: Str) -> Text? {
  match context {
    :anything => none
    :edge => "{at_edge}"
    :vowel => "{preposition} a vowel"
    :consonant => "{preposition} a consonant"
    :one_of(choices) => "{preposition} {listed(choices, " or ")}"
  }
}

fn listed(letters: Word, separator: Str) -> Text {
  letters.map(letter => spell([letter])).join(separator)
}
