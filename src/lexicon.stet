// Coins words of the old language, from which a village's examples and signs are picked.
import random { Rng }
import ./change { Change, Word, is_vowel, max_word_size }
import ./history

// A sound that's listed twice is twice as common.
const onsets: List<Text> = [
  "p", "t", "t", "k", "k", "b", "d", "g", "f", "s", "s", "h", "m", "n", "l", "r", "w", "y",
]

const nuclei: List<Text> = ["a", "a", "a", "e", "e", "i", "i", "o", "o", "u", "u", "ai", "au"]
const inner_codas: List<Text> = ["n", "l", "r", "s"]
const final_codas: List<Text> = ["n", "n", "m", "s", "l", "r", "t", "d", "b", "g"]

// Random syllables spell these now and then, and no family should be called by one.
const rude_pieces: List<Text> = [
  "anal", "anus", "arse", "asol", "boner", "bugar", "buger", "cum", "cun", "dago", "darki", "dic",
  "dik", "dild", "dong", "fag", "fart", "foker", "fuc", "fuk", "gipo", "gonad", "hentai", "hoes",
  "hoker", "homo", "honki", "hore", "horni", "jap", "jiz", "kafer", "kafir", "kike", "kum", "kunt",
  "mofo", "mongo", "moron", "nazi", "negar", "neger", "negr", "nig", "orgi", "paki", "pedo", "peni",
  "pis", "porn", "pube", "pusi", "puta", "rape", "semen", "sodom", "spic", "spik", "tard", "testi",
  "tit", "toser", "turd", "vagi", "vaji", "wank", "wog", "wop",
]

// An old word, its modern form, and the turns of the changes that it needs.
pub data Entry { word: Word, modern: Word, turns: List<Size> }

// Returns the usable words among so many tries. No two have the same modern form.
pub fn coin(changes: [Change], tries: Size, edit rng: Rng) -> List<Entry> {
  var entries = List<Entry>(), moderns = Set<Word>()
  for _ in 0..tries {
    word = random_word(edit rng)
    if word.size > max_word_size or not is_usable(word) { continue }

    steps = history.steps(changes, word)
    modern = steps.last()?.form else word
    if moderns.has(modern) or not is_usable(modern) { continue }

    // One change can undo another, and a sign that ends as it began would be no puzzle.
    if modern == word and not steps.is_empty() { continue }
    if steps.any(step => is_rude(step.form)) { continue }

    moderns.add(modern)
    entries.push(Entry { word, modern, turns: steps.map(step => step.turn) })
  }

  entries
}

fn random_word(edit rng: Rng) -> Word {
  syllables = rng.between(2, 3)
  var word = Word()
  for syllable in 1..=syllables {
    if syllable > 1 or rng.chance(0.85) { word.extend(one_from(onsets, edit rng)) }
    word.extend(one_from(nuclei, edit rng))
    if syllable < syllables and rng.chance(0.25) { word.extend(one_from(inner_codas, edit rng)) }
  }

  if rng.chance(0.4) { word.extend(one_from(final_codas, edit rng)) }
  word
}

fn one_from(sounds: [Text], edit rng: Rng) -> Text { sounds[rng.below(sounds.size)] }

// Whether a word is long enough to compare, easy to say and fit to show.
fn is_usable(word: [u8]) -> Bool {
  if word.size < 4 or is_rude(word) or word.last() is some('h' | 'w' | 'y') { return false }

  // Two consonants that are easy after a vowel, as in armes, are hard once that vowel is lost.
  if not is_vowel(word[0]) and not is_vowel(word[1]) and word[0] != 's' { return false }
  for at in 1..word.size {
    if not can_follow(word[at - 1], word[at], is_last: at == word.size - 1) { return false }
    if at >= 2 and word[at - 2..at + 1].count(is_vowel) is 0 | 3 { return false }
  }

  true
}

fn can_follow(first: u8, second: u8, is_last: Bool) -> Bool {
  if first == second { return false }
  if is_vowel(first) or is_vowel(second) { return true }
  if is_last {
    return first is 'l' | 'n' | 'r' | 's' and second is 'd' | 'k' | 't'
  }

  if first is 's' | 'h' { return second is 'c' | 'k' | 'm' | 'n' | 'p' | 't' }
  second is not 'h' | 'l' | 'r' | 'w' | 'y'
}

// Every stage of every word comes through here, so the pieces are looked up by their first letter.
const rude_pieces_by_start: List<List<Text>> =
  List.filled_by(256, start => rude_pieces.filter(piece => piece[0] == start))

fn is_rude(word: [u8]) -> Bool {
  any at in 0..word.size {
    rude_pieces_by_start[word[at]].any(piece => word[at..].starts_with(piece))
  }
}
