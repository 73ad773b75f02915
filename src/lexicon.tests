import ./change { becomes, lost, spell }
import ./excavate { excavate }
import ./model

test "words that are short, hard to say or rude aren't used" {
  expect is_usable("kelta") and is_usable("maus")
  expect not is_usable(each("ji", "kanna", "miila", "kalsta", "maiun", "fagolu"))
  expect not is_usable(each("nauh", "sely", "kaln", "lanrir", "masha"))
}

test "only s can come before another consonant at the start of a word" {
  expect is_usable(each("skot", "smela", "armes"))
  expect not is_usable(each("rmes", "hkot", "rkoko", "lpibip", "ntali"))
}

test "a rude piece is found anywhere in a word" {
  expect is_rude("{each("", "ka")}{each(rude_pieces)}{each("", "lo")}")
}

// These come from searching the words of villages, and not from the game's list.
const offensive_words = """
  asol boner bugar buger darki dic dong foker gipo gonad hentai hoes hoker honki hore horni jizom
  kafer kafir mofo mongo moron negar neger orgi pubes pusi sodom spic spik testis toser vagina
  vajina
  """

test "no offensive word is used, alone or inside a longer one" {
  word = each(offensive_words.words().list())
  expect not is_usable(word) and is_rude("ta{word}li")
}

test "each entry has its own modern form, which the history gives it" (seed: u16) {
  changes: List<Change> = [becomes("e", "i"), lost("h")]
  var rng = random.new(seed)
  entries = coin(changes, 100, edit rng)
  expect entries.size > 30
  expect Set.of(entries.map(entry => entry.modern)).size == entries.size
  for entry in entries {
    expect entry.modern == history.modern(changes, entry.word) and is_usable(entry.modern)
    expect entry.turns.has(0) == entry.word.has('e') and entry.turns.has(1) == entry.word.has('h')
    expect entry.word.size <= max_word_size
  }
}

test "a word that changes and then changes back isn't used" {
  var rng = random.new(1)
  entries = coin([becomes("o", "u"), becomes("u", "o")], 200, edit rng)
  expect entries.all(entry => entry.turns.is_empty() == (entry.modern == entry.word))
}

// This goes by whole runs of consonants and of vowels, and shares nothing with `is_usable`.
fn is_easy_to_say(word: [u8]) -> Bool {
  runs = word.split_where(letter => "aeiou".has(letter)).list()
  (opening, closing) = (spell(runs[0]), spell(runs[runs.size - 1]))
  can_open = opening.size <= 1 or "sc sk sm sn sp st".words().has(opening)
  can_close = closing.size <= 1 or "ld lk lt nd nk nt rd rk rt sd sk st".words().has(closing)
  can_open
    and can_close
    and not "h w y".words().has(closing)
    and runs.all(run => run.size <= 2)
    and word.split_where(letter => not "aeiou".has(letter)).all(run => run.size <= 2)
    and every at in 1..word.size { word[at - 1] != word[at] }
}

// Villages 10, 14, 28 and 66 once had rmes, hkot, rkoko and lpibip, which had lost a first vowel.
test "a village's words are easy to say, old and modern, and are rude at no stage" {
  set_time_limit(120s)
  made = excavate(each(List.filled_by(32, i => i + 1) + [66]))
  for word in made.streets.flat_map(street => street.examples + street.signs) {
    expect is_easy_to_say(word) and is_easy_to_say(model.evolve(made.history, word))
    for turn in 0..=made.history.size {
      expect not is_rude(model.evolve(made.history[..turn], word))
    }
  }
}

test "villages that once had a slur or an insult as a word have it no more" {
  (number, insult) = each((235, "neger"), (238, "kafir"), (1600, "darki"), (3343, "moron"))
  made = excavate(number)
  words = made.streets.flat_map(street => street.examples + street.signs)
  expect not words.any(word => spell(word) == insult or spell(made.modern(word)) == insult)
}

test "no word is coined that a lost letter or a new one makes hard to say or rude" {
  changes: List<Change> = [
    lost("ai", left: :edge),
    lost("e", right: :edge),
    becomes("o", "u"),
    becomes("s", "h"),
  ]

  var rng = random.new(1)
  entries = coin(changes[..each(2, 4)], 20_000, edit rng)
  expect entries.size > 5000
  for entry in entries {
    expect is_easy_to_say(entry.word) and is_easy_to_say(entry.modern)
    expect not is_rude(entry.word) and not is_rude(entry.modern)
  }
}
