import ./change { becomes, lost }

test "words that are short, hard to say or rude aren't used" {
  expect is_usable("kelta") and is_usable("maus")
  expect not is_usable(each("ji", "kanna", "miila", "kalsta", "maiun", "fagolu"))
  expect not is_usable(each("nauh", "sely", "kaln", "lanrir", "masha"))
}

test "each entry has its own modern form, which the history gives it" (seed: u16) {
  changes: List<Change> = [becomes("e", "i"), lost("h")]
  var rng = random.new(seed)
  entries = coin(changes, 100, edit rng)
  expect entries.size > 30
  expect Set.of(entries.map(entry => entry.modern)).size == entries.size
  for entry in entries {
    expect entry.modern == history.modern(changes, entry.word) and is_usable(entry.modern)
    expect entry.turns.has(0) == entry.word.has('e') and entry.turns.has(1) == entry.word.has('h')
    expect entry.word.size <= max_word_size
  }
}

test "a word that changes and then changes back isn't used" {
  var rng = random.new(1)
  entries = coin([becomes("o", "u"), becomes("u", "o")], 200, edit rng)
  expect entries.all(entry => entry.turns.is_empty() == (entry.modern == entry.word))
}
