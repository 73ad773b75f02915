import ./model

fn after(change: Change, word: Str) -> Text { spell(change.apply(word)) }

test "k softens before i, wherever that is in the word, and nowhere else" {
  softening = becomes("k", "c", right: one_of("i"))
  expect after(softening, "kiraki") == "ciraci"
  expect after(softening, "kaik") == "kaik"
  expect after(softening, "") == ""
}

test "each letter of a group has its own result" {
  voicing = becomes("ptk", "bdg", left: :vowel, right: :vowel)
  expect after(voicing, "papatakat") == "pabadagat"
  expect after(voicing, "anta") == "anta"
}

test "the edge of a word is neither a vowel nor a consonant" {
  expect after(lost("n", right: :consonant), "nantan") == "natan"
  expect after(lost("n", right: :vowel), "nantan") == "antan"
  expect after(lost("h", left: :edge), "haha") == "aha"
}

test "a change doesn't act on its own result" {
  expect after(lost("o", right: :edge), "taboo") == "tabo"
  expect after(becomes("a", "i", left: one_of("i")), "iaa") == "iia"
}

test "a case is an altered letter, with a neighbor only if the change names it" {
  voicing = becomes("ptk", "bdg", :vowel, :vowel)
  expect voicing.cases("kapatak").map(case => case.letter) == "pt".bytes
  expect voicing.cases("apa") == voicing.cases("upi")

  raising = becomes("e", "i", right: one_of("mn"))
  expect raising.cases("kemel") == [Case { letter: 'e', previous: none, next: 'm' }]
  expect lost("e", one_of("hk")).cases("keh") == [Case { letter: 'e', previous: 'k', next: none }]
}

test "a word without the letter is left alone" (word: List<u8>) {
  others = word.filter(letter => letter != 'k')
  expect becomes("k", "c").apply(others) == others
}

test "each kind of setting, on either side, treats every short word as the plain model does" {
  sides: List<Context> = [:anything, :edge, :vowel, :consonant, one_of("ki")]
  (left, right) = (each(sides), each(sides))
  var words: List<Word> = [[]]
  for _ in 0..4 {
    words = words.flat_map(word => "aiky".bytes.map(letter => word + [letter]))
    for rule in [becomes("ka", "ci", left, right), lost("ka", left, right)] {
      expect words.all(word => rule.apply(word) == model.evolve([rule], word))
    }
  }
}
