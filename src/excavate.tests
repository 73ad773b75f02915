import ./change { becomes, one_of, spell }
import ./fairness { examples_of, is_solvable }
import ./model

// Each chain in the catalogue opens four of these.
const sample_size = 32

fn expect_good_puzzle(made: Village) {
  rules = made.history
  var seen = Set<Size>(), moderns = Set<Word>()
  for street in made.streets {
    expect min_examples <= street.examples.size <= max_examples
    expect street.examples_at(0) == street.examples
    known_before = seen.size
    for example in street.examples {
      for turn in model.used(rules, example) {
        if model.shows(rules, example, turn) { seen.add(turn) }
      }
    }

    // Each street brings a new change, and its signs use only those that have been seen.
    expect seen.size > known_before
    for sign in street.signs {
      expect model.used(rules, sign).all(turn => seen.has(turn))
      expect model.evolve(rules, sign) != sign
    }

    // No word is an exception, and no answer can be copied from another word.
    for word in street.examples + street.signs {
      expect made.modern(word) == model.evolve(rules, word)
      expect not moderns.has(made.modern(word))
      moderns.add(made.modern(word))
    }
  }

  expect seen.size == rules.size
  expect made.streets[0].signs.all(sign => model.used(rules, sign).size == 1)
  expect made.streets[2].signs.any(sign => model.longest_chain(rules, sign) >= 2)
  expect made.streets[5].signs.any(sign => model.longest_chain(rules, sign) >= 3)
}

// A player whose theory is off in one way, and fits every example so far, still names every sign.
fn expect_deducible(made: Village) {
  var examples = List<Word>()
  for street in made.streets {
    examples.extend(street.examples)
    answers = Map.of(examples + street.signs, word => (word, model.evolve(made.history, word)))
    signs = street.signs.map(word => Pair { word, modern: answers[word] })
    for rival in rivals.of(model.changes_used(made.history, examples)) {
      if signs.all(sign => sign.fits(rival.changes)) { continue }
      expect examples.any(word => model.evolve(rival.changes, word) != answers[word])
    }
  }
}

// In villages 21, 95 and 111, a theory with a wrong setting and a wrong order once fitted every
// example, and misnamed fabofe, fotafu and pobipeg. In 228 and 1087, one change hid another's work.
test "a solver that's given only the screen finds one name for each sign" {
  set_time_limit(300s)
  made = excavate(each(List.filled_by(sample_size, i => i + 1) + [95, 111, 228, 1087]))
  for depth in 0..made.streets.size {
    expect is_solvable(made, depth, examples_of(made.streets[..depth + 1]))
  }
}

test "villages are regular, fair and deducible, and get deeper" {
  set_time_limit(120s)
  made = excavate(each(1..=sample_size))
  expect_good_puzzle(made)
  expect_deducible(made)
}

// Every modern form that the word could have, if the rules' order were unknown.
fn forms_in_any_order(rules: [Change], word: [u8]) -> Set<Word> {
  if rules.is_empty() { return Set.of([copy word]) }
  var forms = Set<Word>()
  for first, rule in rules {
    forms.add_all(
      forms_in_any_order(rules[..first] + rules[first + 1..], model.evolve([rule], word))
    )
  }

  forms
}

// Village 1 once had biki → bike here, where i became e before it could soften the k. Village 71
// had such a word among its first street's examples, and 1805 had gigaki, which is the same forward
// and backward.
test "the order of the changes doesn't matter on the second street" {
  made = excavate(each(1, 2, 3, 4, 5, 6, 7, 8, 71, 1805))
  street = made.streets[1]
  words = street.signs + street.examples + made.streets[0].examples
  rules = model.changes_used(made.history, words)
  for word in words {
    expect forms_in_any_order(rules, word).keys() == [model.evolve(made.history, word)]
  }
}

test "no word that the first two streets may use depends on the order of their changes" {
  set_time_limit(120s)
  var tried = Set<List<Change>>()
  for number in 1..=5000 {
    var rng = random.new(number)
    drawn = lineage.draw(number, edit rng) else continue
    dig = Dig { drawn, changes: drawn.history(), unused: [] }
    rules = dig.revealed(1)
    if not tried.add(copy rules) { continue }

    for entry in lexicon.coin(dig.changes, 300, edit rng) {
      if dig.is_ready(entry, 1) {
        expect forms_in_any_order(rules, entry.word).keys() == [entry.modern]
      }
    }
  }

  expect tried.size > 500
}

test "village 261, where one change can undo another, is a good puzzle" {
  expect_good_puzzle(excavate(261))
}

test "the largest number makes a village too" { expect_good_puzzle(excavate(Int.max_value())) }

test "the first village opens with k softening before i" {
  made = excavate(1)
  turns = model.used(made.history, made.streets[0].signs[0])
  expect made.history[turns[0]] == becomes("k", "c", right: one_of("i"))
}

test "a number always gives the same village, and another number another" {
  expect excavate(7).streets == excavate(7).streets and excavate(7).history == excavate(7).history
  expect excavate(7).streets != excavate(15).streets
}

// A player comes back by a village's number, so a change that fails this moves them to new houses.
test "villages 1 and 7 keep their signs" {
  expect excavate(1).streets[0].signs.map(sign => spell(sign)) == ["kiska", "kukisa", "kikaskib"]
  expect excavate(7).streets[5].signs.map(sign => spell(sign)) == ["awehaus", "pawuda", "pawunde"]
}
