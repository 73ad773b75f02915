import ./change { Change, Word }
import ./excavate { excavate, max_examples }
import ./model

test "there's a place for each street, a home for each sign and a meaning for each example" {
  expect places.map(place => place.homes.size)
    == excavate(1).streets.map(street => street.signs.size)
  expect places.all(place => place.meanings.size == max_examples)
}

// Whether the change at `second` alters the word, and wouldn't without the one at `first`.
fn opens_the_way(rules: [Change], word: [u8], first: Size, second: Size) -> Bool {
  deprived = model.evolve_skipping(rules[..second], first, word)
  model.used(rules, word).has(second) and model.evolve([rules[second]], deprived) == deprived
}

test "what each street's arrival says about the language is true" {
  set_time_limit(120s)
  made = excavate(each(1..=32))
  rules = made.history
  var known = List<Size>(), arrivals = List<List<Size>>()
  for street in made.streets {
    new_turns = model.turns_used(rules, street.examples).filter(turn => not known.has(turn))
    known.extend(new_turns)
    arrivals.push(new_turns)
  }

  expect arrivals.map(turns => turns.size) == [1, 2, 1, 2, 1, 1]
  signs = made.streets.map(street => street.signs)

  // The market's change is older than a known one, which may change what it makes.
  expect arrivals[2][0] < arrivals[0][0]
  expect signs[2].any(sign => opens_the_way(rules, sign, arrivals[2][0], arrivals[0][0]))

  // In the square, one new change clears the way for the other.
  expect signs[3].any(sign => opens_the_way(rules, sign, arrivals[3][0], arrivals[3][1]))

  // At the mill, a word seems to have escaped a known change, which was over before the new one.
  late = arrivals[4][0]
  expect arrivals[1].any(
    early => early < late and signs[4].any(sign => {
      made_late = model.evolve(rules[..late + 1], sign)
      model.used(rules, sign).has(late) and model.evolve([rules[early]], made_late) != made_late
    })
  )

  // The ford's change sets off a chain.
  expect signs[5].any(sign => {
    opens_the_way(rules, sign, arrivals[5][0], arrivals[2][0])
      and opens_the_way(rules, sign, arrivals[2][0], arrivals[0][0])
  })
}
