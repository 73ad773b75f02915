import ./excavate { excavate, max_examples }

test "there's a place for each street, a home for each sign and a meaning for each example" {
  expect places.map(place => place.homes.size)
    == excavate(1).streets.map(street => street.signs.size)
  expect places.all(place => place.meanings.size == max_examples)
}
