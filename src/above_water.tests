import ./change { letters }
import ./fixtures { hamlet, pair, street_of }
import ./village { Street }

test "a street lacks an example for as long as it's left out" {
  top = street_of(["kira", "soki"], ["maki"])
  bottom = street_of(["mela", "kesu"], ["kema"])
  made = Village.of(hamlet().history, [
    Street { ..top, last_shown_from: 1 },
    Street { ..bottom, last_shown_from: 2 },
  ]) else panic("it's fair")

  expect words_by_street(made, 0) == [[letters("kira")]]
  expect words_by_street(made, 1) == [top.examples, [letters("mela")]]
  expect examples(made, 1) == [pair("mela", "mila"), pair("kira", "cira"), pair("soki", "soci")]
}

test "a change that's still under water plays no part" {
  expect changes(hamlet(), 0) == hamlet().history[1..]
}

test "a street's own change is shown, but isn't noted yet" {
  expect changes(hamlet(), 1) == hamlet().history
  expect noted_changes(hamlet(), 1) == hamlet().history[1..]
  expect noted_changes(hamlet(), 0).is_empty()
}
