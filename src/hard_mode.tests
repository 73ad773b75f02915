import ./change { Word, becomes, one_of, spell }
import ./excavate { excavate }
import ./fairness { changes_in_first, examples_of, is_solvable }
import ./fixtures { street_of }

fn words_at(village: Village, depth: Size) -> List<Word> {
  above_water.words_by_street(village, depth).flat_map(words => words)
}

// The examples that a player lacks on each street, from the top down.
fn left_out(full: Village) -> List<Text> {
  thin = thinned(full)
  List.filled_by(full.streets.size, depth => {
    kept = words_at(thin, depth)
    gone = examples_of(full.streets[..depth + 1]).filter(word => not kept.has(word))
    gone.map(word => spell(word)).join(" ")
  })
}

test "each street's last example is gone for the whole village, where no sign needs it" {
  expect left_out(excavate(50))[5] == "bausud diwi iyofo godona lirsi aulen"
  expect left_out(excavate(90))[5] == "ewatig sufai asaudo wapur burse duken"
  expect left_out(excavate(101))[5] == "tarugi wata ibikai sutu hinpit fahumi"
}

// Without satal, "t becomes c before u or a" would fit on the fourth street, and misname tatosau.
test "village 6 does without satal until its fourth street" {
  expect left_out(excavate(6)) == [
    "bihel",
    "bihel hutebi",
    "bihel hutebi satal",
    "bihel hutebi maitus",
    "bihel hutebi maitus fauked",
    "bihel hutebi maitus fauked asauya",
  ]
}

test "the first streets of villages 1 and 8 need rakir and geda, and keep them" {
  expect left_out(excavate(each(1, 8)))[0] == ""
}

test "an example comes back if it's the only one of a letter that changes in a deeper sign" {
  (sign, expected) = each(("weg", "uwu"), ("wed", "tag uwu"))
  made = Village.of(
    [becomes("bdg", "ptk", right: :edge), becomes("w", "v")],
    [
      street_of(["bab", "dod", "obobdub", "sed", "tag"], ["mab"]),
      street_of(["wew", "swa", "owl", "uwu"], [sign]),
    ],
  ) else panic("it's fair")

  expect left_out(made) == ["tag", expected]
}

test "an example stays if it's all that stands between a wrong theory and a wrong name" {
  (sign, expected) = each(("maki", ""), ("kilu", "soki"))
  street = street_of(["kira", "kano", "soki"], [sign])
  made = Village.of([becomes("k", "c", right: one_of("i"))], [street]) else panic("it's fair")
  expect left_out(made) == [expected]
}

test "a solver can name every sign, and needs each last example on the street where it appears" {
  set_time_limit(300s)
  full = excavate(each(List.filled_by(32, i => i + 1) + [2446038264172642653, Int.max_value()]))
  thin = thinned(full)
  var earlier = List<Word>()
  for depth in 0..full.streets.size {
    examples = words_at(thin, depth)
    expect is_solvable(full, depth, examples)
    expect earlier.all(word => examples.has(word))
    for street in full.streets[..depth + 1] {
      last = street.examples[street.examples.size - 1]
      if examples.has(last) and not earlier.has(last) {
        expect not is_solvable(full, depth, examples.filter(word => word != last))
      }
    }

    earlier = examples
  }
}

test "each street still shows the same changes, so its story and its notes stay true" {
  set_time_limit(120s)
  full = excavate(each(1..=32))
  thin = thinned(full)
  for depth in 0..full.streets.size {
    expect above_water.noted_changes(thin, depth) == changes_in_first(full, depth)
    expect above_water.changes(thin, depth) == changes_in_first(full, depth + 1)
  }
}
