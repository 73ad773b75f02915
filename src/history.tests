import ./change { becomes, letters, lost, one_of, spell }

const raising = becomes("e", "i")
const softening = becomes("k", "c", right: one_of("i"))

test "a change can work only because another came first" {
  expect spell(modern([raising, softening], "kema")) == "cima"
  expect spell(modern([softening, raising], "kema")) == "kima"
  expect needs([raising, softening], "kema", 1) and not needs([softening, raising], "kema", 0)
  expect feeds([raising, softening], "kema", 0, 1) and not feeds([raising, softening], "kime", 0, 1)
  expect order_matters([raising, softening], "kema", 0, 1)
  expect not order_matters([raising, softening], "kime", 0, 1)
}

test "a word doesn't show a change whose work a later one wipes out" {
  history = [raising, lost("ei", right: :edge)]
  expect needs(history, "male", 0) and not shows(history, "male", 0)
  expect shows(history, "mela", 0) and shows(history, "male", 1)
}

test "the steps leave out the changes that pass a word by" {
  expect steps([raising, lost("h"), softening], "kema")
    == [Step { turn: 0, form: letters("kima") }, Step { turn: 2, form: letters("cima") }]
}

test "the steps are the needed changes, and end at the modern form" (
  history: List<Change>,
  word: List<u8>,
) {
  taken = steps(history, word)
  expect (taken.last()?.form else word) == modern(history, word)
  for turn in 0..history.size {
    expect taken.any(step => step.turn == turn) == needs(history, word, turn)
  }
}

test "a change only undoes another if it gives the very same letter its earlier form back" {
  there_and_back = [lost("h"), becomes("o", "u"), becomes("u", "o", right: one_of("r"))]
  expect not does_more_than_undo(there_and_back, each("tora", "hotor", "uhor", "tuna"), 2)
  expect does_more_than_undo(there_and_back, each("tura", "hour", "orur"), 2)
  expect does_more_than_undo(there_and_back, "hotor", each(0, 1))
}
