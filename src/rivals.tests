import ./change { becomes, lost, one_of }
import ./fixtures { pair }

const truth: List<Change> = [
  becomes("e", "i"),
  becomes("kg", "cj", right: one_of("i")),
  lost("o", right: :edge),
]

fn mistake_behind(word: Str, guess: Str) -> Mistake? {
  of(truth).first_where(rival => pair(word, guess).fits(rival.changes))?.mistake
}

test "the likely wrong readings each have a rival" {
  expect mistake_behind("kema", "kima") == :wrong_order
  expect mistake_behind("kimo", "cimo") == :missed_change
  expect mistake_behind("kigi", "cigi") == :missed_change
  expect mistake_behind("kika", "cica") == :wrong_setting
  expect mistake_behind("kiki", "ciki") == :wrong_setting
  expect mistake_behind("kikaku", "cicaku") == :wrong_setting
  expect mistake_behind("kima", "cim") == :lost_too_much
  expect mistake_behind("tele", "tile") == :missed_change
}

test "a wild guess has none" { expect mistake_behind("kema", "zebra") is none }
