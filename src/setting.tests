import ./change { letters, lost, one_of }

test "the search is given a setting exactly when the slate wouldn't remark on it" {
  searched = each_plain(lost("k"), ["aka", "iki", "tkt"].map(word => letters(word)))
  named = ["a", "i", "t", "ai", "at", "it", "ait"].map(choices => one_of(choices))
  sides: List<Context> = [:anything, :edge, :vowel, :consonant]
  rule = lost("k", each(sides + named), each(sides + named))
  expect searched.has(rule) == not is_involved(rule)
}
