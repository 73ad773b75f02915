import ./change { becomes, lost, one_of }

test "each kind of change is put into words" {
  expect describe(becomes("k", "c", right: one_of("i"))) == "k becomes c before i"
  expect describe(becomes("e", "i", right: one_of("mn"))) == "e becomes i before m or n"
  expect describe(becomes("e", "a", left: one_of("h"))) == "e becomes a after h"
  expect describe(becomes("o", "u")) == "o becomes u everywhere"
  expect describe(becomes("ptk", "bdg", :vowel, :vowel)) == "p, t, k become b, d, g between vowels"
  expect describe(lost("h", left: :edge)) == "h is lost at the start"
  expect describe(lost("mn", right: :consonant)) == "m, n are lost before a consonant"
  expect describe(lost("t", :vowel, :edge)) == "t is lost after a vowel and at the end"
}
