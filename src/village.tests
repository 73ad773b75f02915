import ./change { becomes, lost, one_of, spell }
import ./fixtures { street_of }

const two_changes: List<Change> = [becomes("e", "i"), becomes("k", "c", right: one_of("i"))]

test "a sign may rely on the examples of its own street and of higher ones" {
  streets: List<Street> = [street_of(["kira"], ["maki"]), street_of(["mela"], ["kema"])]
  made = Village.of(two_changes, streets) else panic("it's fair")
  expect spell(made.modern("kema")) == "cima"
}

test "an example on a deeper street comes too late" {
  streets: List<Street> = [street_of(["kira"], ["kema"]), street_of(["mela"], ["maki"])]
  expect Village.of(two_changes, streets) is none
}

test "an example that's left out counts only from the street where it's back" {
  (last_shown_from, is_in_time) = each((0, true), (1, true), (2, false))
  top = Street { ..street_of(["kira", "mela"], ["maki"]), last_shown_from }
  made = Village.of(two_changes, [top, street_of(["kano"], ["kema"])])
  expect (made is not none) == is_in_time
}

test "a change that another one sets off has to be shown too" {
  expect Village.of(two_changes, [street_of(["mela", "kano"], ["kema"])]) is none
}

test "an example doesn't count if a later change hides what happened to it" {
  hiding: List<Change> = [becomes("e", "i"), lost("ei", right: :edge)]
  expect Village.of(hiding, [street_of(["male"], ["mela"])]) is none
}

test "an example of one of a change's letters doesn't count for another" {
  hardening: List<Change> = [becomes("bdg", "ptk", right: :edge)]
  expect Village.of(hardening, [street_of(["mapab", "lowud"], ["bohug"])]) is none
  expect Village.of(hardening, [street_of(["tilig"], ["bohug"])]) is not none
}

test "an example of one neighbor that a change names doesn't count for another" {
  raising: List<Change> = [becomes("e", "i", right: one_of("mn"))]
  expect Village.of(raising, [street_of(["senair"], ["yeyema"])]) is none
  expect Village.of(raising, [street_of(["raukem"], ["yeyema"])]) is not none
}

test "a village has streets, and a street has signs" {
  expect Village.of(two_changes, []) is none
  expect Village.of(two_changes, [street_of(["kira"], [])]) is none
}

test "a sign's modern name has to be one to nine small letters" {
  silent: List<Change> = [lost("h")]
  expect Village.of(silent, [street_of(["aha"], [each("ha", "abcdefghij")])]) is not none
  expect Village.of(silent, [street_of(["aha"], [each("h", "abcdefgijk", "Ma", "m-a")])]) is none
}
