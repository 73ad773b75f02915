import ./change { becomes, one_of, spell }
import ./fixtures { game_at, pair, street_of }
import ./village { Village }

test "the clues show each change that the sign needs, in order, from any street above water" {
  expect clues(game_at("tepo")) == [[pair("mela", "mila")]]
  expect clues(game_at("kema")) == [[pair("mela", "mila")], [pair("kira", "cira")]]
}

test "a change that alters several of the sign's letters has a clue for each, and for no other" {
  street = street_of(["aka", "ata", "apa"], ["apatapa"])
  made = Village.of([becomes("ptk", "bdg", :vowel, :vowel)], [street]) else panic("it's fair")
  expect clues(Game.new(made)) == [[pair("apa", "aba"), pair("ata", "ada")]]
}

test "a clue in which a change only undoes another is joined by a plain one, if there's one" {
  (other, expected) = each(("mul", "tor mul"), ("mal", "tor"), ("mur", "mur"))
  changes = [
    becomes("o", "u"),
    becomes("t", "c", right: one_of("u")),
    becomes("u", "o", right: one_of("lr")),
  ]

  made = Village.of(changes, [street_of(["tor", other], ["fur"])]) else panic("it's fair")
  expect clues(Game.new(made)).map(line => line.map(clue => spell(clue.word)).join(" "))
    == ["{expected}"]
}
