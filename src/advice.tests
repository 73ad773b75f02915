import ./change { becomes, one_of, spell }
import ./fixtures { game_at, pair, street_of }
import ./village { Village }

fn review_afresh(game: Game, name: [u8]) -> Review { review(game, fresh_slate(game), name) }

test "a name that follows from a wrong theory gets the example that refutes it" {
  expect review_afresh(game_at("kika"), "cica") == :refuted(:wrong_setting, pair("kano", "kano"))
  expect review_afresh(game_at("kema"), "kima") == :refuted(:wrong_order, pair("kesu", "cisu"))
}

test "an example that another theory behind the name would explain is passed over" {
  changes = [becomes("p", "f", left: :edge), becomes("f", "v", :vowel, :vowel)]
  street = street_of(["pikab", "wafoko", "fano"], ["fabofe"])
  game = Game.new(Village.of(changes, [street]) else panic("it's fair"))
  expect review_afresh(game, "vabove") == :refuted(:wrong_setting, pair("fano", "fano"))
}

test "the sign's own spelling is recognized" {
  expect review_afresh(game_at("maki"), "maki") == :old_name
}

test "any other name is told how far it was right" {
  expect review_afresh(game_at("maki"), "masi") == :right_start(2)
  expect review_afresh(game_at("maki"), "macia") == :right_start(4)
  expect review_afresh(game_at("maki"), "m") == :right_start(1)
  expect review_afresh(game_at("maki"), "zebra") == :right_start(0)
}

test "the clues show each change that the sign needs, in order, from any street above water" {
  expect clues(game_at("tepo")) == [[pair("mela", "mila")]]
  expect clues(game_at("kema")) == [[pair("mela", "mila")], [pair("kira", "cira")]]
}

test "a change that alters several of the sign's letters has a clue for each, and for no other" {
  street = street_of(["aka", "ata", "apa"], ["apatapa"])
  made = Village.of([becomes("ptk", "bdg", :vowel, :vowel)], [street]) else panic("it's fair")
  expect clues(Game.new(made)) == [[pair("apa", "aba"), pair("ata", "ada")]]
}

test "a clue in which a change only undoes another is joined by a plain one, if there's one" {
  (other, expected) = each(("mul", "tor mul"), ("mal", "tor"), ("mur", "mur"))
  changes = [
    becomes("o", "u"),
    becomes("t", "c", right: one_of("u")),
    becomes("u", "o", right: one_of("lr")),
  ]

  made = Village.of(changes, [street_of(["tor", other], ["fur"])]) else panic("it's fair")
  expect clues(Game.new(made)).map(line => line.map(clue => spell(clue.word)).join(" "))
    == ["{expected}"]
}
