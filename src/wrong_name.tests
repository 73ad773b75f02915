import ./app { fresh_slate }
import ./change { becomes }
import ./fixtures { game_at, pair, street_of }
import ./village { Village }

fn review_afresh(game: Game, name: [u8]) -> Review { review(game, fresh_slate(game), name) }

test "a name that follows from a wrong theory gets the example that refutes it" {
  expect review_afresh(game_at("kika"), "cica") == :refuted(:wrong_setting, pair("kano", "kano"))
  expect review_afresh(game_at("kema"), "kima") == :refuted(:wrong_order, pair("kesu", "cisu"))
}

test "an example that another theory behind the name would explain is passed over" {
  changes = [becomes("p", "f", left: :edge), becomes("f", "v", :vowel, :vowel)]
  street = street_of(["pikab", "wafoko", "fano"], ["fabofe"])
  game = Game.new(Village.of(changes, [street]) else panic("it's fair"))
  expect review_afresh(game, "vabove") == :refuted(:wrong_setting, pair("fano", "fano"))
}

test "the sign's own spelling is recognized" {
  expect review_afresh(game_at("maki"), "maki") == :old_name
}

test "any other name is told how far it was right" {
  expect review_afresh(game_at("maki"), "masi") == :right_start(2)
  expect review_afresh(game_at("maki"), "macia") == :right_start(4)
  expect review_afresh(game_at("maki"), "m") == :right_start(1)
  expect review_afresh(game_at("maki"), "zebra") == :right_start(0)
}
