// Plays in hard mode, and compares its screens with those of the usual game.
import ./app { App }
import ./change { letters, spell }
import ./excavate { excavate }
import ./keyboard { down, right, up }
import ./model
import ./player {
  Player, at_first_house, examples_above_water, in_village, pairs_in, panel_lines, read_message,
  read_pairs, top_row,
}
import ./story
import ./village { Street, Village }

test "village 6's first street has four examples in hard mode" {
  var player = at_first_house(in_village(6, 1, is_hard: true))
  expect top_row(player.look("")).ends_with(" Village 6 · street 1 of 6 · hard")
  expect player.word_list() == [
    "Ridge Road",
    "wanen → wanen hill yaihet → yaihat wind",
    "teleti → teleti sheep pakehe → pakeha stone",
  ]

  expect player.slate_after("").contains(" 2 of 4 examples fit")
  expect player.slate_after("ae becomes a after h\r").contains(" 4 of 4 examples fit")
  expect player.look("nehas\r").contains("║  nehes  ║  →  nehas ✓")
}

test "without hard mode, it has five" {
  var player = at_first_house(in_village(6, 1))
  expect top_row(player.look("")).ends_with(" Village 6 · street 1 of 6")
  expect read_pairs(player.look(""))[4] == (letters("bihel"), letters("bihal"))
  expect player.slate_after("").contains(" 2 of 5 examples fit")
}

test "village 6's third street lacks satal, hutebi and bihel, and its fourth has satal back" {
  var third = at_first_house(in_village(6, 3, is_hard: true))
  var fourth = at_first_house(in_village(6, 4, is_hard: true))
  expect pairs_in(third.word_list().join(" ")).map(pair => spell(pair.0)).join(" ")
    == "sewesi sirawi yausai gesnir hiyupa buhahi hubat uraud dehul uraug wanen yaihet teleti pakehe"
  expect third.slate_after("").contains(" 12 of 14 examples fit")
  expect panel_lines(third.look("\t")).filter(row => row.get(1) == '.')
    == ["1. h is lost at the start", "2. u becomes o before l or r", "3. e becomes a after h"]
  expect fourth.word_list().has("satal → hatal scale")
}

test "a wrong name isn't answered with an example that's left out" {
  (number, street, sign, name, gone) =
    each((90, 3, "gigago", "gigag", "asaudo → asaut"), (101, 2, "wasagi", "waraji", "wata → "))
  is_hard = each(false, true)
  var player = at_first_house(in_village(number, street, is_hard))
  player.walk_to(sign)

  message = read_message(player.look("{name}\r"))
  [example] = pairs_in(message) else panic("it said {message}")
  expect player.scroll(down).has(example)
  expect message.contains("Look again at {gone}") == not is_hard
  expect player.word_list().any(row => row.contains(gone)) == not is_hard
}

// Names every house of the street at the first call, and returns the notebook that's then in view.
fn Player.claim_street(edit self) -> List<Text> {
  game = @state.game
  signs = game.village.streets[game.depth].signs
  names = signs.map(sign => spell(model.evolve(game.village.history, sign)))
  screen = @look(names.join("\r\r") + "\r")
  panel_lines(screen.cut_text("Notebook").1 else panic("there's no notebook"))
}

test "village 50 is played to its end in hard mode, and village 51 is hard too" {
  var hard = at_first_house(in_village(50, 1, is_hard: true))
  var usual = at_first_house(in_village(50, 1))
  for depth, count in ["1 of 4", "4 of 10", "10 of 14", "14 of 19", "20 of 23", "24 of 28"] {
    if depth > 0 { _ = (hard.look("\r\r"), usual.look("\r\r")) }
    expect hard.slate_after("").contains(" {count} examples fit")
    expect hard.claim_street() == usual.claim_street()
  }

  expect hard.look("\r").contains("You had 21 of 21 names")
  expect top_row(hard.look("\r")).ends_with(" Village 51 · street 1 of 6 · hard")
  expect hard.state.game == at_first_house(in_village(51, 1, is_hard: true)).state.game
}

test "playing down to a street gives the same examples as starting there, with their meanings" {
  set_time_limit(120s)
  number = each(1, 6, 8)
  var walker = at_first_house(in_village(number, 1, is_hard: true))
  for street in 1..=6 {
    if street > 1 { _ = walker.look("\r\r") }
    var starter = at_first_house(in_village(number, street, is_hard: true))
    var usual = at_first_house(in_village(number, street))
    (rows, usual_rows) = (walker.word_list(), usual.word_list())
    expect rows == starter.word_list() and walker.slate_after("") == starter.slate_after("")
    expect rows.all(row => usual_rows.any(whole => whole.starts_with(row)))

    listed = pairs_in(rows.join(" "))
    expect Set.of(listed) == examples_above_water(walker.state.game)
    expect walker.state.slate.examples.map(pair => (pair.word, pair.modern)) == listed
    _ = walker.claim_street()
  }
}

// Villages 5 and 8 have a sign whose change shows only in a street's last example.
test "the first hint has only examples from the word list, and the other hints are as usual" {
  set_time_limit(120s)
  (number, street) = (each(101, 5, 6, 8), each(1..=6))
  var hard = at_first_house(in_village(number, street, is_hard: true))
  var usual = at_first_house(in_village(number, street))
  listed = hard.scroll(down)
  for _ in story.places[street - 1].homes {
    clues = pairs_in(read_message(hard.look("?")))
    expect not clues.is_empty() and clues.all(clue => listed.has(clue))
    expect read_message(hard.look("?")) == read_message(usual.look("??"))
    expect read_message(hard.look("?")) == read_message(usual.look("?"))
    _ = (hard.look(right), usual.look(right))
  }
}

fn announcements(screen: Str) -> List<Text> {
  panel_lines(screen).filter(line => line.contains("Also found"))
}

test "village 74's fifth street says that pilfab has come back, in hard mode alone" {
  is_hard = each(false, true)
  var player = Player(in_village(74, 5, is_hard))
  expect announcements(player.look("")).join("; ")
    == if is_hard { "Also found on Ridge Road: pilfab → pilfap" } else { "" }
}

test "played from the top, village 6 announces satal on its fourth street, and nothing else" {
  is_hard = each(false, true)
  var player = Player(in_village(6, 1, is_hard))
  for street in 1..=6 {
    expect announcements(player.look("\r")).join("; ")
      == if is_hard and street == 4 { "Also found on Market Street: satal → hatal" } else { "" }
    expect announcements(player.look("\r")).is_empty()
    _ = player.claim_street()
  }
}

// The street's whole story is in view, and under it is each example that a higher street has
// gained.
fn expect_gains_announced(made: Village, depth: Size, is_hard: Bool, size: (Int, Int)) {
  var player = Player(App.new(1, made, depth, is_hard), size)
  before = examples_above_water(App.new(1, made, depth - 1, is_hard).game)
  var expected: List<Text> = [story.places[depth].arrival]
  for (word, modern) in examples_above_water(player.state.game).difference(before) {
    higher = made.streets[..depth].find_where(street => street.examples.has(word)) else continue
    expected.push("Also found on {story.places[higher].name}: {spell(word)} → {spell(modern)}")
  }

  rows = panel_lines(player.look("").cut_text("Words, old → modern").0)
  expect rows.filter(row => not row.is_empty()).join(" ") == expected.join(" ")
}

// Villages 1087 and 4102 get two examples back at once.
test "each example that hard mode brings back is announced on that street" {
  set_time_limit(120s)
  made = excavate(each(1, 11, 32, 35, 39, 1087, 4102))
  for depth in 1..6 { expect_gains_announced(made, depth, is_hard: true, (80, 24)) }
}

test "there's room to announce an example from every higher street, or from just some" {
  set_time_limit(120s)
  full = excavate(1)
  for depth in 1..6 {
    for count in 0..=depth {
      var streets = copy full.streets
      for at, word in ["mamama", "nanana", "lalala", "rarara", "sasasa"][..count] {
        examples = streets[at].examples + [letters(word)]
        streets[at] = Street { ..streets[at], examples, last_shown_from: depth }
      }

      made = Village.of(full.history, streets) else panic("more examples leave it fair")
      for size in [(80, 24), (68, 23), (80, 32)] {
        expect_gains_announced(made, depth, is_hard: false, size)
      }
    }
  }
}

test "yarod stays, as the one example against a theory that takes k to g by way of y" {
  // It's played as number 1, since its own number cuts the title short, and `look` refuses that.
  var player = at_first_house(App.new(1, excavate(2446038264172642653), 1, is_hard: true))
  _ = player.write_line(1, "p, t, k become b, d, y between vowels")
  slate = player.write_line(2, "y becomes g before e or i")
  expect slate.contains("10 of 11 examples fit") and slate.contains("✗ yarod  → jarod")
  expect slate.contains("Each example goes through")
  expect player.word_list().any(row => row.contains("yarod → jarod"))
  player.walk_to("kegikom")
  expect player.look("kejigom\r").contains("kejigom ✓")
}
