// Works the slate from the keyboard, and reads its screen.
import extra/term_ui { highlighted_text }
import ./app { App }
import ./change { Change, becomes, one_of, spell }
import ./fixtures { hamlet, street_of }
import ./game { Tally }
import ./keyboard { backspace, clear, down, escape, home, left, pasted, right, shift_tab, up }
import ./model
import ./player { Player, at_first_house, at_slate, in_hamlet, in_village }
import ./slate_sight { squeezed }
import ./village { Village }

// Goes through the examples to this one, and returns its steps.
fn Player.steps_of(edit self, word: Str) -> List<Text> {
  if @session.focused_name() != "examples" { _ = @press("\t") }
  var sight = @see(home)
  for _ in 0..@state.slate.examples.size {
    if sight.steps[0] == "Steps of {word}" { return sight.steps[1..] }
    sight = @see(down)
  }

  panic("{word} can't be picked")
}

fn model_steps(rules: [Change], word: [u8]) -> List<Text> {
  model.used(rules, word)
    .map(turn => "{spell(model.evolve(rules[..turn + 1], word))} by line {turn + 1}")
}

test "the slate starts with the notebook's lines, and lists the misfits first" {
  var player = at_first_house(in_hamlet(2))
  sight = player.see("=")
  expect sight.lines == ["1. k becomes c before i"] and sight.count == "3 of 5 examples fit"
  expect sight.examples == [
    "✗ mela → mila but the lines give mela",
    "✗ kesu → cisu but the lines give kesu",
    "✓ kira → cira",
    "✓ kano → kano",
    "✓ soki → soci",
  ]

  expect player.steps_of("soki") == ["soci by line 1"]
  expect player.steps_of("kesu") == ["No line alters it."]
}

test "the slate opens on a street that has an unclaimed house, and nowhere else" {
  (keys, opens) = each(
    ("", false),
    ("\r", true),
    ("\r\r", true),
    ("\r\rmaci\r", true),
    ("\r\rmaci\r\rcika\r\rcilu\r", false),
    ("\r\rmaci\r\rcika\r\rcilu\r\r", true),
    ("\r\rmaci\r\rcika\r\rcilu\r\r\rtipo\r\rcima\r\r", false),
  )

  var player = Player(App.new(1, hamlet()))
  before = player.press(keys)
  after = player.press("=")
  expect after.contains("examples fit") == opens and (opens or after == before)
  expect before.contains("= slate") == opens
}

test "each house of the first street mentions the slate" {
  var player = at_first_house(in_hamlet(1), each((80, 24), (68, 23)))
  for _ in 0..3 {
    expect player.look(right).contains("Press = to try out a theory on your slate.")
  }
}

test "Esc returns to just where the player was" {
  var player = at_first_house(in_village(1, 4))
  before = player.press(each("ab", "ab\r", "??ab", "\tab", "{right}{down}{down}{down}ab"))
  game = player.state.game
  _ = player.see("=?qb\r{right}\t{down}{backspace}=ak is lost\r")
  expect player.press(escape) == before and player.state.game == game
  expect player.press("c").contains("→  abc")
}

test "the slate is the same at any house, after any hint or miss" {
  var plain = at_first_house(in_hamlet(2)), helped = at_first_house(in_hamlet(2))
  expect helped.press("{each("???", "tepo\r", "tipo\r", "{right}cim")}=") == plain.press("=")
}

test "the slate is the same in a village with other signs, deeper streets and hidden changes" {
  other = Village.of(
    [becomes("k", "c", right: one_of("ie")), becomes("m", "w")],
    [street_of(["kira", "kano", "soki"], ["kiko"]), street_of(["mara"], ["moki"])],
  ) else panic("it's fair")

  var here = at_first_house(in_hamlet(1)), there = at_first_house(App.new(1, other))
  for keys in ["=", "a", "k becomes c before i or e\r", "am becomes w\r", "\t{down}"] {
    expect here.press(keys) == there.press(keys)
  }
}

test "every example can be picked, in the word list's order, and shows the plain model's steps" {
  var player = at_slate(each(1, 2), 6)
  village = player.state.game.village
  notebook = player.state.slate.theory()
  words = village.streets.reversed().flat_map(street => street.examples)
  misfits =
    words.filter(word => model.evolve(notebook, word) != model.evolve(village.history, word))
  var sight = player.see("\t")
  expect sight.count == "{words.size - misfits.size} of {words.size} examples fit"
  for word in misfits + words.filter(word => not misfits.has(word)) {
    pair = "{spell(word)} → {spell(model.evolve(village.history, word))}"
    outcome = spell(model.evolve(notebook, word))
    expect sight.examples.has(
      if misfits.has(word) { "✗ {pair} but the lines give {outcome}" } else { "✓ {pair}" }
    )

    expect sight.steps[0] == "Steps of {spell(word)}"
    expect sight.steps[1..].filter(step => step != "No line alters it.")
      == model_steps(notebook, word)
    sight = player.see(down)
  }
}

test "the slate hides the whole page in a large window, and warns of a small one" {
  var large = at_first_house(in_hamlet(1), each((81, 25), (101, 45), (200, 60)))
  screen = large.press("=")
  expect not screen.contains(each("Drowned", "maki", "Esc leave", "~", "Best in"))

  var small = at_first_house(in_hamlet(1), each((79, 24), (80, 23)))
  expect small.press("=").contains("Best in a window of 80 by 24")
}

test "the name's cursor doesn't show through the slate" {
  var player = at_first_house(in_hamlet(1))
  expect player.frame("ma").cursor is not none and player.frame("=").cursor is none
}

test "a line can be added, edited and deleted, and claims no house" {
  var player = at_slate(1, 1)
  empty = player.see("")
  expect empty.lines.is_empty() and empty.count == "2 of 5 examples fit"

  broad = player.see("ak becomes c\r")
  expect broad.lines == ["1.* k becomes c"] and broad.count == "3 of 5 examples fit"
  expect broad.misfits()
    == ["✗ kuyur → kuyur but the lines give cuyur", "✗ kekaim → kekaim but the lines give cecaim"]

  narrow = player.see("e before i\r")
  expect narrow.lines == ["1.* k becomes c before i"] and narrow.count == "5 of 5 examples fit"
  expect not player.press("").contains("ciska") and player.state.game.tally().claimed == 0
  expect player.see("x") == empty
  expect player.see(each("e", "x", "u", "d")).message.starts_with("There's no line yet.")
}

test "each kind of setting is tried as a real change would be" {
  (line, count, misfit) = each(
    ("k becomes c before a", "1 of 5 examples fits", "✗ kekaim → kekaim but the lines give kecaim"),
    (
      "k becomes c before a vowel",
      "3 of 5 examples fit",
      "✗ kuyur → kuyur but the lines give cuyur",
    ),
    (
      "k becomes c at the start and before i",
      "4 of 5 examples fit",
      "✗ rakir → racir but the lines give rakir",
    ),
  )

  var player = at_slate(1, 1)
  sight = player.see("a{line}\r")
  expect sight.count == count and sight.misfits().has(misfit)
}

test "a line is taken in any case and spacing, typed or pasted" {
  line = "B,D,G  becomes P,T,K at the end"
  var player = at_slate(2, 1)
  sight = player.see("A{each(line, pasted("{line}\n"))}\r")
  expect sight.lines == ["1.* B,D,G becomes P,T,K at the end"]
  expect sight.count == "5 of 5 examples fit"
}

test "a refused line stays to be corrected, and Esc abandons it" {
  (line, reason) = each(
    ("b, d become p at the end", "unequal length"),
    ("k, k become c, g", "k is changed twice"),
    ("k turns c", `not "turns c"`),
    ("k becomes c before i{" or i".repeat(10)}x", "up to 70 characters"),
  )

  var player = at_slate(1, 1)
  before = player.see("")
  refused = player.see("a{line}\r")
  expect refused.message.contains(reason) and refused.count == "2 of 5 examples fit"
  expect player.state.slate_visit?.draft?.text == line
    and refused.lines[0].ends_with(line.last_bytes(60).trim())
  expect player.see(escape) == before

  _ = player.see("a{line}\r")
  kept = player.see("{clear}k becomes c\r")
  expect kept.lines == ["1.* k becomes c"] and kept.message == before.message
  expect player.see("e{clear}{line}\r").message.contains(reason)
  expect player.see(escape) == kept
}

test "the longest refusal is shown in full" {
  var player = at_first_house(in_hamlet(1))
  rest = each("x".repeat(60), "xxxxxxxxxxxxxxxxxxx ".repeat(3).trim() + "x")
  expect player.see("=ak is lost {rest}\r").message.ends_with("not \"{rest}\".")
}

test "a line of the notebook can't be altered, and a word can lose every letter" {
  var player = at_slate(1, 2)
  sight = player.see(each("e", "x", "u", "d"))
  expect sight.lines == ["1. k becomes c before i"] and sight.count == "5 of 11 examples fit"
  expect sight.message.starts_with("Line 1 is from the notebook")

  lossy = player.see("ab, f, i are lost\r")
  expect lossy.count == "1 of 11 examples fits"
  expect lossy.misfits().has("✗ bifi → bife but the lines give (nothing)")
  expect player.steps_of("kiwifa") == ["ciwifa by line 1", "cwa by line 2"]
  expect player.steps_of("bifi") == ["(nothing) by line 2"]
}

test "my lines stay from house to house, cost me nothing, and go on the next street" {
  var player = at_first_house(in_village(1, 1))
  sight = player.see("cis=ak becomes c before i\rak becomes c after i\r")
  expect sight.lines.size == 2 and sight.count == "5 of 5 examples fit"
  expect player.press(escape).contains("║  kiska  ║  →  cis ")
  expect player.press("ka\r").contains("ciska ✓")
  expect player.state.game.tally() == Tally { claimed: 1, unaided: 1 }

  while player.state.game.sign() != "kikaskib".bytes { _ = player.press(right) }
  expect player.see("=") == sight
  _ = player.press(escape)
  expect player.press("cicascib\r").contains("Nobody answers to cicascib.")
  expect player.press("{backspace.repeat(8)}cikascib\r").contains("cikascib ✓")

  _ = player.press("\r")
  game = player.state.game
  _ = player.press("{spell(game.village.modern(game.sign()))}\r\r")
  expect player.see("=").lines == ["1. k becomes c before i"] and player.state.game.depth == 1
}

test "the next village starts with a clean slate" {
  var player = at_first_house(in_hamlet(2))
  _ = player.press("=ae becomes i\r{escape}")
  expect player.press("tipo\r\rcima\r\r\r").contains("Village 2")
  expect player.press("=") == at_slate(2, 1).press("")
}

test "moving a line above one of the notebook's lets it feed that one" {
  var player = at_slate(1, 3)
  notebook = player.see("")
  expect notebook.lines.size == 3 and notebook.count == "13 of 16 examples fit"
  expect notebook.misfits().map(row => row.words().get(1) else "") == ["raukem", "senair", "fenkat"]

  last = player.see("ae becomes i before m or n\r")
  expect last.count == "15 of 16 examples fit"
  expect last.misfits() == ["✗ raukem → raucim but the lines give raukim"]
  expect player.see("d") == last

  moved = player.see("u")
  expect moved.lines[2..] == ["3.* e becomes i before m or n", "4. k becomes c before i"]
  expect moved.count == "16 of 16 examples fit"
  expect player.steps_of("raukem") == ["raukim by line 3", "raucim by line 4"]
  expect player.see("uuuu").lines[0] == "1.* e becomes i before m or n"
  expect player.see("ddd") == last

  _ = player.press(escape)
  page = player.press("\t")
  expect page.contains("3. k becomes c before i") and not page.contains(each("4.", "m or n"))
}

test "the fullest slate has all its lines in view, with the count and four examples" {
  var player = at_slate(1, 6)
  notebook = player.see("")
  expect notebook.lines.size == 7 and notebook.count == "28 of 33 examples fit"

  full = player.see("{"az becomes x\r".repeat(5)}al becomes n before a consonant\r")
  expect full.count == "32 of 33 examples fit"
  expect full.misfits() == ["✗ telpu → tinpu but the lines give tenpu"]

  seventh = player.see("a")
  expect seventh.message.starts_with("You can have up to 6 lines") and seventh.lines == full.lines
  for sight in [full, seventh, player.see("e"), player.see("?\r"), player.see(escape)] {
    expect sight.lines.size == 13 and sight.count == full.count and sight.examples.size == 4
  }

  moved = player.see("u".repeat(10))
  expect moved.lines[2] == "3.* l becomes n before a consonant"
  expect moved.count == "33 of 33 examples fit"
  expect player.steps_of("telpu") == ["tenpu by line 3", "tinpu by line 4"]
}

test "lines of 70 characters are shown whole, and every example and step can be reached" {
  var player = at_slate(1, 6)
  line = "a, e, i, o, u, b, d, g, l, m, n become e, i, o, u, a, d, g, b, m, n, l"
  full = player.see("a{line}\r".repeat(6))
  expect line.size == 70 and full.lines[12] == "13.* {line}"
  expect player.see("e").lines == full.lines and player.see(escape) == full

  theory = player.state.slate.theory()
  for trial in player.state.slate.trials() {
    word = trial.example.word
    var seen = player.steps_of(spell(word))
    _ = player.press("\t")
    for _ in 0..13 {
      for step in player.see(down).steps[1..] { seen.push_unique(step) }
    }

    expect seen == model_steps(theory, word) and seen.size >= 6
    _ = player.press("\t")
  }
}

test "the keys act on the picked line, which a deletion leaves on the slate" {
  var player = at_first_house(in_hamlet(2))
  _ = player.press("=ao becomes u\rae becomes i\ram is lost\r")
  expect player.see("{up}X").lines[1..] == ["2.* o becomes u", "3.* m is lost"]
  expect player.see("xU").lines == ["1.* o becomes u", "2. k becomes c before i"]
  expect player.see("\t{down}E at the end\r").lines[0] == "1.* o becomes u at the end"
}

test "Tab goes round the lines, the examples and the steps, and shows which has the arrows" {
  var player = at_first_house(in_hamlet(2))
  _ = player.press("=ae becomes i\r")
  for marked in ["✗ kesu → cisu but the lines give kisu", "Steps of kesu", "2.* e becomes i"] {
    expect squeezed(highlighted_text(player.frame("\t"))) == marked
  }
}

test "after an alteration, the first example is picked again" {
  var player = at_slate(1, 6)
  expect player.see("az becomes x\r\t{down.repeat(32)}").misfits().is_empty()
  sight = player.see(each("u", "x", "e\r", "az is lost\r"))
  expect sight.misfits().size == 5 and sight.steps[0] == "Steps of tilge"
}

type Stroke = key(u8) | line(u8) | special(u8) | resize(u8, u8)

const specials = ["\r", "\t", shift_tab, up, down, right, left, backspace, clear, escape]

test "nothing on the slate, at any size, alters the game or the notebook's line" (
  strokes: List<Stroke>,
) {
  var player = at_first_house(in_hamlet(2))
  page = player.press("?tip")
  before = player.state
  for stroke in strokes.first_items(40) {
    if player.state.slate_visit is none { _ = player.press("=") }
    match stroke {
      :key(choice) => player.session.send_keys(spell(["aexudo?=y"[choice % 9]]))
      :line(choice) => player.session.send_keys("a{Char("ekmo"[choice % 4])} becomes i\r")
      :special(choice) => player.session.send_keys(specials[choice % specials.size])
      :resize(columns, rows) => player.session.resize((columns, rows / 4))
    }

    _ = player.press("")
    expect player.state.game == before.game and not player.session.has_quit()
    expect player.state.slate.lines.filter(line => not line.is_own) == before.slate.lines
  }

  player.session.resize((80, 24))
  while player.state.slate_visit is not none { _ = player.press(escape) }
  expect player.press("") == page
}
