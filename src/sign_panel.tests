// Checks what's written under the signs of whole villages against the plain model.
import ./change { Change, Context, Word, becomes, lost, max_word_size }
import ./excavate { excavate }
import ./fixtures { street_of }
import ./keyboard
import ./model
import ./player {
  Player, at_first_house, examples_above_water, in_village, pairs_in, panel_lines, read_message,
}
import ./solver
import ./village { Village }

// Calls `check` at each of the village's houses, with a player who has just walked up to it.
fn at_each_house(number: Int, is_hard: Bool = false, check: fn(edit Player, Word)) {
  made = excavate(number)
  for depth, street in made.streets {
    var player = at_first_house(App.new(number, made, depth, is_hard))
    for sign in street.signs {
      expect player.look("").contains("║  {spell(sign)}  ║")
      check(edit player, sign)
      _ = player.look(keyboard.right)
    }
  }
}

// Village 632 once had a sign with six changes, whose last example was cut off.
test "the first hint counts the sign's changes, and has an example in view for each of them" {
  set_time_limit(120s)
  at_each_house(each(List.filled_by(32, i => i + 1) + [632]), (edit player, sign) => {
    message = read_message(player.look("?"))
    rules = player.state.game.village.history
    turns = model.used(rules, sign)
    noun = if turns.size == 1 { "change" } else { "changes" }
    expect message.starts_with("This name went through {turns.size} {noun}. Compare:")

    clues = pairs_in(message)
    expect clues.all(clue => examples_above_water(player.state.game).has(clue))
    expect turns.all(turn => clues.any(clue => model.shows(rules, clue.0, turn)))
    expect model.prepares_for(rules, clues.map(clue => clue.0), sign)
    expect clues.all(clue => turns.any(turn => model.shows(rules, clue.0, turn)))
  })
}

test "the first hint shows the sign's own letter changing, before the sign's own neighbor" {
  var at_bohug = at_first_house(in_village(2, 1))
  expect read_message(at_bohug.look("?")).ends_with("Compare: afadog → afadok")

  var at_yeyema = at_first_house(in_village(1, 3))
  expect read_message(at_yeyema.look("?")).ends_with("Compare: raukem → raucim")
}

test "sipurfur's first hint shows a u becoming o, beside matora, where it only undoes o to u" {
  var player = at_first_house(in_village(1836, 5, is_hard: each(false, true)))
  player.walk_to("sipurfur")
  expect panel_lines(player.look("?"))[4..7]
    == ["nirka → nika", "matora → macora  fulfa → folfa", ""]
}

// In the last four villages, some sign's letter is seen to change only by undoing another change.
test "each line of the first hint has an example in which its change does something new" {
  set_time_limit(120s)
  number = each(1, 2, 3, 4, 1836, 5468, 6864, 8136)
  at_each_house(number, is_hard: each(false, true), (edit player, sign) => {
    rules = player.state.game.village.history
    rows = panel_lines(player.look("?"))[4..]
    for at, turn in model.used(rules, sign) {
      clues = pairs_in(rows[at]).map(clue => clue.0)
      expect clues.all(clue => model.shows(rules, clue, turn))
      expect clues.any(clue => model.makes_something_new(rules, clue, turn))
    }
  })
}

test "a change's examples share a line of the first hint, even three of the longest" {
  street = street_of(["sapasa", "satasa", "sakasa"], ["apataka"])
  made = Village.of([becomes("ptk", "bdg", :vowel, :vowel)], [street]) else panic("it's fair")
  var player = at_first_house(App.new(1, made))
  expect player.look("?").contains("sapasa → sabasa  satasa → sadasa  sakasa → sagasa")
}

test "the last hint and the claimed house both give each stage of the name, in order" {
  set_time_limit(120s)
  at_each_house(each(1..=8), (edit player, sign) => {
    rules = player.state.game.village.history
    stages = [sign] + model.used(rules, sign).map(turn => model.evolve(rules[..turn + 1], sign))
    line = stages.map(stage => spell(stage)).join(" → ")
    expect read_message(player.look("???")) == "{line} Type the last of these."

    welcomed = read_message(player.look("{spell(model.evolve(rules, sign))}\r"))
    game = player.state.game
    expect welcomed == "{line} {story.places[game.depth].homes[game.house].welcome}"
  })
}

// The changes that the examples above water go through, in order.
fn changes_in_view(game: Game) -> List<Change> {
  words = examples_above_water(game).map(example => example.0)
  model.changes_used(game.village.history, words)
}

// One change is left out, or is put anywhere in the order, in its own setting or a broad one.
fn slips(rules: [Change]) -> List<List<Change>> {
  broad: List<Context> = [:anything, :edge, :vowel, :consonant]
  var found = List<List<Change>>()
  for turn, rule in rules {
    others = rules[..turn] + rules[turn + 1..]
    found.push(copy others)
    reworded = broad.flat_map(left => broad.map(right => Change { ..rule, left, right }))
    for guess in reworded + [copy rule] {
      for place in 0..=others.size { found.push(others[..place] + [copy guess] + others[place..]) }
    }
  }

  found
}

// Calls out a wrong name and rubs it out again. Returns the reason that the game gave.
fn Player.call_wrongly(edit self, name: [u8]) -> Text {
  message = read_message(@look("{spell(name)}\r"))
  _ = @look(keyboard.backspace.repeat(name.size))
  message.strip_prefix("Nobody answers to {spell(name)}. ") else panic("it said {message}")
}

// The game once answered vabove, in village 21, with an example that its theory explained.
test "a wrong name gets an example that refutes every slip that gives it, if there's one" {
  set_time_limit(300s)
  var pointed = 0
  at_each_house(each(1, 2, 3, 4, 5, 6, 7, 8, 21), (edit player, sign) => {
    rules = changes_in_view(player.state.game)
    examples = examples_above_water(player.state.game)
    for name, behind in slips(rules).group_by(slip => model.evolve(slip, sign)) {
      if name == model.evolve(rules, sign) { continue }
      [example] = pairs_in(player.call_wrongly(name)) else continue
      decisive =
        examples.keys().filter(pair => { behind.all(slip => model.evolve(slip, pair.0) != pair.1) })

      expect examples.has(example) and (decisive.has(example) or decisive.is_empty())
      pointed += 1
    }
  })

  expect pointed >= 40
}

// What slips would give, the old name, and names that go astray or stop at either end.
fn wrong_names(rules: [Change], sign: [u8]) -> List<Word> {
  right = model.evolve(rules, sign)
  var names = Set.of(slips(rules).map(slip => model.evolve(slip, sign)))
  names.extend([copy sign, right + ['q']])
  for at in [0, 1, right.size - 1] { names.extend([right[..at] + ['q'], copy right[..at]]) }
  names.keys().filter(name => name != right and 1 <= name.size <= max_word_size)
}

fn has_setting(rule: Change) -> Bool { rule.left is not :anything or rule.right is not :anything }

// The forms that the change at this turn could have left, if the sign was then to end as `name`.
fn forms_behind(rules: [Change], turn: Size, sign: [u8], name: [u8]) -> List<Word> {
  forms = solver.outcomes(rules[turn].shifts, model.evolve(rules[..turn], sign))
  forms.filter(form => model.evolve(rules[turn + 1..], form) == name)
}

// Whether the theory gives the sign this name, and gets the example wrong.
fn is_refuted_reading(
  theory: [Change],
  rules: [Change],
  sign: [u8],
  name: [u8],
  example: [u8],
) -> Bool {
  model.evolve(theory, sign) == name
    and model.evolve(theory, example) != model.evolve(rules, example)
}

// Whether the name could have come about as the game says, in a way that the example bears on.
fn is_fair_comment(comment: Str, rules: [Change], sign: [u8], name: [u8], example: [u8]) -> Bool {
  any turn in 0..rules.size {
    rule = rules[turn]
    others = rules[..turn] + rules[turn + 1..]
    sources = rule.shifts.map(shift => shift.from)
    left_alone = model.evolve(rules[..turn + 1], sign).count(letter => sources.has(letter))
    forms = forms_behind(rules, turn, sign, name)
    match comment {
      "The order of the changes matters." => any place in 0..rules.size {
        reordered = others[..place] + [copy rule] + others[place..]
        is_refuted_reading(reordered, rules, sign, name, example)
      }
      "Something that changed is still as it was." => forms.any(
        form => form.count(letter => sources.has(letter)) > left_alone
      ) and model.shows(rules, example, turn)
      "A change depends on where its letter stands." => has_setting(rule)
        and not forms.is_empty()
        and model.evolve(rules[..turn], example).any(letter => sources.has(letter))
      "Only certain letters are lost." => {
        class = if "aeiou".has(sources[0]) { "aeiou" } else { "bcdfghjklmnpqrstvwxyz" }
        greedy = rules[..turn] + [lost(class, rule.left, rule.right)] + rules[turn + 1..]
        rule.shifts[0].to is none and is_refuted_reading(greedy, rules, sign, name, example)
      }
      else => false
    }
  }
}

// What the game should say of how much of the name's start is right.
fn told_start(name: [u8], right: [u8]) -> Text {
  if name[0] != right[0] { return "Even the first letter is different." }
  var start = copy right
  while not name.starts_with(start) { _ = start.pop() }
  "Someone stirs. It does begin with {spell(start)}."
}

// The game once blamed a setting in village 3, where u becomes i everywhere, and in village 2 for a
// name that had lost a letter which no change takes.
test "all that the game says about a wrong name is true" {
  set_time_limit(300s)
  at_each_house(each(1..=12), is_hard: each(false, true), (edit player, sign) => {
    rules = changes_in_view(player.state.game)
    right = model.evolve(rules, sign)
    for name in wrong_names(rules, sign) {
      reason = player.call_wrongly(name)
      expect reason.starts_with("That's the old name.") == (name == sign)
      if reason.cut_text(" Look again at ") is (comment, some(rest)) {
        [example] = pairs_in(rest) else panic("it said {reason}")
        expect examples_above_water(player.state.game).has(example)
        expect is_fair_comment(comment, rules, sign, name, example.0)
      } else if name != sign {
        expect reason == told_start(name, right)
      }
    }
  })
}

test "garnipe is told how it begins while my line gives it, and else is sent to ipuma" {
  var player = at_first_house(in_village(1, 5))
  player.walk_to("garnipi")
  expect read_message(player.look("garnipe\r")).ends_with("Look again at ipuma → ibuma")

  // The name stays typed, and each call goes by the slate as it then stands.
  slate = player.write_line(4, "p becomes b after a vowel and before a or u")
  expect slate.contains("28 of 28 examples fit")
  expect read_message(player.look("")).ends_with("Look again at ipuma → ibuma")
  expect read_message(player.look("\r")).ends_with("Someone stirs. It does begin with garni.")

  _ = player.slate_after("{keyboard.down.repeat(3)}e{keyboard.clear}p becomes b between vowels\r")
  expect read_message(player.look("\r")).ends_with("Look again at ipuma → ibuma")
  expect player.look("{keyboard.backspace}{keyboard.backspace}be\r").contains("garnibe ✓")
}

test "bitina is sent to weten, which my line gets wrong, unless hard mode has left that out" {
  (is_hard, count, answer) = each(
    (true, "16 of 16", "Someone stirs. It does begin with b."),
    (false, "17 of 18", "Look again at weten → wetin"),
  )

  var player = at_first_house(in_village(17, 3, is_hard))
  expect player.write_line(1, "e becomes i before m or n or t").contains("{count} examples fit")
  player.walk_to("betena")
  expect player.call_wrongly("bitina").ends_with(answer)
}

test "fuit is told how it begins, since my line gives it and fits every example" {
  var player = at_first_house(in_village(119, 6))
  expect player.write_line(1, "w, n are lost between vowels").contains("33 of 33 examples fit")
  player.walk_to("pawunit")
  expect player.call_wrongly("fuit") == "Someone stirs. It does begin with fu."
  expect player.slate_after("e{keyboard.clear}w is lost between vowels\r")
    .contains("33 of 33 examples fit")
  expect player.look("funit\r").contains("funit ✓")
}

test "vavoko and aiuteu, which take two lines of my own, aren't sent to an example either" {
  var at_baboko = at_first_house(in_village(145, 2))
  _ = at_baboko.slate_after("ay, b become j, v at the start\rab becomes v between vowels\r")
  at_baboko.walk_to("baboko")
  expect at_baboko.call_wrongly("vavoko") == "Even the first letter is different."

  var at_ailtel = at_first_house(in_village(4, 3))
  _ = at_ailtel.write_line(1, "l becomes u at the end")
  _ = at_ailtel.write_line(2, "l becomes u before a consonant")
  at_ailtel.walk_to("ailtel")
  expect at_ailtel.call_wrongly("aiuteu") == "Someone stirs. It does begin with ai."
}

test "taide is sent to kogait, which my lines get wrong, unless hard mode has left that out" {
  (is_hard, answer) =
    each((true, "Someone stirs. It does begin with taid."), (false, "Look again at kogait → kogai"))
  var player = at_first_house(in_village(250, 4, is_hard))
  _ = player.write_line(2, "u, t are lost at the end")
  slate = player.write_line(6, "t is lost at the end")
  expect slate.contains("19 of 19 examples fit") == is_hard
  player.walk_to("taidit")
  expect player.call_wrongly("taide").ends_with(answer)
}

// Puts the theory on a fresh slate, if it's the notebook with some more lines among its own.
fn Player.write_theory(edit self, theory: [Change]) -> Bool {
  edit slate = @state.slate
  slate = app.fresh_slate(@state.game)
  notebook = slate.theory()
  if theory.filter(rule => notebook.has(rule)) != notebook { return false }
  for at, rule in theory {
    if notebook.has(rule) { continue }
    slate.add(wording.describe(rule))
    slate.move(slate.lines.size - 1, at)
  }

  true
}

// The true changes, with one that's put in two of the broad settings at once.
fn doubled(rules: [Change]) -> List<List<Change>> {
  broad: List<Context> = [:edge, :vowel, :consonant]
  var found = List<List<Change>>()
  for turn, rule in rules {
    for side in broad {
      for extra in [Change { ..rule, left: side }, Change { ..rule, right: side }] {
        found.push(rules[..turn] + [copy extra] + rules[turn..])
      }
    }
  }

  found
}

test "the slate alters just the answers that would send me to an example that my lines explain" {
  set_time_limit(120s)
  var altered = 0, kept = 0
  at_each_house(each(1..=4), is_hard: each(false, true), (edit player, sign) => {
    rules = changes_in_view(player.state.game)
    right = model.evolve(rules, sign)
    theories = doubled(rules) + slips(rules)
    names = Set.of(theories.map(theory => model.evolve(theory, sign))).keys()
    player.state.slate = app.fresh_slate(player.state.game)
    usual = Map.of(names.filter(name => name != right and not name.is_empty()), name => {
      (name, player.call_wrongly(name))
    })

    var tried = Set<(Word, Bool, Bool, Bool)>()
    for theory in theories {
      if not player.write_theory(theory) { continue }
      has_own = player.state.slate.lines.any(line => line.is_own)
      given = model.evolve(theory, sign)
      for name, answer in usual {
        fits = pairs_in(answer).any(example => model.evolve(theory, example.0) == example.1)
        if not tried.add((name, given == name, has_own, fits)) { continue }
        if has_own and given == name and fits {
          expect player.call_wrongly(name) == told_start(name, right)
          altered += 1
        } else {
          expect player.call_wrongly(name) == answer
          kept += 1
        }
      }
    }
  })

  expect altered > 0 and kept > 100
}
