// Checks the remarks as the slate draws them.
import ./keyboard { clear, escape, up }
import ./model
import ./player { Player, at_first_house, at_slate, in_hamlet, in_village }
import ./reading { read_change }
import ./slate { Slate }
import ./slate_sight { Sight }

fn on_shared_letter(first: Int, second: Int, letter: Char) -> Text {
  "Lines {first} and {second} both act on {letter}. No two changes in this language do that."
}

fn on_setting(line: Int) -> Text {
  "No change in this language has a setting as involved as line {line}'s."
}

test "the slate remarks on a setting that no village has, until it's edited" {
  var player = at_slate(1, 5)
  usual = player.see("").message
  involved = player.see("ap becomes b after a vowel and before a or u\ruuu")
  expect involved.lines[3].starts_with("4.* p") and involved.count == "28 of 28 examples fit"
  expect involved.message == "No change in this language has a setting as involved as line 4's."
  expect player.see("e{clear}p becomes b between vowels\r").message == usual

  var hard = Player(in_village(17, 3, is_hard: true))
  expect hard.see("=ae becomes i before m or n or t\ruuu").message == on_setting(1)
}

test "the slate remarks on a letter that my line shares with the notebook's, until it's edited" {
  var player = at_slate(119, 6)
  usual = player.see("").message
  shared = player.see("aw, n are lost between vowels\ruuuuuuu")
  expect shared.count == "33 of 33 examples fit"
  expect shared.message == "Lines 1 and 6 both act on n. No two changes in this language do that."
  expect player.see("e{clear}w is lost between vowels\r").message == usual
}

test "the slate remarks on a letter that two of my own lines share" {
  (village, street, is_hard, keys, first, second, letter) = each(
    (145, 2, false, "ay, b become j, v at the start\rab becomes v between vowels\r", 2, 3, 'b'),
    (4, 3, false, "al becomes u at the end\ruuual becomes u before a consonant\ruuu", 1, 2, 'l'),
    (250, 4, true, "au, t are lost at the end\ruuuat is lost at the end\r", 2, 6, 't'),
  )

  var player = Player(in_village(village, street, is_hard))
  expect player.see("={keys}").message == on_shared_letter(first, second, letter)
}

test "if two remarks apply, the slate makes the one about the higher line" {
  var player = at_slate(1, 2)
  added = player.see("ae becomes i before m or n or t\rak is lost\r")
  expect added.message == on_setting(2) and added.count == "3 of 11 examples fit"
  moved = player.see("u")
  expect moved.message == on_shared_letter(1, 2, 'k') and moved.count == added.count
}

test "a refusal, or the help for writing a line, comes before a remark" {
  var player = at_first_house(in_hamlet(2))
  expect player.see("=ak is lost\r").message == on_shared_letter(1, 2, 'k')
  expect player.see("a").message.starts_with("Write a change such as")
  expect player.see("k turns c\r").message.starts_with("Expected")
  expect player.see(escape).message == on_shared_letter(1, 2, 'k')
  expect player.see("{up}x").message.starts_with("Line 1 is from the notebook")
  _ = player.press(escape)
  expect player.see("=").message == on_shared_letter(1, 2, 'k')
}

// Every remark that the slate could make of these lines.
fn true_remarks(rules: [Change]) -> List<Text> {
  var found = List<Text>()
  for at, rule in rules {
    if not model.is_plain(rule) { found.push(on_setting(at + 1)) }
    for earlier in 0..at {
      for shift in rule.shifts {
        if rules[earlier].shifts.any(other => other.from == shift.from) {
          found.push(on_shared_letter(earlier + 1, at + 1, Char(shift.from)))
        }
      }
    }
  }

  found
}

fn expect_right_message(slate: Slate, sight: Sight) {
  remarks = true_remarks(slate.theory())
  if remarks.is_empty() {
    expect sight.message.starts_with("Each example goes through")
  } else {
    expect remarks.has(sight.message)
  }
}

fn sides_of(at_edge: Str, preposition: Str) -> List<Text> {
  conditions = ["a vowel", "a consonant", "a", "a or a", "a or u", "a or u or a", "a or u or t"]
  conditions.map(condition => "{preposition} {condition}") + ["{at_edge}", ""]
}

test "the slate remarks on each setting that's involved, and on no other" {
  sides = [each(sides_of("at the start", "after")), each(sides_of("at the end", "before"))]
  setting = sides.filter(side => not side.is_empty()).join(" and ")
  var player = at_first_house(in_hamlet(2))
  sight = player.see("=ae becomes i {setting}\r")
  expect sight.lines.size == 2
  expect_right_message(player.state.slate, sight)
}

const effects = [
  "e becomes i",
  "E becomes e",
  "o, k are lost",
  "z, o become k, e",
  "m is lost before k",
  "n becomes m",
  "t, s, n become d, z, l",
  "r is lost after a or o or u",
]

type Work = add(u8) | rewrite(u8) | delete | raise | lower

test "after any work on the slate, it makes a remark just when one is true" (works: List<Work>) {
  var player = at_first_house(in_hamlet(2))
  _ = player.press("=")
  for work in works.first_items(20) {
    slate = player.state.slate
    is_own = slate.is_own(player.state.slate_visit?.line else panic("the slate is open"))
    keys = match work {
      :add(choice) if slate.has_room() => "a{effects[choice % effects.size]}\r"
      :rewrite(choice) if is_own => "e{clear}{effects[choice % effects.size]}\r"
      :delete if is_own => "x"
      :raise if is_own => "u"
      :lower if is_own => "d"
      else => ""
    }

    sight = player.see(keys)
    expect_right_message(player.state.slate, sight)
  }
}

test "the help for writing a line suggests only settings that draw no remark" {
  var player = at_first_house(in_hamlet(1))
  endings = player.see("=a").message.cut_text("It can end with").1 else panic("there's no help")
  settings = endings.split('"').list().chunks(2).filter_map(pair => pair.get(1).map(it => "{it}"))
  expect settings.size >= 3
  for setting in settings {
    expect true_remarks([read_change("z is lost {setting}")]).is_empty()
  }
}
