import ./change { spell }
import ./fixtures { hamlet }
import ./keyboard { backspace, down, escape, left, pasted, right }
import ./player { Player, at_first_house, in_hamlet, in_village, read_message, top_row }

const first_street = "maci\r\rcika\r\rcilu\r"

// Starts at the hamlet's first house.
fn screen_after(keys: Str) -> Text {
  var player = at_first_house(in_hamlet(1))
  player.press(keys)
}

test "the first street shows its examples and a sign, and nothing from deeper down" {
  screen = screen_after("")
  expect screen.contains(each("kira   → cira", "kano   → kano", "soki   → soci", "║  maki  ║"))
  expect not screen.contains(each("maci", "mela", "tepo"))
}

test "letters are typed in either case, Backspace takes one off, and other keys do nothing" {
  expect screen_after("M a-1éCx{backspace}i\r").contains("maci ✓")
  expect screen_after("{backspace}\r") == screen_after("")
}

test "a name stops at nine letters, and can't be pasted" {
  var player = at_first_house(in_village(1, 1))
  expect read_message(player.look("abcdefghijk\r"))
    == "Nobody answers to abcdefghi. Even the first letter is different."
  _ = player.look(backspace.repeat(9) + pasted("ciska"))
  expect player.state.typed.is_empty()
  expect player.look("ciska\r").contains("ciska ✓")
}

test "a wrong name is refused, and stays to be corrected" {
  expect screen_after("maki\r").contains("Nobody answers to maki.")
  expect screen_after("maki\r{backspace}{backspace}ci\r").contains("maci ✓")
}

test "houses can be tried in any order, and each starts with nothing typed" {
  expect screen_after("ma{left}cilu\r").contains("cilu ✓")
  expect screen_after("ma{right}cika\r").contains("cika ✓")
}

test "a deeper street adds its examples to the earlier ones" {
  screen = screen_after("{first_street}\r\r")
  expect screen.contains(each("mela   → mila", "kira   → cira", "║  tepo  ║"))
}

test "a claimed house shows each step of its name" {
  expect screen_after("{first_street}\r\r{right}cima\r").contains("kema → kima → cima")
}

test "the story leads in, and keys typed during it go nowhere" {
  var player = Player(in_hamlet(1))
  expect player.press("abc{right}").contains("The drought")
  expect player.press("\rabc{right}").contains("Three roofs")
  expect player.press("\r").contains("The shepherd's hut · 1 of 3")
  expect player.press("maci\r").contains("He lifts his head.")
}

test "the last house leads to the ending, and that to the next village" {
  to_the_end = "{first_street}\r\rtipo\r\rcima\r\r"
  expect screen_after(to_the_end).contains(each("Everyone is home", "You had 5 of 5 names"))
  expect screen_after("{to_the_end}\r").contains("Village 2 · street 1 of 6")
}

test "a wrong name is answered with a reason, which goes when the player walks on" {
  expect screen_after("{right}cica\r").contains("Look again at kano → kano")
  expect screen_after("masi\r").contains("with ma.")
  expect not screen_after("{right}cica\r{right}").contains("Nobody answers")
}

test "the notebook has a street's changes only once it's finished, and in their true order" {
  expect screen_after("maci\r\t").contains("changes are written here")
  expect screen_after("\t\t").contains("kira   → cira")
  expect screen_after(first_street).contains("1. k becomes c before i")
  expect not screen_after("{first_street}\r\r\t").contains("e becomes")
  finished = screen_after("{first_street}\r\rtipo\r\rcima\r")
  expect finished.contains(each("1. e becomes i everywhere", "2. k becomes c before i"))
}

test "a tall screen shows the words and the notebook together" {
  var player = Player(in_hamlet(1), (80, tall_screen))
  expect player.press("\r\r{first_street}").contains(each("kira   → cira", "1. k becomes c"))
}

test "hints go from examples to changes to the answer, which still has to be typed" {
  at_kema = "{first_street}\r\r{right}"
  expect screen_after("{at_kema}?").contains(each("went through 2 changes", "kira → cira"))
  expect screen_after("{at_kema}??").contains(each("Here e becomes i", "Then k becomes c"))
  expect not screen_after("{at_kema}??").contains("cima")
  expect screen_after("{at_kema}????").contains("kema → kima → cima")
  expect not screen_after("{at_kema}????\r").contains("✓")
}

test "after a miss, ? brings back the last hint before it gives another" {
  expect screen_after("?x\r?").contains("went through 1 change.")
  expect screen_after("?x\r??").contains("Here k becomes c before i.")
  expect screen_after("x\r?").contains("went through 1 change.")
}

test "Esc asks before leaving, and keys for the question aren't typed into the name" {
  var player = Player(in_hamlet(1))
  expect player.press("\r\rma{escape}").contains("Leave the village?")
  expect player.press("xnci\r").contains("maci ✓") and not player.session.has_quit()
  _ = player.press(escape)
  _ = player.press("y")
  expect player.session.has_quit()
}

test "with Caps Lock on, the question on leaving can still be answered" {
  var player = Player(in_hamlet(1))
  _ = player.press("\r\rMA{escape}")
  expect player.press("NCI\r").contains("maci ✓")
  _ = player.press(escape)
  _ = player.press("Y")
  expect player.session.has_quit()
}

test "wherever the player is, a capital does just what its small letter does" {
  path = each("", "\r", "\r\r", "\r\rx\r", "\r\rmaci\r", "\r\r{first_street}\r\rtipo\r\rcima\r\r")
  question = each("", escape)
  letter = spell([each("abcdefghijklmnopqrstuvwxyz".bytes)])
  var small = Player(in_hamlet(1)), capital = Player(in_hamlet(1))
  expect small.press("{path}{question}") == capital.press("{path}{question}")
  expect small.press(letter) == capital.press(letter.upper_ascii())
  expect small.session.has_quit() == capital.session.has_quit()
}

test "a finished street or village isn't played again on coming back" {
  var player = Player(App.new(4, hamlet()))
  _ = player.press("\r\rmaci\r")
  expect player.state.bookmark() == (4, 1)
  _ = player.press("\rcika\r\rcilu\r")
  expect player.state.bookmark() == (4, 2)
  _ = player.press("\r\rtipo\r\rcima\r")
  expect player.state.bookmark() == (5, 1)
}

test "a player who comes back has the higher streets' examples and notes" {
  var player = Player(in_hamlet(2))
  expect player.press("\r").contains(each("║  tepo  ║", "kira   → cira"))
  expect player.press("\t").contains("1. k becomes c before i")
}

test "the top row ends in the mode, even after the longest number" {
  number = each(6, Int.max_value())
  var player = Player(App.new(number, hamlet(), is_hard: true), each((80, 24), (68, 23)))
  expect top_row(player.press("")).ends_with(" Village {number} · street 1 of 2 · hard")
}

test "at 80 columns, the longest number cuts the title short only in hard mode" {
  (is_hard, title, mode) = each(
    (false, "Names From the Drowned Village     ", ""),
    (true, "Names From the Drowned Vil… ", " · hard"),
  )
  var player = Player(in_village(Int.max_value(), 1, is_hard))
  expect top_row(player.press("")) == "{title}Village 9223372036854775807 · street 1 of 6{mode}"
}

test "at 79 columns, the page drops the picture and the slate's key, and only the slate warns" {
  var player = at_first_house(in_village(1, 1), (79, 24))
  expect not player.look("").contains(each("~", "Best in", "= slate"))
  expect top_row(player.press("=")).contains("Best in a window of 80 by 24")
}

test "the top row warns of a window under 68 by 23" {
  (size, warns) = each(((67, 23), true), ((68, 22), true), ((68, 23), false))
  var player = at_first_house(in_village(1, 1))
  player.session.resize(size)
  expect (top_row(player.press("")) == "Best in a window of 80 by 24") == warns
}

test "a small window says so, and the game still plays" {
  var player = Player(in_hamlet(1), (50, 18))
  expect player.press("\r\rmaci\r").contains(each("Best in a window of", "maci ✓"))
}

type Stroke =
  | right_name
  | letter(u8)
  | enter
  | hint
  | tab
  | left
  | right
  | down
  | erase
  | escape
  | wait
  | resize(u8, u8)

test "no keys and no window size lose a claimed house" (strokes: List<Stroke>) {
  var player = Player(in_hamlet(1)), claimed = 0
  for stroke in strokes.first_items(40) {
    game = player.state.game
    if player.state.scene is :closing { return }
    match stroke {
      :right_name => player.session.send_keys("{spell(game.village.modern(game.sign()))}\r\r")
      :letter(byte) => player.session.send_event(:key(:char(Char(byte)), :plain))
      :enter => player.session.send_keys("\r")
      :hint => player.session.send_keys("?")
      :tab => player.session.send_keys("\t")
      :left => player.session.send_keys(left)
      :right => player.session.send_keys(right)
      :down => player.session.send_keys(down)
      :erase => player.session.send_keys(backspace)
      :escape => player.session.send_keys(escape)
      :wait => player.session.advance(1s)
      :resize(columns, rows) => player.session.resize((columns, rows / 4))
    }

    _ = player.press("")
    expect player.state.game.tally().claimed >= claimed
    claimed = player.state.game.tally().claimed
  }
}
