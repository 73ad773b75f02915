// Plays whole villages by reading the screen, as a person would. The changes are read back from
// their English wording, and applied by the plain model.
import ./change { Change, Context, Shift, Word, letters, spell }
import ./model
import ./player { Player, in_village, panel_lines, read_pairs }

fn single_letters(words: [Str]) -> Word {
  words.filter(word => word.size == 1).map(word => word[0])
}

// Reads a sentence such as "p, t, k become b, d, g between vowels".
fn read_change(sentence: Str) -> Change? {
  plain = sentence.replace(",", "").replace(".", "")
  words = plain.words().list()
  verb = try words.find_where(word => word is "becomes" | "become" | "lost")
  setting =
    try words.find_where(word => word is "everywhere" | "between" | "at" | "before" | "after")
  from = single_letters(words[..verb])
  to = single_letters(words[verb..setting])
  sides: (Context, Context) = match words[setting..] {
    ["everywhere"] => (:anything, :anything)
    ["between", "vowels"] => (:vowel, :vowel)
    ["at", "the", "start"] => (:edge, :anything)
    ["at", "the", "end"] => (:anything, :edge)
    ["before", "a", "consonant"] => (:anything, :consonant)
    ["before", ..] => (:anything, :one_of(single_letters(words[setting..])))
    ["after", ..] => (:one_of(single_letters(words[setting..])), :anything)
    else => panic("an unknown setting in {sentence}")
  }

  shifts = List.filled_by(from.size, i => Shift { from: from[i], to: to.get(i) })
  Change { shifts, left: sides.0, right: sides.1 }
}

// The notebook's sentences are numbered.
fn read_notebook(screen: Str) -> List<Change> {
  panel_lines(screen).filter_map(line => read_change(try line.cut_text(". ").1))
}

// Claims the house by following its second hint. Returns every pair that was seen on the way.
fn Player.claim_house(edit self) -> List<(Word, Word)> {
  asking = @look("")
  sign = asking.split_text("║").get(1) else panic("there's no sign")
  missed = @look("x\r")
  clues = @look("\x7f?")
  changes = @look("?")
  name = model.evolve(panel_lines(changes).filter_map(line => read_change(line)), sign.trim())
  for screen in [asking, missed, clues, changes] {
    expect not read_pairs(screen).any(pair => pair.1 == name)
  }

  expect @look("{spell(name)}\r").contains("{spell(name)} ✓")
  read_pairs(asking) + read_pairs(clues) + [(letters(sign.trim()), name)]
}

test "the hints claim every house, and the notebook accounts for every word that was shown" {
  set_time_limit(120s)
  number = each(1..=8)
  var player = Player(in_village(number, 1), each((80, 24), (68, 23)))
  var seen = List<(Word, Word)>()
  _ = player.look("")
  for houses in [3, 4, 4, 4, 3, 3] {
    // The street's own examples are all in view, with no scrolling.
    in_view = read_pairs(player.look("\r")).map(pair => pair.0)
    game = player.state.game
    expect game.village.streets[game.depth].examples.all(word => in_view.has(word))

    for _ in 0..houses {
      _ = player.look("\r")
      seen.extend(player.claim_house())
    }

    notes = read_notebook(player.look(""))
    expect seen.all(pair => model.evolve(notes, pair.0) == pair.1)
  }

  expect player.look("\r").contains("You had 0 of 21 names")
}
