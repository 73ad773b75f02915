// Runs the view with no terminal, and reads its screen.
import extra/term_ui as ui
import extra/tui { Frame }
import ./app { App }
import ./change { Word, letters }
import ./excavate { Number, StreetNumber, excavate }
import ./fixtures { hamlet }
import ./game { Game }
import ./keyboard { down, escape, right, up }
import ./model
import ./sign_panel
import ./slate_sight { Sight, read_slate }
import ./view

pub data Player { state: App, session: ui.Session }

pub fn Player.new(take state: App, size: (Int, Int) = (80, 24)) -> Player {
  Player { state, session: ui.Session.new(size) }
}

// The game as --village, --street and --hard start it.
pub fn in_village(number: Number, street: StreetNumber, is_hard: Bool = false) -> App {
  App.new(number, excavate(number), street - 1, is_hard)
}

pub fn in_hamlet(street: StreetNumber) -> App { App.new(1, hamlet(), street - 1) }

// A player who has read the story of a game that has just started, and gone on to the houses.
pub fn at_first_house(take state: App, size: (Int, Int) = (80, 24)) -> Player {
  var player = Player(state, size)
  _ = player.look(if player.state.game.depth == 0 { "\r\r" } else { "\r" })
  player
}

pub fn at_slate(number: Number, street: StreetNumber) -> Player {
  var player = at_first_house(in_village(number, street))
  _ = player.press("=")
  player
}

// Types the keys, and returns what's then on the screen.
pub fn Player.press(edit self, keys: Str) -> Text { @frame(keys).text() }

pub fn Player.frame(edit self, keys: Str) -> Frame {
  @session.send_keys(keys)
  @session.render((edit provider) => with ui.View = edit provider { view.show(edit @state) })
}

// The lines inside the panels, without the picture, the borders or a scroll bar.
pub fn panel_lines(screen: Str) -> List<Text> {
  screen.lines().filter_map(line => {
    inside = try line.split_text("│").get(1)
    Text() + inside.replace("┃", "").trim()
  })
}

// Each "old → modern" on the screen, apart from the sign's.
pub fn read_pairs(screen: Str) -> List<(Word, Word)> {
  panel_lines(screen).filter(line => not line.contains("║")).flat_map(line => pairs_in(line))
}

pub fn pairs_in(text: Str) -> List<(Word, Word)> {
  var pairs = List<(Word, Word)>()
  words = text.words().list()
  for at, word in words {
    if word == "→" { pairs.push((letters(words[at - 1]), letters(words[at + 1]))) }
  }

  pairs
}

pub fn Player.look(edit self, keys: Str) -> Text {
  screen = @press(keys)
  expect not screen.contains("…")  // Nothing is cut off.
  screen
}

pub fn Player.walk_to(edit self, sign: Str) {
  for _ in @state.game.houses {
    if @look(right).contains("║  {sign}  ║") { return }
  }

  panic("the street has no {sign}")
}

// Types the keys, and reads the open slate.
pub fn Player.see(edit self, keys: Str) -> Sight { read_slate(@look(keys)) }

// Presses the keys on the slate, and returns what it then shows. It's closed again afterward.
pub fn Player.slate_after(edit self, keys: Str) -> Text {
  screen = @look("={keys}")
  _ = @look(escape)
  screen
}

// Adds a line to the slate, and moves it up until it has this number.
pub fn Player.write_line(edit self, number: Int, line: Str) -> Text {
  @slate_after("a{line}\r{"u".repeat(@state.slate.lines.size + 1 - number)}")
}

// Presses the key until the list stops moving, and returns each pair that was in view on the way.
pub fn Player.scroll(edit self, key: Str) -> Set<(Word, Word)> {
  var seen = Set<(Word, Word)>(), screen = @look("")
  loop {
    seen.extend(read_pairs(screen))
    next = @look(key)
    if next == screen { return seen }
    screen = next
  }
}

pub fn top_row(screen: Str) -> Str { screen.lines()[0].trim() }

// Each row of the word list, from top to bottom, with each run of spaces as one.
pub fn Player.word_list(edit self) -> List<Text> {
  _ = @scroll(up)
  var rows = List<Text>(), screen = ""
  while @look("") != screen {
    screen = @look("")
    below = screen.cut_text("Words, old → modern").1 else panic("there's no word list")
    for row in panel_lines(below) { rows.push_unique(row.words().list().join(" ")) }
    _ = @look(down)
  }

  rows.filter(row => not row.is_empty())
}

// What's written under the sign, with its lines joined.
pub fn read_message(screen: Str) -> Text {
  lines = panel_lines(screen)[3..sign_panel.height - 2]
  lines.filter(line => not line.is_empty()).join(" ")
}

// The examples of the player's street and the higher ones, with the model's modern forms.
pub fn examples_above_water(game: Game) -> Set<(Word, Word)> {
  var words = List<Word>()
  for street in game.village.streets[..game.depth + 1] {
    words.extend(street.examples)
    if game.depth < street.last_shown_from { _ = words.pop() }
  }

  Set.of(words.map(word => (word, model.evolve(game.village.history, word))))
}
