// The state of the interface, and what the player can do to it.
import ./above_water { is_example }
import ./change { Word, max_word_size }
import ./excavate { Number, excavate }
import ./game { Game, keeps_progress, right_name }
import ./hard_mode
import ./history { descendant }
import ./picture { Weather }
import ./slate { Slate }
import ./slate_panel { Visit }
import ./village { Village }
import ./wrong_name { Review }

pub type Scene = opening | arrival | house | closing

// A wrong name that was just called out at this house.
pub data Miss { name: Word, review: Review }

// The view can change the player's progress only by these methods, so it can't go round the claims.
pub type App {
  pub readonly number: Number,
  pub readonly is_hard: Bool,
  pub readonly scene: Scene = :opening,
  pub readonly game: Game,
  pub readonly typed: Word = [],
  pub readonly miss: Miss? = none,
  // Which is in front, on a screen that has no room for both the notebook and the words.
  pub shows_notebook: Bool = false,
  pub is_leaving: Bool = false,
  pub slate: Slate,
  // This is none while the slate is closed.
  pub slate_visit: Visit? = none,
  pub readonly weather: Weather = Weather {},
}
  // The ending is the only way to another village, and it waits until everyone is home.
  claim if @scene is :closing { @game.is_finished() }
  claim every method {
    old @scene is :closing or (@number == old @number and keeps_progress(old @game, @game))
  }

  // The mode lasts for the whole run, from village to village.
  claim every method { @is_hard == old @is_hard }

  // The game never says that nobody answers to the right name.
  claim if @miss is some(miss) { miss.name != right_name(@game) }

pub spec fn is_same_but_for_slate(before: App, after: App) -> Bool {
  identical(after, App { ..before, slate: after.slate, slate_visit: after.slate_visit })
}

// The player has written a theory that gives the wrong name, and is told to look again at an
// example that the theory gets right.
pub spec fn is_misled(state: App) -> Bool {
  theory = state.slate.theory()
  state.miss is some(miss)
    and miss.review is :refuted(_, example)
    and (any line in state.slate.lines { line.is_own })
    and descendant(theory, state.game.sign()) == miss.name
    and descendant(theory, example.word) == descendant(state.game.village.history, example.word)
}

// The opening is only for a player who starts at the top.
pub fn App.new(
  number: Number,
  take village: Village,
  depth: Size = 0,
  is_hard: Bool = false,
) -> App {
  claim result.is_hard == is_hard
  claim hard_mode.is_same_village(result.game.village, old village)
  claim is_hard or identical(result.game.village, old village)

  game = Game.new(if is_hard { hard_mode.thinned(village) } else { village }, depth)
  App {
    number,
    is_hard,
    slate: fresh_slate(game),
    game,
    scene: if depth == 0 { :opening } else { :arrival },
  }
}

// The slate as it is before the player has written on it.
pub fn fresh_slate(game: Game) -> Slate {
  claim result.theory() == game.notebook()
  claim every example in result.examples { is_example(game.village, game.depth, example) }

  Slate(game.notebook(), game.examples())
}

// The village and the street, counted from 1, at which to carry on another time.
pub fn App.bookmark(self) -> (Number, Int) {
  if @game.is_finished() { return (@next_number(), 1) }
  (@number, @game.depth + if @game.is_street_home() { 2 } else { 1 })
}

// After the largest number, the villages start again.
fn App.next_number(self) -> Number { @number.checked_add(1) else 1 }

pub fn App.is_asking(self) -> Bool { @scene is :house and not @game.here().is_claimed }

// No example is above water during the opening.
pub fn App.can_open_slate(self) -> Bool { @scene is not :opening and not @game.is_street_home() }

pub fn App.open_slate(edit self) {
  if @can_open_slate() { @slate_visit = Visit {} }
}

// The first street stays under water until the opening has been read.
pub fn App.tick(edit self) {
  @weather.tick(if @scene is :opening { 0 } else { @game.depth + 1 })
}

// Capitals count as small letters, and other keys do nothing. A village's names are all within the
// limit, so it never cuts an answer off.
pub fn App.type_key(edit self, key: Char) {
  letter = key.lower_ascii()
  if @is_asking() and letter is 'a'..='z' and @typed.size < max_word_size {
    @typed.push(u8(Int(letter)))
  }
}

pub fn App.erase(edit self) { _ = @typed.pop() }

// If a miss is covering the last hint, this brings that back and doesn't give away more.
pub fn App.ask_for_hint(edit self) {
  if not @is_asking() { return }
  if @miss is none or @game.here().hint is :unasked { @game.ask_for_hint() }
  @miss = none
}

pub fn App.walk(edit self, steps: i8) {
  if @scene is not :house { return }
  @start_afresh()
  @game.walk(steps)
}

// What Enter does.
pub fn App.proceed(edit self) {
  match @scene {
    :opening => @scene = :arrival
    :arrival => @scene = :house
    :house => if @is_asking() { @call_out() } else { @leave_house() }
    :closing => {
      next = @next_number()
      self = App { ..App.new(next, excavate(next), is_hard: @is_hard), scene: :arrival }
    }
  }
}

fn App.leave_house(edit self) {
  @start_afresh()
  if @game.is_finished() {
    @scene = :closing
  } else if @game.descend() {
    (@scene, @shows_notebook) = (:arrival, false)
    @slate = fresh_slate(@game)
  } else {
    @game.walk_to_empty_house()
  }
}

// A wrong name stays where it is, to be corrected, or to be called again with another slate.
fn App.call_out(edit self) {
  if @typed.is_empty() { return }
  if @game.call(@typed) {
    @start_afresh()
    if @game.is_street_home() { @shows_notebook = true }
  } else {
    @miss = Miss { name: @typed, review: wrong_name.review(@game, @slate, @typed) }
  }
}

fn App.start_afresh(edit self) {
  @typed.clear()
  @miss = none
}
