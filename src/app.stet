// The state of the interface, and what the player can do to it.
import ./advice { Review }
import ./change { Word }
import ./excavate { Number, excavate }
import ./game { Game }
import ./lexicon
import ./picture { Weather }
import ./village { Village }

pub type Scene = opening | arrival | house | closing

// A wrong name that was just called out at this house.
pub data Miss { name: Word, review: Review }

pub data App {
  number: Number,
  scene: Scene = :opening,
  game: Game,
  typed: Word = [],
  miss: Miss? = none,
  // Which is in front, on a screen that has no room for both the notebook and the words.
  shows_notebook: Bool = false,
  is_leaving: Bool = false,
  weather: Weather = Weather {},
}

// The opening is only for a player who starts at the top.
pub fn App.new(number: Number, take village: Village, depth: Size = 0) -> App {
  App {
    number,
    game: Game.new(village, depth),
    scene: if depth == 0 { :opening } else { :arrival },
  }
}

// The village and the street, counted from 1, at which to carry on another time.
pub fn App.bookmark(self) -> (Number, Int) {
  if @game.is_finished() { return (@next_number(), 1) }
  (@number, @game.depth + if @game.is_street_home() { 2 } else { 1 })
}

// After the largest number, the villages start again.
fn App.next_number(self) -> Number { @number.checked_add(1) else 1 }

pub fn App.is_asking(self) -> Bool { @scene is :house and not @game.here().is_claimed }

// The first street stays under water until the opening has been read.
pub fn App.tick(edit self) {
  @weather.tick(if @scene is :opening { 0 } else { @game.depth + 1 })
}

// Capitals count as small letters, and other keys do nothing. No modern form is longer than its
// old one, so the limit never cuts an answer off.
pub fn App.type_key(edit self, key: Char) {
  letter = key.lower_ascii()
  if @is_asking() and letter is 'a'..='z' and @typed.size < lexicon.max_word_size {
    @typed.push(u8(Int(letter)))
  }
}

pub fn App.erase(edit self) { _ = @typed.pop() }

// If a miss is covering the last hint, this brings that back and doesn't give away more.
pub fn App.ask_for_hint(edit self) {
  if not @is_asking() { return }
  if @miss is none or @game.here().hint is :unasked { @game.ask_for_hint() }
  @miss = none
}

pub fn App.walk(edit self, steps: i8) {
  if @scene is not :house { return }
  @game.walk(steps)
  @start_afresh()
}

// What Enter does.
pub fn App.proceed(edit self) {
  match @scene {
    :opening => @scene = :arrival
    :arrival => @scene = :house
    :house => if @is_asking() { @call_out() } else { @leave_house() }
    :closing => self = App { ..App.new(@next_number(), excavate(@next_number())), scene: :arrival }
  }
}

fn App.leave_house(edit self) {
  if @game.is_finished() {
    @scene = :closing
  } else if @game.descend() {
    (@scene, @shows_notebook) = (:arrival, false)
  } else {
    @game.walk_to_empty_house()
  }

  @start_afresh()
}

// A wrong name stays where it is, to be corrected.
fn App.call_out(edit self) {
  if @typed.is_empty() or @miss?.name == @typed { return }
  if @game.call(@typed) {
    @start_afresh()
    if @game.is_street_home() { @shows_notebook = true }
  } else {
    @miss = Miss { name: @typed, review: advice.review(@game, @typed) }
  }
}

fn App.start_afresh(edit self) {
  @typed.clear()
  @miss = none
}
