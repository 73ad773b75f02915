// The state of the interface, and what the player can do to it.
import ./change { Word }
import ./game { Game }
import ./lexicon
import ./village { Village }

pub data App {
  game: Game,
  typed: Word = [],
  // The wrong name that was just called out at this house.
  miss: Word? = none,
}

pub fn App.new(take village: Village) -> App { App { game: Game.new(village) } }

pub fn App.is_asking(self) -> Bool { not @game.here().is_claimed }

// Capitals count as small letters, and other keys do nothing. No modern form is longer than its
// old one, so the limit never cuts an answer off.
pub fn App.type_key(edit self, key: Char) {
  letter = key.lower_ascii()
  if @is_asking() and letter is 'a'..='z' and @typed.size < lexicon.max_word_size {
    @typed.push(u8(Int(letter)))
  }
}

pub fn App.erase(edit self) { _ = @typed.pop() }

pub fn App.walk(edit self, steps: i8) {
  @game.walk(steps)
  @start_afresh()
}

// What Enter does: it calls out the name, or moves on from a house that's claimed.
pub fn App.proceed(edit self) {
  if @is_asking() { return @call_out() }
  if not @game.descend() { @game.walk_to_empty_house() }
  @start_afresh()
}

// A wrong name stays where it is, to be corrected.
fn App.call_out(edit self) {
  if @typed.is_empty() or @miss == @typed { return }
  if @game.call(@typed) { @start_afresh() } else { @miss = @typed }
}

fn App.start_afresh(edit self) {
  @typed.clear()
  @miss = none
}
