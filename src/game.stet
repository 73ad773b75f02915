// A player's progress through one village. This module knows nothing about the screen.
import ./above_water
import ./change { Change, Word }
import ./history { Pair, cases, descendant, is_case_shown, is_needed, is_shown }
import ./village { Street, Village }

// How much help the player has asked for at a house.
pub type Hint = unasked | examples | changes | answer

pub data House { is_claimed: Bool = false, misses: Size = 0, hint: Hint = :unasked }

// `houses` are those of the street at `depth`, and `house` is the one that the player stands at.
// `passed` has the houses that the player claimed on higher streets, from `first_depth` down.
pub type Game {
  pub readonly village: Village,
  pub readonly depth: Size,
  pub readonly houses: List<House>,
  pub readonly house: Size = 0,
  pub readonly first_depth: Size,
  pub readonly passed: List<House> = [],
}
  claim @first_depth <= @depth < @village.streets.size
  claim @houses.size == @village.streets[@depth].signs.size and @house < @houses.size

  // No house was left behind on the way down.
  claim @passed.size == @village.streets[@first_depth..@depth].sum(street => street.signs.size)
  claim every each in @passed { each.is_claimed }

  claim every method { keeps_progress(old self, self) }

// A claimed house is never touched again, and the water falls only from a street that's all home.
pub spec fn keeps_progress(before: Game, after: Game) -> Bool {
  identical(after.village, before.village)
    and after.first_depth == before.first_depth
    and if after.depth == before.depth {
      after.passed == before.passed
        and after.houses.size == before.houses.size
        and every at, each in before.houses {
          if each.is_claimed { after.houses[at] == each }
        }
    } else {
      after.depth == before.depth + 1
        and (every each in before.houses { each.is_claimed })
        and after.passed == before.passed + before.houses
    }
}

// The modern form of the sign that the player stands at.
pub spec fn right_name(game: Game) -> [u8] {
  descendant(game.village.history, game.village.streets[game.depth].signs[game.house])
}

// A player who's coming back can start at a lower street.
pub fn Game.new(take village: Village, depth: Size = 0) -> Game {
  require depth < village.streets.size
  claim identical(result.village, old village) and result.depth == depth
  claim result.passed.is_empty() and every each in result.houses { not each.is_claimed }

  Game { houses: empty_houses(village.streets[depth]), village, depth, first_depth: depth }
}

fn empty_houses(street: Street) -> List<House> { List.filled(street.signs.size, House {}) }

// The examples that the player can see, in the word list's order.
pub fn Game.examples(self) -> List<Pair> { above_water.examples(@village, @depth) }

// The changes that the finished streets have shown, the earliest first. The present street's are
// for the player to find, until its families are home.
pub fn Game.notebook(self) -> List<Change> {
  claim every note in result { @village.history.has(note) }

  if @is_street_home() { return above_water.changes(@village, @depth) }
  above_water.noted_changes(@village, @depth)
}

// The old name that the player is being asked about.
pub fn Game.sign(self) -> Word {
  // Each change that it needs shows in an example that the player can see.
  claim every turn in 0..@village.history.size {
    if is_needed(@village.history, result, turn) {
      any words in above_water.words_by_street(@village, @depth) {
        any example in words { is_shown(@village.history, example, turn) }
      }
    }
  }

  // So does each case of such a change.
  claim every turn in 0..@village.history.size {
    every case in cases(@village.history, result, turn) {
      any words in above_water.words_by_street(@village, @depth) {
        any example in words { is_case_shown(@village.history, example, turn, case) }
      }
    }
  }

  @village.streets[@depth].signs[@house]
}

pub fn Game.here(self) -> House { @houses[@house] }

pub fn Game.is_street_home(self) -> Bool {
  claim result == every each in @houses { each.is_claimed }

  @houses.all(each => each.is_claimed)
}

pub fn Game.is_finished(self) -> Bool { @is_street_home() and @depth == @village.streets.size - 1 }

// Walks so many houses to the right, and round to the other end of the street.
pub fn Game.walk(edit self, steps: i8) {
  claim identical(self, Game { ..old self, house: @house })

  @house = (@house + steps).floor_mod(@houses.size)
}

// Walks to the next house that's still empty, if there is one.
pub fn Game.walk_to_empty_house(edit self) {
  claim identical(self, Game { ..old self, house: @house })

  for _ in 0..@houses.size {
    @walk(1)
    if not @here().is_claimed { return }
  }
}

// Calls out a name at this house, and returns whether it's the right one.
pub fn Game.call(edit self, name: [u8]) -> Bool {
  claim result == (name == right_name(old self))
  claim identical(self, Game { ..old self, houses: @houses })

  // The right name claims this house and no other, and a wrong one takes nothing away.
  claim every at in 0..@houses.size {
    @houses[at].is_claimed == ((old @houses)[at].is_claimed or (result and at == @house))
  }

  is_right = name == @village.modern(@sign())
  if @here().is_claimed { return is_right }
  if is_right { @houses[@house].is_claimed = true } else { @houses[@house].misses += 1 }
  is_right
}

// Moves this house on to its next hint.
pub fn Game.ask_for_hint(edit self) {
  claim identical(self, Game { ..old self, houses: @houses })
  claim every at in 0..@houses.size { @houses[at].is_claimed == (old @houses)[at].is_claimed }

  if @here().is_claimed { return }
  @houses[@house].hint = match @here().hint {
    :unasked => :examples
    :examples => :changes
    :changes | :answer => :answer
  }
}

// How many houses the player has claimed, and how many of those at the first call with no hint.
pub data Tally { claimed: Size, unaided: Size }

pub fn Game.tally(self) -> Tally {
  // It counts every house of the streets that were played through.
  claim result.claimed
    == @village.streets[@first_depth..@depth].sum(street => street.signs.size)
      + @houses.count(each => each.is_claimed)

  claimed = (@passed + @houses).filter(each => each.is_claimed)
  Tally {
    claimed: claimed.size,
    unaided: claimed.count(each => each.misses == 0 and each.hint is :unasked),
  }
}

// Lets the water fall to the next street, and returns whether it did.
pub fn Game.descend(edit self) -> Bool {
  claim result == ((old self).is_street_home() and old @depth + 1 < @village.streets.size)
  claim identical(@village, old @village)
  claim if result {
    @depth == old @depth + 1 and every each in @houses { not each.is_claimed }
  } else {
    identical(self, old self)
  }

  if not @is_street_home() or @is_finished() { return false }
  @passed.extend(@houses)
  @depth += 1
  @houses = empty_houses(@village.streets[@depth])
  @house = 0
  true
}
