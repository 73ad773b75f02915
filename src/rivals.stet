// The wrong theories that a careful player might hold, each one slip away from the truth. One
// example of a change is seldom enough to work it out: kira → cira doesn't say what happens to
// kano. So a village gets examples that refute these, and a wrong name is traced to one. This is a
// quick list. The full search that rule 7 of NOTES.md needs is in theories.stet.
import ./change { Change, Context, alphabet, with_whole_class_lost }
import ./history { Theory }
import ./setting { broad }

pub type Mistake = wrong_order | missed_change | wrong_setting | lost_too_much

// A history that differs from the true one in one way.
pub data Rival { mistake: Mistake, changes: Theory }

// Wrong orders come first, then changes that are left out, and then those that are misread.
pub fn of(truth: [Change]) -> List<Rival> {
  var found = List<Rival>()
  for from in 0..truth.size {
    for to in 0..truth.size {
      if from != to {
        found.push(Rival { mistake: :wrong_order, changes: history.moved(truth, from, to) })
      }
    }
  }

  for turn, each in truth {
    found.push(Rival { mistake: :missed_change, changes: history.without(truth, turn) })
    for other in with_a_letter_missed(each) {
      found.push(replacing(truth, turn, other, :missed_change))
    }
  }

  for turn, each in truth {
    // To give a setting to a change that happens everywhere is to miss some of its work.
    is_everywhere = each.left is :anything and each.right is :anything
    mistake: Mistake = if is_everywhere { :missed_change } else { :wrong_setting }
    for other in in_other_settings(each) { found.push(replacing(truth, turn, other, mistake)) }

    if with_whole_class_lost(each) is some(other) {
      found.push(replacing(truth, turn, other, :lost_too_much))
    }
  }

  found
}

// The guesses that come most easily: one change is left out, or is put anywhere in the order, in
// its own setting or in one that names no letter.
pub fn first_guesses(truth: [Change]) -> List<Theory> {
  var found = List<Theory>()
  for turn, rule in truth {
    found.push(history.without(truth, turn))
    guesses = broad.flat_map(left => broad.map(right => Change { ..rule, left, right }))
    for guess in guesses + [copy rule] {
      reworded = replacing(truth, turn, guess, :wrong_setting).changes
      for to in 0..truth.size { found.push(history.moved(reworded, turn, to)) }
    }
  }

  found
}

fn replacing(truth: [Change], turn: Size, other: Change, mistake: Mistake) -> Rival {
  var changes = copy truth
  changes[turn] = other
  Rival { mistake, changes }
}

fn with_a_letter_missed(rule: Change) -> List<Change> {
  rule.shifts.map(missed => Change { ..rule, shifts: rule.shifts.filter(shift => shift != missed) })
}

fn in_other_settings(rule: Change) -> List<Change> {
  var others = List<Change>()
  for context in broad {
    others.push(Change { ..rule, left: context })
    others.push(Change { ..rule, right: context })
    for right in broad { others.push(Change { ..rule, left: context, right }) }
  }

  // One letter may seem to be the cause, or a part of it.
  for letter in alphabet.bytes {
    single: Context = :one_of([letter])
    others.push(Change { ..rule, left: single, right: :anything })
    others.push(Change { ..rule, left: :anything, right: single })
    others.push(Change { ..rule, left: single })
    others.push(Change { ..rule, right: single })
    if rule.left is :one_of(causes) {
      others.push(Change { ..rule, left: :one_of(causes + [letter]) })
    }

    if rule.right is :one_of(causes) {
      others.push(Change { ..rule, right: :one_of(causes + [letter]) })
    }
  }

  others
}
