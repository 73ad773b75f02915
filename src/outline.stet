// Lists the outlines that a theory of a street's new changes could have. Between them, `likely` and
// `unlikely` have every result that a slate could give each letter that's been seen to change.
import ./change { Change, Shift, alphabet, count_of, with_whole_class_lost }
import ./history { Pair }

// What becomes of each letter, in a group for each change, the earlier first. The groups have no
// settings yet, and no places among the notebook's changes.
pub type Outline = List<Change>

// These start from the truth. A letter gets its true result or one that passes for it, and a lost
// letter may be taken for its whole class.
pub fn likely(notebook: [Change], new_changes: [Change], examples: [Pair]) -> List<Outline> {
  likely_shifts(seen_shifts(new_changes, examples), notebook)
    .flat_map(shifts => groupings(shifts, new_changes.size))
    .flat_map(widened)
}

// These start from the alphabet, and have whatever other results the examples don't rule out.
pub fn unlikely(notebook: [Change], new_changes: [Change], examples: [Pair]) -> List<Outline> {
  seen = seen_shifts(new_changes, examples)
  tried = likely_shifts(seen, notebook)
  possible_shifts(seen.map(shift => shift.from), notebook.flat_map(rule => rule.shifts), examples)
    .filter(shifts => not tried.has(shifts))
    .flat_map(shifts => groupings(shifts, new_changes.size))
    .filter(groups => groups.all(can_be_written))
}

fn seen_shifts(changes: [Change], examples: [Pair]) -> List<Shift> {
  changes.flat_map(rule => rule.shifts).filter(shift => is_seen_to_change(shift.from, examples))
}

// This is rule 7's meaning, in NOTES.md.
fn is_seen_to_change(letter: u8, examples: [Pair]) -> Bool {
  examples.any(pair => count_of(letter, pair.modern) < count_of(letter, pair.word))
}

// Every way to keep each shift, or send it on a detour to the same result.
// "n is lost at the end" can pass for "n becomes o at the end", if a later change takes that o.
fn likely_shifts(shifts: [Shift], notebook: [Change]) -> List<List<Shift>> {
  all_shifts = shifts + notebook.flat_map(rule => rule.shifts)
  var ways: List<List<Shift>> = [[]]
  for shift in shifts {
    var routes: List<Shift> = [shift], done = 0
    while done < routes.size {
      target = routes[done].to
      for other in all_shifts.filter(each => each.to == target and each.from != shift.from) {
        routes.push_unique(Shift { from: shift.from, to: other.from })
      }

      done += 1
    }

    ways = ways.flat_map(way => routes.map(route => way + [route]))
  }

  ways
}

// Every way to give each of the `open` letters a result that the examples don't rule out, whatever
// the truth is. `settled` has the other letters' shifts.
fn possible_shifts(open: [u8], settled: [Shift], examples: [Pair]) -> List<List<Shift>> {
  if not examples.all(pair => can_line_up(pair.word, pair.modern, open, settled)) { return [] }
  from = open.first() else return [[]]
  var shifts = alphabet.bytes.map(to => Shift { from, to })
  shifts.push(Shift { from, to: none })
  shifts.flat_map(shift => {
    possible_shifts(open[1..], settled + [shift], examples).map(rest => [shift] + rest)
  })
}

// Whether the word could end as `modern`, if each letter could pick and choose among the shifts.
fn can_line_up(word: [u8], modern: [u8], open: [u8], shifts: [Shift]) -> Bool {
  letter = word.first() else return modern.is_empty()
  (modern.first() is some(kept)
      and can_end_as(letter, kept, open, shifts)
      and can_line_up(word[1..], modern[1..], open, shifts))
    or (can_end_as(letter, none, open, shifts) and can_line_up(word[1..], modern, open, shifts))
}

// No letter has two shifts, so it has one path to follow. An open letter can end as anything.
fn can_end_as(letter: u8, end: u8?, open: [u8], shifts: [Shift]) -> Bool {
  var now = letter
  for _ in 0..=shifts.size {
    if now == end or open.has(now) { return true }
    shift = shifts.first_where(each => each.from == now) else return false
    now = shift.to else return end is none
  }

  false
}

// Each way to make one change of the shifts, or two if `most` allows it, the earlier first.
fn groupings(shifts: [Shift], most: Size) -> List<Outline> {
  var found = List<Outline>()
  for chosen in 1..2.pow(shifts.size) {
    var first = Change { shifts: [] }, second = Change { shifts: [] }
    for at, shift in shifts {
      if (chosen >> at) % 2 == 1 { first.shifts.push(shift) } else { second.shifts.push(shift) }
    }

    if second.shifts.is_empty() {
      found.push([first])
    } else if most > 1 {
      found.push([first, second])
    }
  }

  found
}

// A line on the slate loses all of its letters or none.
fn can_be_written(group: Change) -> Bool {
  group.shifts.all(shift => shift.to is none) or group.shifts.all(shift => shift.to is not none)
}

fn widened(groups: Outline) -> List<Outline> {
  var ways: List<Outline> = [[]]
  for group in groups {
    ways = ways.flat_map(way => as_seen_or_wider(group).map(each => way + [each]))
  }

  ways
}

fn as_seen_or_wider(group: Change) -> List<Change> {
  whole = with_whole_class_lost(group) else return [group]
  if group.shifts.all(shift => whole.shifts.has(shift)) { [group, whole] } else { [group] }
}
