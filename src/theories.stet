// Judges whether a street's examples settle its signs, as rule 7 of NOTES.md asks. The notebook
// gives the higher streets' changes, and a theory can have all of this street's wrong.
import ./change { Change, Shift, Word }
import ./history { Pair, Theory }
import ./rivals
import ./setting

pub type Verdict =
  // No theory that rule 7 covers fits every example and misnames a sign.
  | settled
  // These do. There may be more, so judge again after adding an example.
  | in_doubt(List<Theory>)
  // No likely theory fits at all, as when a shift's only example hides it behind another change.
  | unexplained

pub fn judge(
  notebook: [Change],
  new_changes: [Change],
  examples: [Pair],
  signs: [Pair],
) -> Verdict {
  require new_changes.size is 1 | 2

  shown = new_changes.flat_map(rule => rule.shifts).filter(shift => is_shown(shift, examples))
  likely = with_detours(shown, notebook)
  widely = likely.flat_map(shifts => groupings(shifts, new_changes.size)).flat_map(widened)
  found = fitting(notebook, widely, examples, signs)
  if found.is_empty() { return :unexplained }

  // A village's examples are picked to refute this list. So the unlikely theories wait until it's
  // empty, and have no say in the words of a village that refutes them anyway.
  verdict = verdict_on(found, signs)
  if verdict is not :settled { return verdict }

  noted = notebook.flat_map(rule => rule.shifts)
  unlikely = possible_shifts(shown.map(shift => shift.from), noted, examples)
    .filter(shifts => not likely.has(shifts))
    .flat_map(shifts => groupings(shifts, new_changes.size))
    .filter(groups => groups.all(can_be_written))
  verdict_on(fitting(notebook, unlikely, examples, signs), signs)
}

// The theories that fit the examples, and add one of these lists of groups to the notebook.
fn fitting(
  notebook: [Change],
  ways: [List<Change>],
  examples: [Pair],
  signs: [Pair],
) -> List<Theory> {
  var found = List<Theory>()
  for groups in ways {
    var search = Search { examples }
    search.extend([], (examples + signs).map(pair => pair.word), notebook, groups)
    found.extend(search.found)
  }

  found
}

fn verdict_on(fitting_theories: [Theory], signs: [Pair]) -> Verdict {
  misnaming = fitting_theories.filter(theory => not signs.all(sign => sign.fits(theory)))
  if misnaming.is_empty() { :settled } else { :in_doubt(misnaming) }
}

fn is_shown(shift: Shift, examples: [Pair]) -> Bool {
  examples.any(pair => count_of(shift.from, pair.modern) < count_of(shift.from, pair.word))
}

// "n is lost at the end" can pass for "n becomes o at the end", if a later change takes that o.
fn with_detours(shifts: [Shift], notebook: [Change]) -> List<List<Shift>> {
  all_shifts = shifts + notebook.flat_map(rule => rule.shifts)
  var ways: List<List<Shift>> = [[]]
  for shift in shifts {
    var routes: List<Shift> = [shift], done = 0
    while done < routes.size {
      target = routes[done].to
      for other in all_shifts.filter(each => each.to == target and each.from != shift.from) {
        routes.push_unique(Shift { from: shift.from, to: other.from })
      }

      done += 1
    }

    ways = ways.flat_map(way => routes.map(route => way + [route]))
  }

  ways
}

// Every way to give each of the `open` letters a result that the examples don't rule out, whatever
// the truth is. `settled` has the other letters' shifts.
fn possible_shifts(open: [u8], settled: [Shift], examples: [Pair]) -> List<List<Shift>> {
  if not examples.all(pair => can_line_up(pair.word, pair.modern, open, settled)) { return [] }
  from = open.first() else return [[]]
  var shifts = rivals.alphabet.bytes.map(to => Shift { from, to })
  shifts.push(Shift { from, to: none })
  shifts.flat_map(shift => {
    possible_shifts(open[1..], settled + [shift], examples).map(rest => [shift] + rest)
  })
}

// Whether the word could end as `modern`, if each letter could pick and choose among the shifts.
fn can_line_up(word: [u8], modern: [u8], open: [u8], shifts: [Shift]) -> Bool {
  letter = word.first() else return modern.is_empty()
  (modern.first() is some(kept)
      and can_end_as(letter, kept, open, shifts)
      and can_line_up(word[1..], modern[1..], open, shifts))
    or (can_end_as(letter, none, open, shifts) and can_line_up(word[1..], modern, open, shifts))
}

// No letter has two shifts, so it has one path to follow. An open letter can end as anything.
fn can_end_as(letter: u8, end: u8?, open: [u8], shifts: [Shift]) -> Bool {
  var now = letter
  for _ in 0..=shifts.size {
    if now == end or open.has(now) { return true }
    shift = shifts.first_where(each => each.from == now) else return false
    now = shift.to else return end is none
  }

  false
}

// Each way to make one change of the shifts, or two if `most` allows it, the earlier first.
fn groupings(shifts: [Shift], most: Size) -> List<List<Change>> {
  var found = List<List<Change>>()
  for chosen in 1..2.pow(shifts.size) {
    var first = Change { shifts: [] }, second = Change { shifts: [] }
    for at, shift in shifts {
      if (chosen >> at) % 2 == 1 { first.shifts.push(shift) } else { second.shifts.push(shift) }
    }

    if second.shifts.is_empty() {
      found.push([first])
    } else if most > 1 {
      found.push([first, second])
    }
  }

  found
}

// A line on the slate loses all of its letters or none.
fn can_be_written(group: Change) -> Bool {
  group.shifts.all(shift => shift.to is none) or group.shifts.all(shift => shift.to is not none)
}

fn widened(groups: List<Change>) -> List<List<Change>> {
  var ways: List<List<Change>> = [[]]
  for group in groups {
    ways = ways.flat_map(way => as_seen_or_wider(group).map(each => way + [each]))
  }

  ways
}

fn as_seen_or_wider(group: Change) -> List<Change> {
  whole = rivals.with_whole_class_lost(group) else return [group]
  if group.shifts.all(shift => whole.shifts.has(shift)) { [group, whole] } else { [group] }
}

// `tried` has how many notes and groups were left, and the words' forms, at each point so far.
type Search {
  examples: [Pair],
  tried: Set<(Size, Size, List<Word>)> = Set(),
  found: List<Theory> = [],
}

// Finishes a theory in every way, with the rest of the notes and of the groups. `forms` are the
// examples and then the signs, as the theory has left them so far.
fn Search.extend(edit self, theory: [Change], forms: [Word], notes: [Change], groups: [Change]) {
  if not @tried.add((notes.size, groups.size, copy forms)) { return }
  if notes.is_empty() and groups.is_empty() { return @found.push(copy theory) }

  if notes.first() is some(note) {
    later = (notes[1..] + groups).flat_map(rule => rule.shifts)
    if @advance(forms, note, later) is some(next) {
      @extend(theory + [note], next, notes[1..], groups)
    }
  }

  group = groups.first() else return
  later = (notes + groups[1..]).flat_map(each => each.shifts)
  for rule in setting.each_plain(group, forms) {
    if @advance(forms, rule, later) is some(next) {
      @extend(theory + [copy rule], next, notes, groups[1..])
    }
  }
}

// The forms after one more change, or none if the later shifts couldn't then put an example right.
fn Search.advance(self, forms: [Word], rule: Change, later: [Shift]) -> List<Word>? {
  var next = List<Word>()
  for at, form in forms {
    after = rule.apply(form)
    if @examples.get(at) is some(pair) and not can_become(after, pair.modern, later) { return none }
    next.push(after)
  }

  next
}

// Some shift has to take each letter that the form has too many of, and make each that it lacks.
fn can_become(form: [u8], modern: [u8], shifts: [Shift]) -> Bool {
  if form == modern { return true }
  not shifts.is_empty()
    and form.all(letter => {
      count_of(letter, form) <= count_of(letter, modern) or shifts.any(each => each.from == letter)
    })
    and modern.all(letter => {
      count_of(letter, modern) <= count_of(letter, form) or shifts.any(each => each.to == letter)
    })
}

fn count_of(letter: u8, word: [u8]) -> Size { word.count(each => each == letter) }
