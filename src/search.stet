// Fills a theory's outline in, by trying each of its changes in each plain setting and at each
// place among the notebook's.
import ./change { Change, Shift, Word, count_of }
import ./history { Pair, Theory }
import ./outline { Outline }
import ./setting

// The theories that fit the examples, and add one of these outlines to the notebook. Where several
// of an outline's do the same to every example and sign, one stands for them all.
pub fn fitting(
  notebook: [Change],
  outlines: [Outline],
  examples: [Pair],
  signs: [Pair],
) -> List<Theory> {
  var found = List<Theory>()
  for groups in outlines {
    var search = Search { examples }
    search.extend([], (examples + signs).map(pair => pair.word), notebook, groups)
    found.extend(search.found)
  }

  found
}

// `tried` has how many notes and groups were left, and the words' forms, at each point so far.
type Search {
  examples: [Pair],
  tried: Set<(Size, Size, List<Word>)> = Set(),
  found: List<Theory> = [],
}

// Finishes a theory in every way, with the rest of the notes and of the outline's groups. `forms`
// are the examples and then the signs, as the theory has left them so far.
fn Search.extend(edit self, theory: [Change], forms: [Word], notes: [Change], groups: [Change]) {
  if not @tried.add((notes.size, groups.size, copy forms)) { return }
  if notes.is_empty() and groups.is_empty() { return @found.push(copy theory) }

  if notes.first() is some(note) {
    later = (notes[1..] + groups).flat_map(rule => rule.shifts)
    if @advance(forms, note, later) is some(next) {
      @extend(theory + [note], next, notes[1..], groups)
    }
  }

  group = groups.first() else return
  later = (notes + groups[1..]).flat_map(each => each.shifts)
  for rule in setting.each_plain(group, forms) {
    if @advance(forms, rule, later) is some(next) {
      @extend(theory + [copy rule], next, notes, groups[1..])
    }
  }
}

// The forms after one more change, or none if the later shifts couldn't then put an example right.
fn Search.advance(self, forms: [Word], rule: Change, later: [Shift]) -> List<Word>? {
  var next = List<Word>()
  for at, form in forms {
    after = rule.apply(form)
    if @examples.get(at) is some(pair) and not can_balance(after, pair.modern, later) {
      return none
    }

    next.push(after)
  }

  next
}

// Some shift has to take each letter that the form has too many of, and make each that it lacks.
// This runs at every step, so it only counts letters, where outline.stet's `can_line_up` also goes
// by their order. Both just save work, and neither rules out a theory that fits.
fn can_balance(form: [u8], modern: [u8], shifts: [Shift]) -> Bool {
  if form == modern { return true }
  not shifts.is_empty()
    and form.all(letter => {
      count_of(letter, form) <= count_of(letter, modern) or shifts.any(each => each.from == letter)
    })
    and modern.all(letter => {
      count_of(letter, modern) <= count_of(letter, form) or shifts.any(each => each.to == letter)
    })
}
