// Works a street out as a tireless player would. It's given only what's on the screen, which is the
// notebook, the examples and how many changes are new, and never the true history. It shares only
// the types with the game, so it can find a theory that the code which picks examples overlooks.
import ./change { Change, Context, Shift, Word, becomes, letters, lost, one_of, spell }
import ./model

// An old word and its modern form.
pub type Pair = (Word, Word)

// What one new change does, wherever it may apply.
type Effect = List<Shift>

const vowels = "aeiou"
const consonants = "bcdfghjklmnpqrstvwxyz"
const alphabet = vowels + consonants

// Every setting that has at most one condition on each side, or either of two letters on one.
const settings: List<(Context, Context)> = list_settings()

fn list_settings() -> List<(Context, Context)> {
  var sides: List<Context> = [:anything, :edge, :vowel, :consonant]
  for letter in alphabet.bytes { sides.push(:one_of([letter])) }

  var found = sides.flat_map(left => sides.map(right => (left, right)))
  for at, first in alphabet.bytes {
    for second in alphabet.bytes[at + 1..] {
      found.push((:one_of([first, second]), :anything))
      found.push((:anything, :one_of([first, second])))
    }
  }

  found
}

// Each way to name the signs, by a theory that fits every example. A theory is the notebook with
// new changes, up to two as `new_changes` says, in any settings and at any places in its order.
pub fn readings(
  notebook: [Change],
  new_changes: Size,
  examples: [Pair],
  signs: [Word],
) -> Set<List<Word>> {
  require new_changes is 1 | 2

  var found = Set<List<Word>>()
  for shifts in possible_shifts(notebook, examples) {
    for effects in groupings(shifts).filter(effects => effects.size <= new_changes) {
      found.add_all(readings_by(notebook, effects, examples, signs))
    }
  }

  found
}

fn tally(word: [u8], letter: u8) -> Size { word.count(each => each == letter) }

// Each way to say what became of the letters that go missing and that the notebook doesn't mention.
fn possible_shifts(notebook: [Change], examples: [Pair]) -> List<List<Shift>> {
  noted = notebook.flat_map(rule => rule.shifts.map(shift => shift.from))
  missing = alphabet.bytes.filter(letter => {
    not noted.has(letter) and examples.any(pair => tally(pair.1, letter) < tally(pair.0, letter))
  })

  var fates: List<u8?> = [none], ways: List<List<Shift>> = [[]]
  for letter in alphabet.bytes { fates.push(letter) }
  for from in missing {
    losing = examples.filter(pair => tally(pair.1, from) < tally(pair.0, from))
    possible = fates.filter(fate => {
      (fate is some(to) and to != from and missing.has(to))
        or losing.any(pair => leaves_a_trace(fate, pair, notebook))
    })

    ways = ways.flat_map(way => possible.map(to => way + [Shift { from, to }]))
  }

  ways
}

// Whether the word gained this letter, or what the notebook could have made of it.
fn leaves_a_trace(fate: u8?, pair: Pair, notebook: [Change]) -> Bool {
  letter = fate else return pair.1.size < pair.0.size
  if tally(pair.1, letter) > tally(pair.0, letter) { return true }
  any turn in 0..notebook.size {
    notebook[turn].shifts.any(shift => {
      shift.from == letter and leaves_a_trace(shift.to, pair, notebook[turn + 1..])
    })
  }
}

// Each way to share the shifts between one change or two, the earlier first.
fn groupings(shifts: [Shift]) -> List<List<Effect>> {
  var splits: List<(Effect, Effect)> = [([], [])], found = List<List<Effect>>()
  for shift in shifts {
    splits = splits.map(split => (split.0 + [shift], split.1))
      + splits.map(split => (split.0, split.1 + [shift]))
  }

  for (first, second) in splits.filter(split => not split.0.is_empty()) {
    for earlier in generalized(first) {
      if second.is_empty() {
        found.push([earlier])
      } else {
        for later in generalized(second) { found.push([earlier, later]) }
      }
    }
  }

  found
}

// Where vowels are lost it may be that any vowel is, and likewise for consonants.
fn generalized(effect: Effect) -> List<Effect> {
  var found: List<Effect> = [effect]
  for class in [vowels, consonants] {
    if effect.all(shift => shift.to is none and class.has(shift.from)) {
      found.push(class.bytes.map(from => Shift { from, to: none }))
    }
  }

  found
}

// Tries the first effect at each place and in each setting, and leaves the rest to a deeper call.
fn readings_by(
  notebook: [Change],
  effects: [Effect],
  examples: [Pair],
  signs: [Word],
) -> Set<List<Word>> {
  var found = Set<List<Word>>()
  if not examples.all(pair => could_fit(notebook, effects, pair)) { return found }
  if effects.is_empty() {
    return Set.of([signs.map(sign => model.evolve(notebook, sign))])
  }

  for place in 0..=notebook.size {
    (earlier, later) = (notebook[..place], notebook[place..])
    pairs = examples.map(pair => (model.evolve(earlier, pair.0), pair.1))
    names = signs.map(sign => model.evolve(earlier, sign))
    allowed = pairs.map(pair => {
      outcomes(effects[0], pair.0).filter(form => could_fit(later, effects[1..], (form, pair.1)))
    })

    if allowed.any(forms => forms.is_empty()) { continue }

    // Many settings do just the same to these words.
    var results = Set<(List<Pair>, List<Word>)>()
    for (left, right) in settings {
      rule = [Change { shifts: effects[0], left, right }]
      if every at in 0..pairs.size { allowed[at].has(model.evolve(rule, pairs[at].0)) } {
        changed = pairs.map(pair => (model.evolve(rule, pair.0), pair.1))
        results.add((changed, names.map(name => model.evolve(rule, name))))
      }
    }

    for result in results {
      found.add_all(readings_by(later, effects[1..], result.0, result.1))
    }
  }

  found
}

// Whether the example would fit if each effect could pick and choose among the word's letters.
fn could_fit(notebook: [Change], effects: [Effect], pair: Pair) -> Bool {
  if effects.is_empty() { return model.evolve(notebook, pair.0) == pair.1 }
  any place in 0..notebook.size + 1 {
    outcomes(effects[0], model.evolve(notebook[..place], pair.0))
      .any(form => { could_fit(notebook[place..], effects[1..], (form, pair.1)) })
  }
}

// The word with the effect applied to each choice of its letters.
pub fn outcomes(effect: Effect, word: [u8]) -> List<Word> {
  var forms: List<Word> = [[]]
  for letter in word {
    kept = forms.map(form => form + [letter])
    forms = match effect.first_where(shift => shift.from == letter) {
      some(Shift { to: some(to), .. }) => kept + forms.map(form => form + [to])
      some(_) => kept + forms
      none => kept
    }
  }

  forms
}

// The examples are written as in "kira>cira kano>kano".
fn names_for(sign: Str, notebook: [Change], new_changes: Size, examples: Str) -> List<Text> {
  pairs = examples.words().map(pair => {
    (letters(pair.cut('>').0), letters(pair.cut('>').1 else panic("a pair has two words")))
  })

  readings(notebook, new_changes, pairs, [letters(sign)]).map(names => spell(names[0])).sorted()
}

test "the solver leaves a name open until the examples settle it" {
  expect names_for("kika", [], 1, "kira>cira") == ["cica", "cika"]
  expect names_for("kika", [], 1, "kira>cira kano>kano") == ["cika"]
  expect names_for("kika", [], 1, "kira>cira kira>kira") == []
}

test "the solver tries each order, with the notebook's changes and between new ones" {
  softening: List<Change> = [becomes("k", "c", right: one_of("i"))]
  expect names_for("kela", softening, 1, "mela>mila tepo>tipo sed>sid nef>nif") == ["cila", "kila"]
  expect names_for("kela", softening, 1, "mela>mila kelo>cilo") == ["cila"]
  expect names_for("kela", [], 2, "mela>mila kira>cira kano>kano").has(each("cila", "kila"))
}

test "the solver tries a lost letter's whole class, and a change by way of a noted one" {
  expect names_for("lama", [], 1, "lame>lam").has(each("lama", "lam"))
  expect names_for("tero", [lost("o", right: :edge)], 1, "lame>lam").has("tor")
}

// These are the examples that village 21 once had on its first two streets.
test "the solver sees that f may become v everywhere, before p becomes f at the start" {
  notebook: List<Change> = [becomes("g", "j", right: one_of("i"))]
  examples = "bipika>bipika pikab>fikab wafoko>wavoko pinsa>finsa gabad>gabad tefaso>tevaso "
    + "pamowa>famowa gika>jika bigib>bijib gisa>jisa remegi>remeji gobage>gobage"
  expect names_for("fabofe", notebook, 2, examples).has(each("fabove", "vabove"))
}
