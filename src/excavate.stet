// Makes the village that has a given number, by picking signs and examples for each street.
import random { Rng }
import ./change { Change, Word }
import ./history { Pair, Theory }
import ./lexicon { Entry }
import ./lineage { Lineage, Role }
import ./rivals
import ./theories { Verdict }
import ./village { Street, Village }

pub type Number = Int where it >= 1

// Enough that even a chain's rare words turn up.
const words_to_coin = 20_000

// These let a street's examples fit on the screen together.
pub const max_example_size = 6
pub const max_examples = 10

const min_examples = 5

// The first hint takes a line for each of a sign's changes, and has room for no more than this.
const max_sign_changes = 5

// How many words to compare when choosing the one that refutes the most theories.
const shortlist_size = 12

// What a sign has to exercise.
type Lesson =
  | change(Role)
  | feeding(Role, Role)  // the second works only because of the first
  | too_late             // the late change makes what the early one would have taken
  | whole_chain

// The number of changes and of letters are only aims.
data Brief { lesson: Lesson, changes: Size, letters: Size }

fn brief(lesson: Lesson, changes: Size, letters: Size) -> Brief {
  Brief { lesson, changes, letters }
}

// Each street's signs, from easy to hard.
const plan: List<List<Brief>> = [
  [
    brief(:change(:chain_end), 1, 5),
    brief(:change(:chain_end), 1, 6),
    brief(:change(:chain_end), 1, 8),
  ],
  [
    brief(:change(:lone), 1, 6),
    brief(:change(:early), 1, 6),
    brief(:change(:lone), 2, 7),
    brief(:change(:early), 3, 7),
  ],
  [
    brief(:change(:chain_middle), 1, 6),
    brief(:feeding(:chain_middle, :chain_end), 2, 6),
    brief(:change(:chain_middle), 2, 7),
    brief(:feeding(:chain_middle, :chain_end), 3, 8),
  ],
  [
    brief(:change(:fed), 1, 6),
    brief(:change(:feeder), 2, 7),
    brief(:feeding(:feeder, :fed), 2, 7),
    brief(:feeding(:feeder, :fed), 4, 8),
  ],
  [brief(:change(:late), 2, 6), brief(:too_late, 2, 7), brief(:too_late, 4, 8)],
  [brief(:change(:chain_start), 2, 7), brief(:whole_chain, 3, 7), brief(:whole_chain, 5, 9)],
]

// A street, counted from 1.
pub type StreetNumber = Int where 1 <= it <= plan.size

// The same number always gives the same village. Some histories can't make a good puzzle, as when
// one change always hides another, so this draws until one does.
pub fn excavate(number: Number) -> Village {
  for attempt in 0..1000 {
    var rng = random.stream(number, attempt)
    if attempt_village(number, edit rng) is some(made) { return made }
  }

  panic("most histories make a village")
}

fn attempt_village(number: Number, edit rng: Rng) -> Village? {
  drawn = try lineage.draw(number, edit rng)
  changes = drawn.history()
  var dig = Dig { drawn, changes, unused: lexicon.coin(changes, words_to_coin, edit rng) }
  var streets = List<Street>()
  for depth, briefs in plan {
    var signs = List<Word>()
    for each in briefs { signs.push(try dig.take_sign(each, depth)) }

    var examples = try dig.take_examples(signs, streets, depth)
    rng.shuffle(edit examples)
    streets.push(Street { examples, signs })
  }

  Village.of(changes, streets)
}

// A word is taken out of `unused` when it's picked, so no example gives a sign's answer away.
type Dig { drawn: Lineage, changes: List<Change>, unused: List<Entry> }

fn Dig.revealed(self, depth: Size) -> List<Change> {
  @drawn.cast.filter(each => each.role.street <= depth).map(each => each.change)
}

// A word may appear only once every change that it needs is due to be revealed. On the streets
// before the one that introduces order, it also has to come out the same in every order of those
// streets' changes.
fn Dig.is_ready(self, entry: Entry, depth: Size) -> Bool {
  if entry.turns.any(turn => @drawn.cast[turn].role.street > depth) { return false }
  ordering_street = Role.chain_middle.street
  depth >= ordering_street
    or history.always_gives(@revealed(ordering_street - 1), entry.word, entry.modern)
}

fn Dig.can_be_example(self, entry: Entry, depth: Size) -> Bool {
  entry.word.size <= max_example_size and @is_ready(entry, depth)
}

fn Dig.feeds(self, entry: Entry, first: Role, second: Role) -> Bool {
  (earlier, later) = (@drawn.turn(first), @drawn.turn(second))
  entry.turns.has(earlier)
    and entry.turns.has(later)
    and history.feeds(@changes, entry.word, earlier, later)
}

fn Dig.exercises(self, entry: Entry, lesson: Lesson) -> Bool {
  match lesson {
    :change(role) => entry.turns.has(@drawn.turn(role))
    :feeding(first, second) => @feeds(entry, first, second)
    :too_late => entry.turns.has(@drawn.turn(:late))
      and history.order_matters(@changes, entry.word, @drawn.turn(:early), @drawn.turn(:late))
    :whole_chain =>
      @feeds(entry, :chain_start, :chain_middle) and @feeds(entry, :chain_middle, :chain_end)
  }
}

// How far a word is from a brief's aims. A sign is better with a decoy, which is a letter that
// changes in one place and has to be left alone in another.
fn Dig.misfit(self, entry: Entry, aim: Brief) -> Int {
  has_decoy =
    entry.turns.any(turn => @changes[turn].shifts.any(shift => entry.modern.has(shift.from)))
  4 * (entry.turns.size - aim.changes).abs()
    + (entry.word.size - aim.letters).abs()
    + if has_decoy { 0 } else { 2 }
}

fn Dig.take_sign(edit self, aim: Brief, depth: Size) -> Word? {
  fitting = positions(@unused, entry => {
    entry.turns.size <= max_sign_changes
      and @exercises(entry, aim.lesson)
      and @is_ready(entry, depth)
  })

  best = try fitting.min_by(at => @misfit(@unused[at], aim))
  @unused.remove(best).word
}

// Each of the street's new changes is shown by itself. Then examples are added until no theory that
// fits them all, and those of the higher streets, would misread one of the signs.
fn Dig.take_examples(edit self, signs: [Word], higher: [Street], depth: Size) -> List<Word>? {
  roles = Role.all.filter(role => role.street == depth)
  var examples = List<Word>()
  for role in roles + roles { examples.push(try @take_plain_example(role, depth)) }

  // The rivals are quick to list, and once they're refuted there's little left to search.
  slips = @misreading_rivals(signs, @visible(examples, higher), depth)
  if not @refute(slips, edit examples, depth) { return none }
  while examples.size < min_examples {
    examples.push(try @take_plain_example(roles[examples.size % roles.size], depth))
  }

  // This has to come last, since any new example can suggest a new theory.
  loop {
    match @judge(signs, @visible(examples, higher), depth) {
      :settled => return examples
      :in_doubt(standing) => if not @refute(standing, edit examples, depth) { return none }
      :unexplained => return none
    }
  }
}

fn Dig.take_plain_example(edit self, role: Role, depth: Size) -> Word? {
  turn = @drawn.turn(role)
  at = try @unused.find_where(entry => entry.turns == [turn] and @can_be_example(entry, depth))
  @unused.remove(at).word
}

// There's no village yet for above_water.stet to read. This order decides which theory is refuted
// first, so another would give a village other words.
fn Dig.visible(self, examples: [Word], higher: [Street]) -> List<Pair> {
  history.pairs(@changes, examples + higher.flat_map(street => street.examples))
}

// The theories that slip in one way, even about an older change, fit the examples and miss a sign.
fn Dig.misreading_rivals(self, signs: [Word], examples: [Pair], depth: Size) -> List<Theory> {
  asked = history.pairs(@changes, signs)
  rivals.of(@revealed(depth)).map(rival => rival.changes).filter(theory => {
    not asked.all(sign => sign.fits(theory)) and examples.all(example => example.fits(theory))
  })
}

// Goes by the theories that follow the notebook, but may get all of this street's changes wrong.
fn Dig.judge(self, signs: [Word], examples: [Pair], depth: Size) -> Verdict {
  notebook = @drawn.cast.filter(each => each.role.street < depth).map(each => each.change)
  new_changes = @drawn.cast.filter(each => each.role.street == depth).map(each => each.change)
  theories.judge(notebook, new_changes, examples, history.pairs(@changes, signs))
}

// Adds examples until none of the theories fits them. Returns false if there's no room or no word.
fn Dig.refute(
  edit self,
  take standing: List<Theory>,
  edit examples: List<Word>,
  depth: Size,
) -> Bool {
  while not standing.is_empty() {
    if examples.size == max_examples { return false }
    example = @take_refutation(standing, depth) else return false
    standing.retain(theory => example.fits(theory))
    examples.push(example.word)
  }

  true
}

// Takes a word that refutes the first theory and as many others as it can, with few changes to
// distract from that.
fn Dig.take_refutation(edit self, standing: [Theory], depth: Size) -> Pair? {
  var shortlist = List<Size>()
  for at, entry in @unused {
    if @can_be_example(entry, depth) and not pair_of(entry).fits(standing[0]) {
      shortlist.push(at)
      if shortlist.size == shortlist_size { break }
    }
  }

  best = try shortlist.min_by(at => {
    pair = pair_of(@unused[at])
    (standing.count(theory => pair.fits(theory)), @unused[at].turns.size)
  })

  pair_of(@unused.remove(best))
}

fn pair_of(entry: Entry) -> Pair { Pair { word: entry.word, modern: entry.modern } }

fn positions(entries: [Entry], is_wanted: fn(Entry) -> Bool) -> List<Size> {
  var found = List<Size>()
  for at, entry in entries {
    if is_wanted(entry) { found.push(at) }
  }

  found
}
