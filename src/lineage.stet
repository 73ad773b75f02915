// Draws a village's history from a catalogue of changes like those of real languages.
import random { Rng }
import ./change { Change, becomes, lost, one_of }

// The part that a change plays in the puzzle, and the street that reveals it, counted from 0. The
// chain is revealed backward, so each discovery reaches further into the past.
pub table Role | street: Size {
  chain_start  | 5
  chain_middle | 2
  chain_end    | 0
  feeder       | 3
  fed          | 3
  early        | 1
  late         | 4
  lone         | 1
}

// Each change of a chain makes the setting that the next one needs, as in kelta, kenta, kinta,
// cinta.
const chains: List<List<Change>> = [
  [
    becomes("l", "n", right: :consonant),
    becomes("e", "i", right: one_of("mn")),
    becomes("k", "c", right: one_of("i")),
  ],
  [lost("n", right: :edge), lost("o", right: :edge), becomes("bdg", "ptk", right: :edge)],
  [lost("s", right: :edge), becomes("e", "i", right: :edge), becomes("t", "s", right: one_of("i"))],
  [lost("e", right: :edge), becomes("l", "u", right: :edge), becomes("a", "o", right: one_of("u"))],
  [lost("h", :vowel, :vowel), lost("a", right: one_of("i")), becomes("g", "j", right: one_of("i"))],
  [lost("a", left: :edge), becomes("s", "h", left: :edge), becomes("e", "a", left: one_of("h"))],
  [lost("w", :vowel, :vowel), lost("a", right: one_of("u")), becomes("p", "f", right: one_of("u"))],
  [
    becomes("m", "n", right: :edge),
    becomes("a", "e", right: one_of("n")),
    becomes("kg", "cj", right: one_of("e")),
  ],
]

// The first change makes the setting that the second one needs.
const feeding_pairs: List<List<Change>> = [
  [lost("a", right: :edge), becomes("m", "n", right: :edge)],
  [lost("u", right: :edge), lost("t", right: :edge)],
  [lost("e", right: :edge), becomes("bdg", "ptk", right: :edge)],
  [lost("i", left: :edge), becomes("w", "v", left: :edge)],
  [becomes("u", "i"), becomes("d", "z", right: one_of("i"))],
  [becomes("o", "u"), becomes("t", "c", right: one_of("u"))],
  [becomes("l", "u", right: :consonant), becomes("fs", "vz", :vowel, :vowel)],
  [lost("r", right: :consonant), becomes("d", "l", :vowel, :vowel)],
]

// The second change makes just what the first one acted on, but by then the first is over.
const late_pairs: List<List<Change>> = [
  [becomes("ptk", "bdg", :vowel, :vowel), lost("mn", right: :consonant)],
  [becomes("s", "r", :vowel, :vowel), lost("n", right: :consonant)],
  [becomes("f", "v", :vowel, :vowel), lost("r", right: :consonant)],
  [becomes("d", "r", :vowel, :vowel), becomes("t", "d", :vowel, :vowel)],
  [becomes("b", "v", :vowel, :vowel), becomes("p", "b", :vowel, :vowel)],
  [becomes("g", "y", :vowel, :vowel), becomes("k", "g", :vowel, :vowel)],
  [lost("h", left: :edge), becomes("f", "h", left: :edge)],
  [becomes("o", "u"), becomes("a", "o", right: one_of("lr"))],
]

const lone_changes: List<List<Change>> = [
  [becomes("w", "v")],
  [becomes("y", "j", left: :edge)],
  [becomes("p", "f", left: :edge)],
  [becomes("r", "l", right: :edge)],
  [becomes("i", "e", right: :edge)],
  [becomes("u", "o", right: one_of("lr"))],
  [becomes("s", "h", right: :consonant)],
]

pub data Cast { role: Role, change: Change }

// The changes, the earliest first.
pub data Lineage { cast: List<Cast> }

pub fn Lineage.history(self) -> List<Change> { @cast.map(each => each.change) }

pub fn Lineage.turn(self, role: Role) -> Size {
  @cast.find_where(each => each.role == role) else panic("a lineage has every role")
}

// The village's number chooses the chain, so that neighboring villages open differently. No two
// changes act on the same letter, which keeps the examples readable. Returns none if the earlier
// choices leave no room for a later one.
pub fn draw(village_number: Int, edit rng: Rng) -> Lineage? {
  chain = chains[(village_number - 1).floor_mod(chains.size)]
  var threads: List<List<Cast>> = [cast_as(chain, [:chain_start, :chain_middle, :chain_end])]
  threads.push(cast_as(try choose(feeding_pairs, threads, edit rng), [:feeder, :fed]))
  threads.push(cast_as(try choose(late_pairs, threads, edit rng), [:early, :late]))
  threads.push(cast_as(try choose(lone_changes, threads, edit rng), [:lone]))
  Lineage { cast: interleave(threads, edit rng) }
}

fn cast_as(changes: [Change], roles: [Role]) -> List<Cast> {
  require changes.size == roles.size

  List.filled_by(roles.size, i => Cast { role: roles[i], change: changes[i] })
}

fn choose(options: [List<Change>], threads: [List<Cast>], edit rng: Rng) -> List<Change>? {
  taken = threads.flat_map(thread => thread.flat_map(each => each.change.sources()))
  free = options.filter(option => {
    option.all(each => not each.sources().any(letter => taken.has(letter)))
  })

  rng.choice(free)
}

// Merges the threads at random, keeping the order within each.
fn interleave(take threads: List<List<Cast>>, edit rng: Rng) -> List<Cast> {
  var picks = List<Size>()
  for at, thread in threads { picks.grow_by(thread.size, at) }
  rng.shuffle(edit picks)
  picks.map(at => threads[at].remove(0))
}
