import ./change { spell }
import ./history { modern, needs, order_matters, steps }
import ./model
import ./reading { read_change }
import ./wording { describe }

test "every chain has a word that takes all three steps, each opened by the last" {
  words = ["kelta", "lodon", "mates", "male", "gahi", "aseta", "pawu", "sukam"]
  moderns = ["cinta", "lot", "masi", "mou", "ji", "hata", "fu", "sucen"]
  at = each(0..chains.size)
  expect spell(modern(chains[at], words[at])) == moderns[at]
  expect steps(chains[at], words[at]).size == 3
  expect not needs(chains[at][1..], words[at], 0) and not needs(chains[at][2..], words[at], 0)
}

test "in every feeding pair, the second change can depend on the first" {
  words = ["lama", "latu", "lade", "iwa", "duna", "tona", "alfa", "arda"]
  at = each(0..feeding_pairs.size)
  expect needs(feeding_pairs[at], words[at], 1) and not needs(feeding_pairs[at][1..], words[at], 0)
}

test "in every late pair, the first change can miss what the second makes" {
  words = ["anta", "ansa", "arfa", "ata", "apa", "aka", "fana", "tal"]
  at = each(0..late_pairs.size)
  expect not needs(late_pairs[at], words[at], 0) and order_matters(late_pairs[at], words[at], 0, 1)
}

test "a lineage has each role once, in its thread's order, and no letter twice" (number: u16) {
  var rng = random.new(number)
  lineage = draw(number, edit rng) else return
  expect lineage.cast.size == Role.all.size
  expect lineage.turn(:chain_start) < lineage.turn(:chain_middle) < lineage.turn(:chain_end)
  expect lineage.turn(:feeder) < lineage.turn(:fed) and lineage.turn(:early) < lineage.turn(:late)

  sources = lineage.history().flat_map(each => each.sources())
  expect Set.of(sources).size == sources.size
}

test "every chain can begin a lineage" {
  number = each(1..=chains.size)
  var rng = random.new(1)
  expect draw(number, edit rng) is not none
}

test "the notebook's sentence for each change in the catalogue is read back as that change" {
  for rule in each(chains + feeding_pairs + late_pairs + lone_changes) {
    expect read_change(describe(rule)) == rule
  }
}

// With no letter twice in a lineage, this makes the slate's remarks true of every village.
test "each change in the catalogue has a plain setting, and its thread has no letter twice" {
  thread = each(chains + feeding_pairs + late_pairs + lone_changes)
  sources = thread.flat_map(rule => rule.sources())
  expect thread.all(rule => model.is_plain(rule)) and Set.of(sources).size == sources.size
}
