// What a player at some depth has to go on: the examples above water, and the changes that they
// show.
import ./change { Change, Word }
import ./history { Pair, descendant }
import ./village { Village }

// It's on the player's street or a higher one, isn't left out, and has its true modern form.
pub spec fn is_example(village: Village, depth: Int, pair: Pair) -> Bool {
  pair.modern == descendant(village.history, pair.word) and any higher in 0..village.streets.size {
    higher <= depth and village.streets[higher].examples_at(depth).has(pair.word)
  }
}

// The old forms of each street's examples, from the highest street down.
pub fn words_by_street(village: Village, depth: Size) -> List<List<Word>> {
  require depth < village.streets.size
  claim result.size == depth + 1
  claim every at, words in result { words == village.streets[at].examples_at(depth) }

  village.streets[..depth + 1].map(street => copy street.examples_at(depth))
}

// The newest street's come first, since those are at the top of the screen.
pub fn examples(village: Village, depth: Size) -> List<Pair> {
  require depth < village.streets.size
  claim every pair in result { is_example(village, depth, pair) }

  history.pairs(
    village.history,
    words_by_street(village, depth).reversed().flat_map(words => words),
  )
}

// The changes that the examples show, the earliest first.
pub fn changes(village: Village, depth: Size) -> List<Change> {
  shown_by(village, words_by_street(village, depth))
}

// Those that the higher streets' examples show, which are in the notebook when the player arrives.
pub fn noted_changes(village: Village, depth: Size) -> List<Change> {
  shown_by(village, words_by_street(village, depth)[..depth])
}

fn shown_by(village: Village, streets: [List<Word>]) -> List<Change> {
  var shown = List<Change>()
  for turn, rule in village.history {
    if streets.any(words => words.any(word => history.shows(village.history, word, turn))) {
      shown.push(rule)
    }
  }

  shown
}

// An example that hard mode brings back, and the depth of the street that it belongs to.
pub data Return { depth: Size, example: Pair }

// The examples of higher streets that a player has at this depth, and lacked on the street before.
pub fn returns(village: Village, depth: Size) -> List<Return> {
  require depth < village.streets.size

  var found = List<Return>()
  for higher, street in village.streets[..depth] {
    gained = street.examples_at(depth)[street.examples_at(depth - 1).size..]
    for example in history.pairs(village.history, gained) {
      found.push(Return { depth: higher, example })
    }
  }

  found
}
