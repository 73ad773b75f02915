// Chooses the examples to leave out of a finished village.
import ./above_water
import ./history
import ./theories
import ./village { Village }

// They can differ only in which last examples are left out, and for how long.
pub spec fn is_same_village(one: Village, other: Village) -> Bool {
  one.history == other.history
    and one.streets.size == other.streets.size
    and every at, street in one.streets {
      street.signs == other.streets[at].signs and street.examples == other.streets[at].examples
    }
}

// Each street's last example is left out until the player reaches a street whose signs need it.
pub fn thinned(full: Village) -> Village {
  claim is_same_village(result, full)

  var thin = copy full
  for depth in 0..full.streets.size {
    // The higher streets go first, so a street keeps its own example sooner than bring one back.
    for higher in 0..depth + 1 {
      was_seen = higher < depth and thin.streets[higher].last_shown_from < depth
      if not was_seen and leaving_out(thin, higher, depth) is some(thinner) { thin = thinner }
    }
  }

  thin
}

// The village in which a player at `depth` lacks the last example of the street at `higher`.
// Returns none if a sign at that depth would then be unfair, or open to doubt.
fn leaving_out(village: Village, higher: Size, depth: Size) -> Village? {
  require higher <= depth < village.streets.size

  var streets = copy village.streets
  streets[higher].last_shown_from = depth + 1
  thinner = try Village.of(village.history, streets)
  if is_settled(thinner, depth) { thinner } else { none }
}

// Whether each theory that follows the notebook and fits the examples names this street's signs.
fn is_settled(village: Village, depth: Size) -> Bool {
  notebook = above_water.noted_changes(village, depth)
  verdict = theories.judge(
    notebook,
    above_water.changes(village, depth).filter(rule => not notebook.has(rule)),
    above_water.examples(village, depth),
    history.pairs(village.history, village.streets[depth].signs),
  )

  verdict is :settled
}
