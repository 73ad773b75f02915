import ./change { becomes, lost, one_of }
import ./wording { describe }

fn refusal(line: Str) -> Text {
  _ = read_change(line) catch e { return e.reason() }
  panic("{line} was accepted")
}

test "a change can have any number of letters, with a singular verb or a plural one" {
  expect read_change("k {each("becomes", "become")} c") == becomes("k", "c")
  expect read_change("b, d {each("becomes", "become")} p, t") == becomes("bd", "pt")
  expect read_change(each("h is lost", "h are lost")) == lost("h")
  expect read_change("m, n, a {each("is", "are")} lost everywhere") == lost("mna")
}

test "the letter a isn't taken for the start of 'a vowel'" {
  expect read_change("k is lost before a") == lost("k", right: one_of("a"))
  expect read_change("k is lost before a or e") == lost("k", right: one_of("ae"))
  expect read_change("a is lost after a and before a vowel") == lost("a", one_of("a"), :vowel)
}

test "capitals, extra spaces, and spaces around commas don't matter" {
  line = each("B,D,G  becomes P,T,K at the end", "  b ,d , g BECOME p ,t,  k At  The End ")
  expect read_change(line) == becomes("bdg", "ptk", right: :edge)
}

test "whatever the notebook could say about a change is read back as that change" {
  sides: List<Context> = [:anything, :edge, :vowel, :consonant, one_of("a"), one_of("lar")]
  (left, right) = (each(sides), each(sides))
  for rule in [
    becomes("a", "z", left, right),
    becomes("ptk", "bdg", left, right),
    lost("h", left, right),
    lost("mn", left, right),
  ] {
    expect read_change(describe(rule)) == rule
  }
}

test "a line can have 70 characters, and no more" {
  line = "k becomes c".pad_end(70)
  expect read_change(line) == becomes("k", "c")
  expect refusal("{line} ") == "A line can have up to 70 characters, and this one has 71."
  expect refusal("é".repeat(70)).starts_with("Expected a letter")
}

test "a refusal says what's wrong" {
  (line, reason) = each(
    ("b, d become p at the end", "The lists are of unequal length: 2 letters can't become 1."),
    ("b becomes p, t", "The lists are of unequal length: 1 letter can't become 2."),
    ("k, k become c, g", "The letter k is changed twice in this line."),
    ("m, n, M are lost", "The letter m is changed twice in this line."),
    ("k turns c", `Expected a comma, "becomes" or "is lost", not "turns c".`),
    ("", "Expected a letter from a to z, but the line ends."),
    ("k becomes ch", `Expected a letter from a to z, not "ch".`),
    ("k becomes é", `Expected a letter from a to z, not "é".`),
    ("k becomes 1", `Expected a letter from a to z, not "1".`),
    ("k becomes c before i.", `Expected a letter from a to z, not "i.".`),
    (
      "k is lost near i",
      `Expected a setting such as "at the start" or "before a vowel", not "near i".`,
    ),
    ("k is lost after i and after e", `Expected "at the end" or "before", not "after e".`),
    ("k is lost at the end and after i", `Expected the line to end, not "and after i".`),
  )

  expect refusal(line) == reason
}

// The grammar that README.md gives under "The slate", written out for the letters a and k, in lists
// of up to three. Each word has one space after it.
fn lists_of(size: Size, joint: Str) -> List<Text> {
  if size == 1 { return ["a ", "k "] }
  lists_of(size - 1, joint).flat_map(start => lists_of(1, joint).map(end => "{start}{joint} {end}"))
}

fn all_effects() -> List<Text> {
  var effects = List<Text>()
  for (from, size) in [("a", 1), ("k", 1), ("a , k", 2), ("k , a", 2)] {
    effects.extend(["{from} is lost ", "{from} are lost "])
    for to in lists_of(size, ",") {
      effects.extend(["{from} becomes {to}", "{from} become {to}"])
    }
  }

  effects
}

fn all_settings() -> List<Text> {
  var neighbors: List<Text> = ["a vowel ", "a consonant "]
  for size in 1..=3 { neighbors.extend(lists_of(size, "or")) }
  var lefts: List<Text> = ["at the start "], rights: List<Text> = ["at the end "]
  lefts.extend(neighbors.map(each => "after {each}"))
  rights.extend(neighbors.map(each => "before {each}"))
  var settings: List<Text> = ["", "everywhere ", "between vowels "]
  settings.extend(lefts + rights + lefts.flat_map(left => rights.map(right => "{left}and {right}")))
  settings
}

const vocabulary = """
  a k ak , or and becomes become is are lost
  everywhere between vowels at the start end after before vowel consonant
  """

test "a sentence with a word put in, left out or replaced is accepted only if the grammar has it" {
  settings = all_settings()
  grammar = Set.of(all_effects().flat_map(effect => settings.map(setting => effect + setting)))
  effect = each("k is lost", "a , k become k , k")
  setting = each(
    "",
    "everywhere",
    "between vowels",
    "before a consonant",
    "at the start and at the end",
    "after a or k and before a vowel",
  )

  words = "{effect} {setting}".words().map(word => "{word} ")
  for at in 0..=words.size {
    for dropped in 0..=min(words.size - at, 1) {
      for added in vocabulary.words().map(word => "{word} ") + [Text()] {
        line = words[..at].join("") + added + words[at + dropped..].join("")
        expect is_accepted(line) == grammar.has(line)
      }
    }
  }
}

fn is_accepted(line: Str) -> Bool {
  _ = read_change(line) catch _ { return false }
  true
}

test "a line that ends in any text and a full stop is refused" (text: Text) {
  expect not is_accepted("{each("", "k ", "k becomes ", "k is lost after ")}{text}.")
}
