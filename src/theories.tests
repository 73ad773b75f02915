import random { Rng }
import ./change { Context, Shift, Word, becomes, letters, lost, one_of, spell }
import ./model

const softening = becomes("k", "c", right: one_of("i"))

// The wrong names that the sign could be given. The truth is the new changes and then the notebook.
fn wrong_names(sign: Str, new_changes: [Change], notebook: [Change], examples: Str) -> List<Text> {
  truth = new_changes + notebook
  pairs = history.pairs(truth, "{sign} {examples}".words().map(word => letters(word)))
  verdict = judge(notebook, new_changes, pairs[1..], pairs[..1])
  if verdict is :settled { return [] }
  :in_doubt(found) = verdict else panic("the truth fits")
  Set.of(found.map(theory => spell(history.modern(theory, sign)))).keys().sorted()
}

test "a setting can be too wide or too narrow, until an example rules that out" {
  expect wrong_names("kika", [softening], [], "kira") == ["cica"]
  expect wrong_names("maki", [softening], [], "kira kano") == ["maki"]
  expect wrong_names("maki", [softening], [], "kira kano soki") == []
}

test "a new change can be put on the wrong side of a noted one" {
  raising = [becomes("e", "i")]
  expect wrong_names("kela", raising, [softening], "mela tepo sed nef") == ["kila"]
  expect wrong_names("kela", raising, [softening], "mela kelo") == []
}

test "a wrong setting can hide behind a wrong order" {
  both = [becomes("p", "f", left: :edge), becomes("f", "v", :vowel, :vowel)]
  examples = "bipika pikab wafoko pinsa tefaso pamowa sofen"
  expect wrong_names("fabofe", both, [], examples).has("vabove")
  expect wrong_names("fabofe", both, [], "{examples} fano") == []
}

test "letters can be grouped wrongly, or taken for their whole class" {
  both = [becomes("w", "v"), becomes("pt", "bd", :vowel, :vowel)]
  examples = "wiwo sawe luwa apa ata tan ipe ute oto"
  expect wrong_names("pata", both, [], examples).has("bada")
  expect wrong_names("pata", both, [], "{examples} pan") == []
  expect wrong_names("lama", [lost("e", right: :edge)], [], "lame").has("lam")
}

test "a letter that's lost may seem to have turned into one that's lost later" {
  (new_changes, notebook) = ([lost("n", right: :edge)], [lost("o", right: :edge)])
  expect wrong_names("tadon", new_changes, notebook, "nanan kenin lomun").has("tado")
  expect wrong_names("tadon", new_changes, notebook, "nanan kenin lomun melon") == []
}

test "examples that no theory fits don't pass for ones that settle the signs" {
  hidden = [Pair { word: letters("pula"), modern: letters("vula") }]
  expect judge([becomes("p", "f")], [becomes("f", "v")], hidden, hidden) is :unexplained
}

// With so few letters, one change often takes up what another has made.
const few_letters = "aikyg"

const short_words: List<Word> = words_up_to(3)

fn words_up_to(size: Size) -> List<Word> {
  if size == 0 { return [] }
  few_letters.bytes.flat_map(first => [[first]] + words_up_to(size - 1).map(rest => [first] + rest))
}

fn draw_letter(edit rng: Rng) -> u8 { few_letters[rng.below(few_letters.size)] }

fn draw_side(edit rng: Rng) -> Context {
  match rng.below(8) {
    0 => :edge
    1 => :vowel
    2 => :consonant
    3 => :one_of([draw_letter(edit rng)])
    4 => :one_of([draw_letter(edit rng), draw_letter(edit rng)])
    else => :anything
  }
}

// Any line for these letters that the slate takes with no remark.
fn draw_line(sources: [u8], edit rng: Rng) -> Change {
  is_loss = rng.chance(0.15)
  shifts = sources.map(from => {
    Shift { from, to: if is_loss { none } else { draw_letter(edit rng) } }
  })

  loop {
    rule = Change { shifts, left: draw_side(edit rng), right: draw_side(edit rng) }
    if model.is_plain(rule) { return rule }
  }
}

// The notebook with one more line or two, anywhere, that share these letters between them.
fn draw_theory(notebook: [Change], sources: [u8], lines: Size, edit rng: Rng) -> Theory {
  var theory = copy notebook
  cut = if lines == 1 { sources.size } else { rng.between(1, sources.size - 1) }
  for group in [sources[..cut], sources[cut..]] {
    if not group.is_empty() {
      theory.insert(rng.below(theory.size + 1), draw_line(group, edit rng))
    }
  }

  theory
}

// The examples are all the words that the truth and the slate agree on, so few other theories fit.
test "whatever slate fits the examples and misnames a sign, the search doesn't call it settled" {
  set_time_limit(120s)
  var rng = random.new(each(1..=8)), checked = 0
  while checked < 150 {
    var shuffled = letters(few_letters)
    rng.shuffle(edit shuffled)
    notebook = shuffled[..2].map(letter => draw_line([letter], edit rng))
    (sources, lines) = (shuffled[2..rng.between(4, 5)], rng.between(1, 2))
    truth = draw_theory(notebook, sources, lines, edit rng)
    slate = draw_theory(notebook, sources, rng.between(1, lines), edit rng)

    pairs = history.pairs(truth, short_words)
    examples = pairs.filter(pair => pair.fits(slate))
    are_seen = sources.all(letter => {
      examples.any(pair => pair.word.has(letter) and not pair.modern.has(letter))
    })

    signs = pairs.filter(pair => not pair.fits(slate))
    if not are_seen or signs.is_empty() { continue }

    new_changes = truth.filter(rule => not notebook.has(rule))
    verdict = judge(notebook, new_changes, examples, [signs[rng.below(signs.size)]])
    expect verdict is :in_doubt(found) and not found.is_empty()
    checked += 1
  }
}
