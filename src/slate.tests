import ./app { fresh_slate }
import ./change { becomes, letters, lost, one_of, spell }
import ./fixtures { game_at }
import ./model

fn texts(slate: Slate) -> List<Text> { slate.lines.map(line => line.text) }

fn outcomes(slate: Slate) -> List<Text> { slate.trials().map(trial => spell(trial.outcome)) }

test "a street's slate has the notebook's lines and the examples above water, misfits first" {
  first = fresh_slate(game_at("maki"))
  expect first.lines.is_empty() and outcomes(first) == ["kira", "soki", "kano"]

  second = fresh_slate(game_at("tepo"))
  expect texts(second) == ["k becomes c before i"] and not second.is_own(0)
  expect outcomes(second) == ["mela", "kesu", "cira", "kano", "soci"]
}

test "a new line goes last, and where it stands decides what it feeds" {
  var slate = fresh_slate(game_at("tepo"))
  slate.add("  E becomes   i ")
  expect texts(slate) == ["k becomes c before i", "E becomes i"]
  expect outcomes(slate) == ["kisu", "mila", "cira", "kano", "soci"]
  slate.move(1, 0)
  expect slate.trials().all(trial => trial.fits)
}

test "a line that's refused leaves the slate as it was" {
  var slate = fresh_slate(game_at("maki"))
  slate.add("k becomes c")
  before = slate
  expect slate.add("k turns c") fails :expected(_, _)
  expect slate.rewrite(0, "k, k become c, g") fails :changed_twice('k')
  expect slate == before
}

test "a slate with no examples has nothing to try" {
  expect Slate([lost("h")], []).trials().is_empty()
}

const sentences: List<(Text, Change)> = [
  ("e becomes i before m or n", becomes("e", "i", right: one_of("mn"))),
  ("a, i become i, a", becomes("ai", "ia")),
  ("k becomes k", becomes("k", "k")),
  ("a, e, i, o, u are lost at the end", lost("aeiou", right: :edge)),
  (
    "n, r become k, l after a vowel and before a consonant",
    becomes("nr", "kl", :vowel, :consonant),
  ),
]

type Alteration = add(u8) | rewrite(u8, u8) | delete(u8) | move(u8, u8)

const notebook: List<Change> = [lost("h", left: :edge), becomes("k", "c", right: one_of("i"))]

fn examples() -> List<Pair> {
  truth = [becomes("e", "i", right: one_of("mn"))] + notebook
  words = "raukem hakir senair a kuyur fenkat harta kaki".words().map(word => letters(word))
  words.map(word => Pair { word, modern: model.evolve(truth, word) })
}

test "after any alterations, the slate agrees with the plain model" (
  alterations: List<Alteration>,
) {
  var slate = Slate(notebook, examples())
  var rules = notebook, is_own = List.filled(notebook.size, false)
  for alteration in alterations.first_items(30) {
    expect slate.has_room() == (rules.size < notebook.size + 6)
    match alteration {
      :add(choice) if slate.has_room() => {
        (text, rule) = sentences[choice % sentences.size]
        slate.add(text)
        rules.push(rule)
        is_own.push(true)
      }
      :rewrite(at, choice) if is_own[at % rules.size] => {
        (text, rule) = sentences[choice % sentences.size]
        slate.rewrite(at % rules.size, text)
        rules[at % rules.size] = rule
      }
      :delete(at) if is_own[at % rules.size] => {
        slate.delete(at % rules.size)
        _ = is_own.remove(at % rules.size)
        _ = rules.remove(at % rules.size)
      }
      :move(at, place) if is_own[at % rules.size] => {
        (from, to) = (at % rules.size, place % rules.size)
        slate.move(from, to)
        rules.insert(to, rules.remove(from))
        is_own.insert(to, is_own.remove(from))
      }
      else => {}
    }

    var misfits = List<Trial>(), others = List<Trial>()
    for example in examples() {
      outcome = model.evolve(rules, example.word)
      trial = Trial { example, outcome, fits: outcome == example.modern }
      if trial.fits { others.push(trial) } else { misfits.push(trial) }
    }

    expect slate.trials() == misfits + others
    expect slate.lines.map(line => line.is_own) == is_own
    expect slate.lines.map(line => read_change(line.text)) == rules
  }
}
