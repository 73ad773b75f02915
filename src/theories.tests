import ./change { becomes, letters, lost, one_of, spell }

const softening = becomes("k", "c", right: one_of("i"))

// The wrong names that the sign could be given. The truth is the new changes and then the notebook.
fn wrong_names(sign: Str, new_changes: [Change], notebook: [Change], examples: Str) -> List<Text> {
  truth = new_changes + notebook
  pairs = "{sign} {examples}".words().map(word => {
    Pair { word: letters(word), modern: history.modern(truth, word) }
  })

  found = misreadings(notebook, new_changes, pairs[1..], pairs[..1]) else panic("the truth fits")
  Set.of(found.map(theory => spell(history.modern(theory, sign)))).keys().sorted()
}

test "a setting can be too wide or too narrow, until an example rules that out" {
  expect wrong_names("kika", [softening], [], "kira") == ["cica"]
  expect wrong_names("maki", [softening], [], "kira kano") == ["maki"]
  expect wrong_names("maki", [softening], [], "kira kano soki") == []
}

test "a new change can be put on the wrong side of a noted one" {
  raising = [becomes("e", "i")]
  expect wrong_names("kela", raising, [softening], "mela tepo sed nef") == ["kila"]
  expect wrong_names("kela", raising, [softening], "mela kelo") == []
}

test "a wrong setting can hide behind a wrong order" {
  both = [becomes("p", "f", left: :edge), becomes("f", "v", :vowel, :vowel)]
  examples = "bipika pikab wafoko pinsa tefaso pamowa sofen"
  expect wrong_names("fabofe", both, [], examples).has("vabove")
  expect wrong_names("fabofe", both, [], "{examples} fano") == []
}

test "letters can be grouped wrongly, or taken for their whole class" {
  both = [becomes("w", "v"), becomes("pt", "bd", :vowel, :vowel)]
  examples = "wiwo sawe luwa apa ata tan ipe ute oto"
  expect wrong_names("pata", both, [], examples).has("bada")
  expect wrong_names("pata", both, [], "{examples} pan") == []
  expect wrong_names("lama", [lost("e", right: :edge)], [], "lame").has("lam")
}

test "a letter that's lost may seem to have turned into one that's lost later" {
  (new_changes, notebook) = ([lost("n", right: :edge)], [lost("o", right: :edge)])
  expect wrong_names("tadon", new_changes, notebook, "nanan kenin lomun").has("tado")
  expect wrong_names("tadon", new_changes, notebook, "nanan kenin lomun melon") == []
}

test "examples that no theory fits don't pass for ones that settle the signs" {
  hidden = [Pair { word: letters("pula"), modern: letters("vula") }]
  expect misreadings([becomes("p", "f")], [becomes("f", "v")], hidden, hidden) is none
}
