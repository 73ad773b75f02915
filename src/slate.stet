// A slate on which the player tries a theory on the examples. `app.fresh_slate` hands it the
// notebook and the examples. It knows nothing else of the village, so it has nothing to give away.
import ./change { Change, Word }
import ./history { Pair, Theory, descendant }
import ./reading { read_change }
import ./wording

pub const max_own_lines = 6

// A line that isn't the player's own is from the notebook.
pub data Line { text: Text, rule: Change, is_own: Bool }

pub type Slate { pub readonly lines: List<Line>, pub readonly examples: List<Pair> }
  claim @lines.count(line => line.is_own) <= max_own_lines

  // The notebook's lines stay as they are, and in their order.
  claim every method {
    notes(@lines) == notes(old @lines) and @examples == old @examples
  }

spec fn notes(lines: [Line]) -> [Line] { lines.filter(line => not line.is_own) }

pub fn Slate.new(notebook: [Change], take examples: List<Pair>) -> Slate {
  claim result.theory() == notebook and result.examples == old examples
  claim every line in result.lines { not line.is_own }

  lines = notebook.map(rule => Line { text: wording.describe(rule), rule, is_own: false })
  Slate { lines, examples }
}

// The changes that the lines stand for, from top to bottom.
pub fn Slate.theory(self) -> Theory { @lines.map(line => line.rule) }

pub fn Slate.has_room(self) -> Bool { @lines.count(line => line.is_own) < max_own_lines }

pub fn Slate.has_own_line(self) -> Bool { @lines.any(line => line.is_own) }

pub fn Slate.is_own(self, at: Int) -> Bool { @lines.get(at) is some(line) and line.is_own }

fn own_line(text: Str) -> Line {
  Line { text: text.words().list().join(" "), rule: read_change(text), is_own: true }
}

pub fn Slate.add(edit self, text: Str) {
  require @has_room()
  claim if fails { identical(self, old self) }

  @lines.push(own_line(text))
}

pub fn Slate.rewrite(edit self, at: Size, text: Str) {
  require @is_own(at)
  claim if fails { identical(self, old self) }

  @lines[at] = own_line(text)
}

pub fn Slate.delete(edit self, at: Size) {
  require @is_own(at)

  _ = @lines.remove(at)
}

pub fn Slate.move(edit self, from: Size, to: Size) {
  require @is_own(from), to < @lines.size

  line = @lines.remove(from)
  prove notes(@lines) == notes(old @lines)
  @lines.insert(to, line)
}

// An example, and what the slate's lines make of its old form.
pub data Trial { example: Pair, outcome: Word, fits: Bool }

pub fn Slate.trials(self) -> List<Trial> {
  spec lines = @theory()

  // An example fits exactly when the lines, in their order, turn its old form into its modern one.
  claim every trial in result {
    trial.outcome == descendant(lines, trial.example.word)
      and trial.fits == (trial.outcome == trial.example.modern)
  }

  claim result.count(trial => trial.fits)
    == @examples.count(example => descendant(lines, example.word) == example.modern)

  // Each example is there once. The misfits come first, and both kinds keep their order.
  claim result.map(trial => trial.example)
    == @examples.filter(example => descendant(lines, example.word) != example.modern)
      + @examples.filter(example => descendant(lines, example.word) == example.modern)

  theory = @theory()
  misfits = @examples.filter(example => not example.fits(theory))
  (misfits + @examples.filter(example => example.fits(theory))).map(example => {
    outcome = history.modern(theory, example.word)
    Trial { example, outcome, fits: outcome == example.modern }
  })
}
