// Judges whether a street's examples settle its signs, as rule 7 of NOTES.md asks. The notebook
// gives the higher streets' changes, and a theory can have all of this street's wrong.
//
// outline.stet lists what a theory could do to the letters, and search.stet finds the settings and
// orders in which an outline fits. The theories in rivals.stet are of another kind: they make just
// one slip, but it can be about any change, even one in the notebook.
import ./change { Change }
import ./history { Pair, Theory }
import ./outline
import ./search

pub type Verdict =
  // No theory that rule 7 covers fits every example and misnames a sign.
  | settled
  // These do. There may be more, so judge again after adding an example.
  | in_doubt(List<Theory>)
  // No likely theory fits at all, as when a shift's only example hides it behind another change.
  | unexplained

pub fn judge(
  notebook: [Change],
  new_changes: [Change],
  examples: [Pair],
  signs: [Pair],
) -> Verdict {
  require new_changes.size is 1 | 2

  likely =
    search.fitting(notebook, outline.likely(notebook, new_changes, examples), examples, signs)
  if likely.is_empty() { return :unexplained }

  // A village's examples are picked to refute the verdict's theories. So the unlikely ones wait
  // until no likely one stands, and have no say in the words of a village that refutes them anyway.
  verdict = verdict_on(likely, signs)
  if verdict is not :settled { return verdict }

  unlikely =
    search.fitting(notebook, outline.unlikely(notebook, new_changes, examples), examples, signs)
  verdict_on(unlikely, signs)
}

fn verdict_on(fitting: [Theory], signs: [Pair]) -> Verdict {
  misnaming = fitting.filter(theory => not signs.all(sign => sign.fits(theory)))
  if misnaming.is_empty() { :settled } else { :in_doubt(misnaming) }
}
