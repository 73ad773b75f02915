# Notes

## Open questions about the spec
- The spec doesn't ask for saved games, so the program touches no files, and a player comes back to
  the start of a street with `--village` and `--street`. Should it save?
- "Each change it needs has appeared in a visible example" is read strictly. The example has to be
  one whose modern form would be different without that change. Examples from higher streets count,
  since they stay in the word list.
- The spec doesn't say how firmly the examples have to settle a sign, and no list of them rules out
  every theory. Rule 7 stops at settings of two conditions, and at players who trust the notebook.
  Is that far enough? Going further would take more examples on each street.

## Rules that must always hold
1. Every word that I see went through the same changes in the same order, with no exceptions.
2. I'm never asked about a sign until each change that it needs has shown in an example that I can
   look at.
3. The modern name always claims the house, and nothing else does.
4. A house that I've claimed stays claimed, and the water falls only when its whole street is home.
5. Each deeper street brings a change that I haven't seen, and some changes work only because
   another came first.
6. What the game tells me about the language is true, and it doesn't give a name away unless I ask.
7. If my theory follows the notebook, has no more new changes than the street brings, gives each a
   setting of at most two conditions and fits every example, then it names every sign rightly.

## Other rules
- A number always gives the same village. Eight kinds of opening change take turns, and village 1
  opens with k becoming c before i. After the largest number comes village 1.
- One letter is one sound. The vowels are a, e, i, o and u, so w and y are consonants.
- A change alters all of a word's letters at once, and doesn't act again on its own result.
- No two of a village's changes act on the same letter, and no two of its words have the same modern
  form. A sign's name always differs from its old form, by at most five
  changes.
- Words that are hard to say or look rude in English are never picked. Only s can come before
  another consonant at the start of a word. A stage between the old form and the modern one may be
  hard to say, but is never rude.
- `--street` counts the higher streets as claimed, and shows their examples and notes.
- A name is at most nine letters. Capitals count as small letters, and other characters are ignored.
- Wrong names cost nothing but the final count of names found at the first call with no hint. That
  count covers only the houses claimed in this run.
- A wrong name stays to be corrected. If likely wrong theories explain it, the game points to the
  example that refutes the most of them, counting the broadest first. Otherwise it says how much of
  the start was right.
- After a wrong name, `?` brings back the last hint before it gives the next.
- Under 80 columns the picture is left out. From 32 rows, the notebook is always in view.
- Ctrl-C leaves without asking, and exits with 130.
