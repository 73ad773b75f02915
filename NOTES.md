# Notes

## Open questions about the spec
None.

## Rules that must always hold
1. Every word that I see went through the same changes in the same order, with no exceptions.
2. I'm never asked about a sign until each change that it needs has shown in an example that I can
   look at, on its street or a higher one. That example's modern form would be different without the
   change, which alters the same letter as in the sign, beside the same neighbor if it names several.
3. The modern name always claims the house, and nothing else does.
4. A house that I've claimed stays claimed, and the water falls only when its whole street is home.
5. Each deeper street brings a change that I haven't seen, and some changes work only because
   another came first.
6. What the game tells me about the language is true, and it doesn't give a name away unless I ask.
7. If my slate draws no remark, has no more lines of my own than the street brings changes, acts
   only on letters that I've seen change and fits every example, then it names every sign of the
   street rightly. I've seen a letter change if some example has fewer of it in its modern form.
8. The slate says that an example fits exactly when its lines, in the order shown, turn the old form
   into the modern one.
9. The slate gives nothing away, and costs me nothing. What it shows depends only on what I've
   written, the notebook and the examples above water. It never works out a sign or calls a theory
   right, and never alters the language, the notebook, a house, a hint or my final count.
10. The slate remarks on two lines that list the same letter as one that changes, and on a setting
    that names three or more letters on one side, or two with a condition on the other. A remark
    depends only on the slate's lines, and is true of every village. The help suggests no such
    setting.
11. If I have a line of my own, and the slate's lines turn the sign into the name that I call, I'm
    never sent to an example that they fit. I'm told how much of the start was right instead.
12. `--hard` only leaves examples out, and all the rules above still hold with it.
    - It leaves out a street's last example until I reach a street where rule 2 or rule 7 would fail
      without it. If either of two examples would do, the higher street's stays out. No other example
      is ever left out, in either mode.
    - The game never shows or counts an example that isn't in my word list.
    - An example that comes back stays, in its usual place and with its usual meaning. On arriving
      at a street, I'm shown each one that has come back there, from the highest street down. A
      street that keeps its own last example says nothing of it.

## Other rules
### The language
- A number always gives the same village, and hard mode leaves out the same examples. That holds
  from one version to the next, unless rule 7 needs otherwise.
- Eight kinds of opening change take turns from village to village. After the largest number comes
  village 1.
- One letter is one sound. The vowels are a, e, i, o and u, so w and y are consonants.
- A change alters all of a word's letters at once, and doesn't act again on its own result.
- No two of a village's words have the same modern form. A sign's name always differs from its old
  form, by at most five changes.
- Words that are hard to say, or that have a piece from a list of rude ones, are never picked. Only
  s can come before another consonant at the start of a word. A stage between the old form and the
  modern one may be hard to say, but has no such piece.

### Names and hints
- A name is at most nine letters. Other characters are ignored, and so is pasted text.
- Wrong names cost nothing but the final count of names found at the first call with no hint. That
  count covers only the houses claimed in this run.
- If likely wrong theories explain a wrong name, the game points to the example that refutes the
  most of them, counting the broadest first. Otherwise it says how much of the start was right.
- A wrong name stays to be corrected. If it's called again, it's answered afresh, by the slate as it
  then stands. Until then, altering the slate leaves the last answer as it is.
- The first hint has a line for each of the sign's changes, with an example of each letter that the
  change alters in the sign. If in all of those the change only gives letters an earlier form back,
  the line ends with the simplest example in which it does more.
- After a wrong name, `?` brings back the last hint before it gives the next.

### The slate
- It opens on arriving at a street and at any of its houses, until they're all claimed. It doesn't
  open during the opening story, when no example is above water yet.
- A line's 70 characters are counted as typed, spaces and all. A longer line is refused, and not cut
  short. A line can be pasted, and is kept in my own words.
- A line may use any letter from a to z, even one that the village doesn't have, and may turn a
  letter into itself.
- A seventh line of my own is refused as soon as I ask to add it, before I've typed it.
- If several remarks apply, the slate makes the one about the highest line that draws one, by its
  setting or with a line above it. "k becomes k" lists k as a letter that changes, and "before a or
  a" names one letter. A refusal, or the help for writing a line, comes before a remark.
- After each alteration, the slate picks the first example, so that the misfits are in view.

### The options, the keys and the window
- `--street` counts the higher streets as claimed, and shows their examples and notes.
- Capitals count as small letters, in a name, in the question on leaving and in the slate's keys.
- Ctrl-C leaves without asking, and exits with 130.
- Under 80 columns the picture is left out, and so is `=` from the row of keys, though it still
  works. From 32 rows, the notebook is always in view.
- The page warns of a window under 68 by 23, and the slate of one under 80 by 24. The game still
  plays, even with no room for an example.
