# Reviews

Nothing below is still open. The ticket "Every example fits, and I'm still wrong" dealt with the
three bugs and answered the questions, and NOTES.md has the rules that came of it. The list of rude
words and the small window's warning stay as they are.

## 2027-01-08, at 4d5179e (after hard mode)

### What I tried
- Villages 1 to 4,000, with and without `--hard`, against a separate model. Every word is regular,
  every sign's changes have been shown, and the notebook is the same in both modes. The slowest
  took 2 s to make.
- Wrong theories in villages 1 to 400: a new change in another setting, at another place in the
  order, with another result, or with one more letter. Only the last found anything (bug 1).
- Twelve whole villages in hard mode in a real terminal, comparing the word list, the slate's count,
  the first hints and the answers to 518 wrong names with the model. No left-out example showed.
- Random keys and lines on the slate (1,032 screens checked), windows from 1 by 1 to 300 by 100,
  pasted and non-ASCII text, the largest village number, bad options and no terminal.

Nothing panicked, no right name was refused, and no rule of SPEC.md was broken.

### Bugs, worst first
Both were seen in the built program, at 80 by 24.

**1. A theory that rule 7 covers can fit every example and still misname a sign.**
- Input: `--village 119 --street 6`. On the slate, add "w, n are lost between vowels" and move it to
  the top. Then at pawunit, call fuit, which is what those lines make of it.
- Right answer: some example doesn't fit. The theory follows the notebook, has the street's one new
  change, alters only letters that have been seen to change, and has one condition on each side.
  Rule 7 of NOTES.md says that such a theory, if it fits, names every sign rightly.
- What it did: "33 of 33 examples fit", and then "Nobody answers to fuit." The name is funit.
- Also `--village 145 --street 2`, adding "y, b become j, v at the start" and then "b becomes v
  between vowels". 13 of 13 fit, but baboko is bavoko, and not vavoko.
- Also `--village 250 --street 4 --hard`, with "u, t are lost at the end" as line 2 and "t is lost
  at the end" last. 19 of 19 fit, but taidit is taidi, and not taide. Without `--hard`, kogait →
  kogai refutes this, so hard mode has left out an example that rule 7 needs.
- My search found such a theory in 73 of villages 1 to 400, and in 78 with `--hard`. Each has a
  letter in two changes. No village does that, but the player is never told so.

**2. In hard mode, a theory that has lost its refuting example is sent to one that agrees with it.**
- Input: `--village 17 --street 3 --hard`. Add "e becomes i before m or n or t" at the top of the
  slate, where 16 of 16 fit. Then at betena, call bitina.
- Right answer: "It does begin with b." The one example that refutes the theory, weten → wetin, is
  left out, and NOTES.md's last rule says that the name "is then told how much of its start was
  right".
- What it did: "A change depends on where its letter stands. Look again at keskeg → kehkeg". The
  theory gets that word right, and it has no t.
- The same happened for all twelve such theories that I tried. Another is `--village 10 --street 2
  --hard`, where orgaok at hurgaug ("u becomes o before l or r or g") is sent to potub → potup.

### For the owner to decide
README.md or NOTES.md names each of these, so they look deliberate.
- **Should `--hard` do what its ticket says?** Only 50 of villages 1 to 4,000 lose all six last
  examples for good, and 17 lose none. A bare `--hard` opens with the same five examples as ever.
  Of the 10,767 streets that keep theirs, 483 need it for SPEC.md's rule that a change has been
  shown. The other 10,284 keep it only for rule 7.
- **May a left-out example come back?** The ticket says that it's "gone for the whole village". In
  345 of those villages one returns, unannounced, in a higher street's part of the list, just when
  a sign needs it. With `--village 6 --hard`, satal is missing on street 3 and there on street 4.
- **Is it fair that a natural theory can fit everything and be wrong?** On `--village 4 --street 3`,
  with "l becomes u before a consonant" and "l becomes u at the end" at the top of the slate, 17 of
  17 fit. At ailtel, aiuteu is refused with "Look again at palal → palou", which those lines explain.
- **Should the list of rude words grow?** Village 717's sixth street has the family name jisma. In
  village 3958, "what your grandmother called you" is hamas.
- **Should a very short window refuse to play?** At 80 by 15, a sign is asked about with no example
  in view, under the size warning.

## 2027-01-08, at f7a9c9e (a second look at the same code)

### What I tried
- 30,000 villages in both modes: 1 to 20,000, and 10,000 spread up to the largest number. I checked
  each street's number of new changes, that the first hint fits its panel, that its examples show
  the sign's letters changing, and that no two villages open with the same words.
- In all of those, a separate search for rule 7's theories in which no letter is altered by two
  changes. It varies the grouping, results, settings and order together, and found one (the bug).
- Two whole villages, with every hint and each street's slate, at 99 sizes from 68 by 23 to 131 by
  44. Nothing was cut off without the size warning.
- In a real terminal: Ctrl-Z and a resize in the middle of a slate line, four signals, closing the
  terminal, pipes, NO_COLOR, keypad Enter, pastes of several lines and of 1.2 MB, and the focus and
  scrolling after the slate and the question on leaving. I found nothing wrong there.

Nothing panicked. The code hasn't changed, so the last review's two bugs still stand.

### Bug
It was seen in the built program at 80 by 24. It's very rare, and few players would hold the theory.

**Hard mode can leave out an example that rule 7 needs, even if no letter is altered twice.**
- Input: `--village 2446038264172642653 --street 2 --hard`. Above the notebook's line, put "p, t, k
  become b, d, y between vowels" and then "y becomes g before e or i". At kegikom, call kejiyom,
  which is what those lines make of it.
- Right answer: some example doesn't fit. The theory follows the notebook, has the street's two new
  changes, alters only letters that have been seen to change, and has settings that rule 7 allows.
  By rules 7 and 11 of NOTES.md, it can't then fit everything and misname a sign. Without `--hard`,
  yarod → jarod refutes it.
- What it did: left yarod out, said "10 of 10 examples fit", and then "Nobody answers to kejiyom."
  The name is kejigom.

### For the owner to decide
- **Does rule 7 cover a setting like "after a vowel and before a or u"?** Its words can be read
  either way, and the slate's own help suggests that very shape. The examples don't rule such
  theories out: one fits and misnames a sign in 360 of villages 1 to 400. On `--village 1 --street 5`,
  with "p becomes b after a vowel and before a or u" as line 4, 28 of 28 fit. At garnipi, garnipe is
  refused with "Look again at ipuma → ibuma", which that line explains.
- **Does a change count as shown if it only undoes another?** On `--village 1836 --street 5`,
  sipurfur needs u to become o before r. The only example of that, and so the first hint's, is
  matora → macora, where o became u and then o again. That meets NOTES.md's reading of rule 2, and
  the notebook has the change by then, but the hint seems to show only t becoming c. It happens in 7
  of the 30,000 villages.
- **More for the list of rude words.** Village 10274's sixth street has the family name penus, and
  village 10415's has furer.
