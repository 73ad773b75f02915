# Names From the Drowned Village

A language puzzle for the terminal. A drought uncovers a village whose signs are in an old form of an invented language. You see a few old words beside their modern forms, work out how the sounds changed, and type the modern name on each sign so that a family can claim its house.

    kiwifa → ciwifa    rakir → racir    kuyur → kuyur        kiska → ?

A village has 21 houses on six streets, and eight sound changes. Each street brings one or two more, and from the third street on, their order matters.

## Build and play

    stet build -o tmp/drowned-village
    tmp/drowned-village                          # village 1
    tmp/drowned-village --village 7 --street 3   # another language, from its third street
    tmp/drowned-village --village 6 --hard       # with fewer examples

Use a window of at least 80 by 24. Nothing is saved, but on leaving, the game prints the options that bring you back to your street.

| Key | What it does |
|-|-|
| letters, Backspace | Spell the name |
| Enter | Call the name out, or go on |
| ← → | Try another house on the street |
| ↑ ↓ | Scroll the examples |
| Tab | Switch between the examples and the notebook of changes from finished streets |
| ? | Get a hint: first the examples to compare, then the changes, then the answer |
| = | Open the slate, while your street has an unclaimed house |
| Esc | Leave |

A wrong name gets an example to look at again, or else is told how much of its start was right. The game knows your theory only if you have a line of your own on the slate, and the slate's lines give the name that you call. Otherwise it can only guess, even with `--hard`, and may send you to an example that your theory explains.

## Hard mode
With `--hard`, each street leaves out its last example. It's then not in the word list, on the slate, in a hint or in the answer to a wrong name. The changes, signs, names, story and notebook are the same. The top row ends in "· hard", and the mode carries on to the next village, and into the options that bring you back.

The puzzle stays fair, so an example is left out only until a sign needs it, to show a change or to rule out a wrong theory. In villages 1 to 4,000:
- 54% of streets lose their last example for the whole village. In villages 50, 90 and 101, all six do.
- 45% keep it, since their own signs need it. Village 1's first street is one, and in 17 villages, such as 53, all six are.
- The rest get it back on a deeper street, as village 6 gets satal back on its fourth. On arriving there, you're told under the story: "Also found on Market Street: satal → hatal".

## The slate
The slate tries your theory on every example above water. It starts with the notebook's changes, which you can't alter. You can add up to six lines of your own, marked `*`, and put them anywhere among the rest. Each example goes through the lines from top to bottom, and those that don't come out as their modern forms are listed first.

     3.  k becomes c before i
     4.* e becomes i before m or n
    15 of 16 examples fit                            Steps of raukem
    ✗ raukem → raucim  but the lines give raukim     raukim by line 4

Using it is neither a hint nor a call. It never works out a sign, and a wrong theory can fit too. Your lines stay from house to house, and are gone on the next street.

| Key | What it does |
|-|-|
| a | Add a line at the end. Enter keeps it, and Esc abandons it |
| e, x | Edit or delete the picked line |
| u, d | Move it up or down |
| ↑ ↓ | Pick a line or an example, or scroll the example's steps |
| Tab | Go between the lines, the examples and the steps |
| Esc | Go back to where you were |

A line is in the notebook's words, and has up to 70 characters. Capitals and extra spaces don't matter.
- It starts like "k becomes c", "b, d become p, t", "h is lost" or "m, n are lost".
- Then comes "everywhere" (or nothing), "between vowels", a left side, a right side, or left "and" right.
- A left side is "at the start" or "after X", and a right side is "at the end" or "before X". X is "a vowel", "a consonant", a letter, or letters joined by "or".

Some theories are of a kind that no village has, and can fit every example and still be wrong. The slate tries them as usual, and remarks on them below the examples:
- Two lines, yours or the notebook's, list the same letter as one that changes.
- A setting names three or more different letters on one side, or two on one side with any condition on the other.

## What's proved
An example is "above water" if it's on your street or a higher one, and hard mode isn't leaving it out.
- The modern form of a word is what's left after the village's changes, in their one order. A change treats each letter by that letter and its two neighbors alone. It never lengthens a word, or alters one that has none of its letters.
- Each change that the sign in front of you needs shows in an example above water. If a change covers several letters, or names several neighbors, the example has the same ones as the sign.
- Typing a sign's modern name and pressing Enter claims that house. No other key or name claims any, and the modern name is never called wrong.
- No key takes a claim away or alters a claimed house, on your street or one that you've passed, until Enter at the ending starts the next village. The final count has every house that you claimed.
- You go down only when every house on your street is claimed, and then Enter takes you on. The ending waits for the last street. `--street` can start you lower.
- A house's hint moves on only when you press `?` there, one step at a time.
- The first hint's examples are above water, and between them they show each change that the sign needs, on the same letters as in the sign.
- Each line of the first hint has an example in which its change does more than undo an earlier one, if any example above water is like that. That there always is one, and telling what only undoes a change, are only tested.
- The second and third hints are made from exactly the changes that the sign needs, in order.
- If the game says that your wrong name is the old one, or that it begins rightly, that's true. If it tells you to look again at an example, that example is above water.
- If you have a line of your own on the slate, and the slate's lines turn the sign into the name that you call, you're never told to look again at an example that they fit.
- On the slate, an example fits exactly when its lines' changes, in order, turn the old form into the modern one. Each of the slate's examples is listed once, with the misfits first. Reading a line's words as a change is only tested.
- The slate finds a remark whenever two lines list the same letter or a setting is too involved, and the lines and the letter that it names are right. Telling which settings are too involved is only tested.
- A fresh slate has just the changes that the notebook lists, and only examples that are above water, with their true modern forms. That the notebook lists just the finished streets' changes is only tested.
- Adding, editing, deleting or moving a line leaves the notebook's lines and their order alone, and you never have more than six of your own. No key outside the slate alters it until the next street or village, where your lines are gone.
- Opening the slate and working on it alter nothing else: not the language, a house, a hint, the final count or the name that you're typing.
- With `--hard`, a village has the same changes and signs, and so the same modern names. No key switches the mode, even at the ending.
- Only a street's last example can be missing, the others keep their order, and one that you've seen stays on deeper streets. Which ones are missing with `--hard`, and that none is without it, is only tested.

These proofs cover what the game does once it has a key, and the facts that it works out. Reading the options and the keyboard, the question on leaving, and getting those facts onto the screen in the right words are only tested.

## What's checked whenever a village is made
A village that fails one of these checks is thrown away, and another is drawn.
- No sign needs a change before an example shows it, and each name is one to nine small letters. This check is proved exact, and the proofs above rest on it.
- A theory that fits every example gives the right names, if it's of one of these two kinds. This check is only tested.
  - It's a slate that draws no remark, has no more lines of your own than the street brings changes, and acts only on letters that you've seen change. Your lines can turn those into any letters, and stand anywhere in the order (src/theories.stet).
  - It makes one slip from a list of likely ones, even about a change in the notebook. The slips include leaving a change out, moving it in the order, and mistaking where it applies (src/rivals.stet).

  Other theories can still fit and give a wrong name: one that draws a remark, one with more changes, one that acts on a letter which you haven't seen change, or one that goes against the notebook and is wrong in two ways. NOTES.md has examples.

Hard mode repeats the first check, and the second for the first kind of theory, on each street where it would leave an example out. If either fails, the example is shown. It doesn't keep one just to refute the second kind.

## What's only tested
- That a change picks out the right neighbors, such as a vowel or the end of the word, and that its letters and named neighbors are told apart. The claims share that code, so it's compared with a plain model.
- That Enter leads from the story to the houses, that ← and → reach every house, that Backspace erases a letter, that `?` gives a hint at all, the count of names found at the first call, and the options that are printed on leaving.
- That a number yields a village at all, that each street adds the changes that its story tells of, that order plays no part on the first two, and that deep signs need chains of two and three changes.
- That the examples settle each sign. For the first kind of theory, a separate solver is given only the notebook, the examples and the number of new changes, and has to find just the true names. The game's own search is also tried against slates that are drawn at random, in small made-up languages. For the second kind, the test uses the game's own list.
- That words are easy to say, and have none of a list of rude pieces. No such list is complete.
- That the arrows reach every example above water, at 80 by 24 and two other sizes.
- That the hints, the notebook and the reasons for a wrong name are true as they're drawn, and that the example for a wrong name refutes the simple theories that give that name, if any one example does. These tests read the screens of whole villages.
- That where your lines fit the example that the game would point to, you're told how much of the start was right, and that the slate alters no other answer.
- That the slate accepts every sentence that the notebook can show, with the same meaning, and refuses what's outside its grammar.
- That the slate has every example above water, in the word list's order, that its keys do what they say, and that its count and steps are true as they're drawn. At 80 by 24, all its lines are in view, and every example and step can be reached.
- That the slate's remarks are true of every village, that a refusal or the help comes before one, and that the help suggests no setting that draws one.
- That the slate gives nothing away. Its code is handed only the notebook and the examples, and its screen is compared across houses, hints, and two villages that differ only in what's hidden.
- That in hard mode the solver still finds just the true names, and that a last example appears only on a street that can't do without it. Also that the notebook and the second and third hints are as usual, that the word list and the slate have the same examples however you reach a street, and that nothing is left out without `--hard`.
- That arriving at a street shows just the examples that have come back there, with room for all of them.

The tests make villages 1 to 32 and a few others. They read the first hint in all 32, and the other screens in the first four to twelve. In hard mode, they read the answers to wrong names in the first twelve, and the other screens in a few.

## The code
| In src/ | What it has |
|-|-|
| change, history, wording, reading | Sound changes, their order, and their English, written and read |
| lineage, lexicon, rivals, theories, excavate, hard_mode | Making a village from its number, and choosing the examples to leave out |
| village, game, advice, slate, remarks | The fairness rule, the player's progress, help, and trying a theory |
| app, view, keys, sign_panel, slate_panel, word_list, notebook, picture, styles, story | The screen, the keys and the prose |
