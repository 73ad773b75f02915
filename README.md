# Names From the Drowned Village

This is a terminal puzzle for anyone who likes working out how a language has changed. A drought uncovers a village whose signs are in an old form of an invented language. You compare a few old words with their modern forms, and type the modern name on each sign so that a family can claim its house.

Each village has its own language, with eight sound changes, and 21 houses on six streets. Every street brings one or two of the changes, and only from the third street on does their order matter.

## Build it, and claim your first house
Use a window of at least 80 by 24.

    stet build -o tmp/drowned-village
    tmp/drowned-village

1. Press Enter twice, to go through the story to the shepherd's hut. Its sign says `kiska`, and these examples are below it:

       kiwifa → ciwifa hill     kistan → cistan wind
       kuyur  → kuyur  sheep    kekaim → kekaim stone
       rakir  → racir  lark

2. It looks as if k became c, so type `cisca` and press Enter. The game answers:

       Nobody answers to cisca.

       A change depends on where its letter stands.
       Look again at kekaim → kekaim

3. That word kept each k, because k became c only before i. Press Backspace twice, type `ka` and press Enter. The screen shows `ciska ✓`, and the house is claimed.

Enter then takes you to the next house. Once a street's families are all home, its changes go into your notebook, and the water falls to the next street.

| Key | What it does |
|-|-|
| ← → | Try another house on the street. |
| ↑ ↓ | Scroll the examples. |
| Tab | Switch between the examples and the notebook. |
| ? | Get a hint: first the examples to compare, then the changes, then the answer. |
| = | Open the slate. |
| Esc | Leave. |

To start somewhere else, add options such as `--village 7 --street 3`. Nothing is saved, not even the slate, but when you leave, the game prints the options that bring you back to your street.

A wrong name gets an example to look at again, or else is told how much of its start was right. The game knows your theory only if you have a line of your own on the slate, and the slate's lines give the name that you call. Otherwise it can only guess, even with `--hard`, and may send you to an example that your theory explains.

## The slate
The slate tries your theory on the examples, and lists those that don't fit first. At the first house, press `=` and then `a`, type `k becomes c before i` and press Enter. It says "5 of 5 examples fit".

It starts with the notebook's changes, which you can't alter. You can put up to six lines of your own, marked `*`, anywhere among them, and they stay until the next street. Each example goes through the lines from top to bottom. Using the slate is neither a hint nor a call.

| Key | What it does |
|-|-|
| a | Add a line at the end. Enter keeps it, and Esc abandons it. |
| e, x | Edit or delete the picked line. |
| u, d | Move it up or down. |
| ↑ ↓ | Pick a line or an example, or scroll the example's steps. |
| Tab | Go between the lines, the examples and the steps. |
| Esc | Go back to where you were. |

A line has up to 70 characters, in which capitals and extra spaces don't matter.
- It starts like "k becomes c", "b, d become p, t", "h is lost" or "m, n are lost".
- Then comes its setting: "everywhere" (or nothing), "between vowels", a left side, a right side, or left "and" right.
- A left side is "at the start" or "after X", and a right side is "at the end" or "before X". X is "a vowel", "a consonant", a letter, or letters joined by "or".

Some kinds of wrong theory can fit every example and still misname a sign. The slate remarks on two of them: lines that act on the same letter, and a setting that's more involved than any village has. The other kinds have more changes than the street brings, act on a letter that you haven't seen change, go against the notebook, or can't be written on the slate at all.

## Hard mode
With `--hard`, each street leaves out its last example until a sign needs it. Nearly half of all streets need theirs at once, as village 1's first does, so try `--village 6 --hard`. If an example comes back on a deeper street, you're told as you arrive.

The changes, signs, names, story and notebook are the same, but a wrong theory of the kinds above may have lost the one example that refuted it. The top row ends in "· hard", and the mode carries on to the next village and into the options that bring you back.

## What is proved
The proofs cover what the game does once it has a key, and the facts that it works out. `stet prove --thorough` checks them. An example is "above water" if it's on your street or a higher one, and hard mode isn't leaving it out.
- Every word goes through the village's changes in their one order, and a change goes by a letter and its two neighbors alone.
- Each change that your sign needs shows in an example above water, on the same letters as in the sign. The game checks this whenever it makes a village or leaves an example out, and that check is proved exact.
- Typing a sign's modern name and pressing Enter claims that house, and nothing else claims any. A claimed house stays claimed until the next village, and is in the final count.
- You go down only when every house on your street is claimed, and then Enter takes you on.
- A house's hint moves on only when you press `?` there, one step at a time. The first hint's examples are above water, and show each change that the sign needs. They show it doing more than undoing another, if any example above water does. The steps behind the other hints are exactly the sign's changes, in order.
- If you're told that a wrong name is the old one, or how much of its start is right, that's true. An example that you're sent to is above water, and if the game knows your theory, it isn't one that the theory fits.
- On the slate, an example fits exactly when the lines' changes turn its old form into its modern one. The slate finds a remark just when two lines act on the same letter or a setting is too involved.
- A fresh slate has just the notebook's changes, and only examples that are above water. Working on it alters neither those nor the rest of the game, and no key outside it alters your lines until the next street.
- Hard mode has the same changes and signs, and no key switches it. Only a street's last example can be missing, and one that you've seen stays.

## What is only tested
`stet test --thorough --scripts` runs the tests. They make villages 1 to 32 and a few others, and play some of them by reading the screen.
- The examples settle each sign, so a slate that fits them gives the right names unless it's of the kinds above. The game searches for wrong theories whenever it makes a village or leaves an example out, and a separate solver checks the result. Without `--hard`, the examples also refute each of a list of likely slips that would misname a sign, even about a change in the notebook.
- A number yields a village, whose streets bring the changes that their stories tell of. Its words are easy to say, and have none of a list of rude pieces, though no such list is complete.
- The game rightly tells which neighbors a change picks out, when a change only undoes another, and which settings are too involved. The proofs share that code, so it's compared with a plain model.
- Each line of the first hint does have an example that does more than undo a change, and the example for a wrong name refutes the simple theories behind it, if any one example does.
- The notebook has just the finished streets' changes, and the word list and the slate have every example above water.
- The slate reads each line as it's meant, gives nothing away, and makes only remarks that are true of every village.
- Hard mode leaves out just the examples that it can, and announces those that come back. Without it, none is left out.
- The options, the other keys and the count of names found at the first call work as described, and each screen puts the game's facts in the right words.

## The code
NOTES.md has the rules that the code has to keep.

| In src/ | What they do |
|-|-|
| change, setting, history, wording, reading | They define sound changes and their order, and write and read them in English. |
| lineage, lexicon, excavate, hard_mode | They make a village from its number, and choose the examples to leave out. |
| rivals, theories, outline, search | They find the wrong theories that the examples have to refute. |
| village, above_water, game | They hold the puzzle, the examples and notes that a player has, and the progress. |
| wrong_name, first_hint, slate, remarks | They help the player. |
| main, app, keys, shortcuts | They run the game, and read its keys. |
| view, story_panel, sign_panel, slate_panel, word_list, notebook, picture | They lay the screen out, and draw its parts. |
| story, lettering, styles, window | They have the prose, the look and the sizes that those parts share. |

Each module's tests are beside it. The other .tests files are helpers (fixtures, keyboard, player and slate_sight), whole games (playthrough and hard_play), or independent readings of the rules (model, solver and fairness), which must stay separate from the code that they check.
