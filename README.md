# Names From the Drowned Village

A language puzzle for the terminal. A drought uncovers a village whose signs are in an old form of an invented language. You see a few old words beside their modern forms, work out how the sounds changed, and type the modern name on each sign so that a family can claim its house.

    kiwifa → ciwifa    rakir → racir    kuyur → kuyur        kiska → ?

A village has 21 houses on six streets, and eight sound changes. Each street brings one or two more, and from the third street on, their order matters.

## Build and play

    stet build -o tmp/drowned-village
    tmp/drowned-village                          # village 1
    tmp/drowned-village --village 7 --street 3   # another language, from its third street

Use a window of at least 80 by 24. Nothing is saved, but on leaving, the game prints the options that bring you back to your street.

| Key | What it does |
|-|-|
| letters, Backspace | Spell the name |
| Enter | Call the name out, or go on |
| ← → | Try another house on the street |
| ↑ ↓ | Scroll the examples |
| Tab | Switch between the examples and the notebook of changes from finished streets |
| ? | Get a hint: first the examples to compare, then the changes, then the answer |
| Esc | Leave |

## What's proved
- The modern form of a word is what's left after the village's changes, in their one order. A change treats each letter by that letter and its two neighbors alone. It never lengthens a word, or alters one that has none of its letters.
- Each change that the sign in front of you needs shows in an example on your street or a higher one. A village is checked for this whenever it's made, and that check is proved exact.
- A house on your street is claimed by its modern name and by nothing else. No wrong name, hint or walk along the street takes a claim away.
- You go down to the next street only when every house on yours is claimed, though `--street` can start you lower.

## What's only tested
- That a change picks out the right neighbors, such as a vowel or the end of the word. The claims share that code, so it's compared with a plain model.
- That a number yields a village at all, that each street adds a change, and that deep signs need chains of two and three changes.
- That the examples are enough to deduce each sign. A theory that's wrong in one way (a change left out, misplaced in the order or given another setting, as src/rivals.stet lists) either contradicts an example or gives the right name anyway. Theories that are wrong in several ways aren't tried.
- The screen and the keys, including that the examples are drawn, and that the hints and the notebook are true. The tests play whole villages by reading the screen.

The tests cover villages 1 to 32 and a few others, and play the first eight.

## The code
| In src/ | What it has |
|-|-|
| change, history, wording | Sound changes, their order, and their English |
| lineage, lexicon, rivals, excavate | Making a village from its number |
| village, game, advice | The fairness rule, the player's progress, and help |
| app, view, sign_panel, word_list, notebook, picture, styles, story | The screen, the keys and the prose |
