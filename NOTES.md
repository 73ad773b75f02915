# Notes

## Open questions about the spec
- The spec doesn't ask for saved games, so the program touches no files. Should it?
- "Each change it needs has appeared in a visible example" is read strictly. The example has to be
  one whose modern form would be different without that change. Examples from higher streets count,
  since they stay in the word list.

## Rules that must always hold
1. Every word that I see went through the same changes in the same order, with no exceptions.
2. I'm never asked about a sign until each change that it needs has shown in an example that I can
   look at.
3. The modern name always claims the house, and nothing else does.
4. A house that I've claimed stays claimed, and the water falls only when its whole street is home.
5. Each deeper street brings a change that I haven't seen, and some changes work only because
   another came first.
6. What the game tells me about the language is true, and it doesn't give a name away unless I ask.
