# Names From the Drowned Village

A language puzzle for the terminal. SPEC.md describes it.
