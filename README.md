# nopeek

Chooses moves in games with hidden cards, for programs in C++. SPEC.md says what it's to do.
