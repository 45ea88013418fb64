// Chooses moves in games with hidden cards, by Monte Carlo tree search over imagined deals.
