import ./random_game { Calls, Extras }
import ./transcript { run }

test "hidden cards that show in ids, order and repeats change nothing" (
  seed: u64,
  calls: Calls,
  extras: Extras,
  real: u64,
  other: u64,
) {
  expect run(seed, calls, extras, real) == run(seed, calls, extras, other)
}
