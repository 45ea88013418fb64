import ./random_game { Extras, Player }
import ./transcript { Answer, run }

type Split = Int where 0 <= it <= 30

// Leaves out the numbers of playouts, which are for one search alone.
fn verdict(answer: Answer) -> Answer {
  :decided(decision) = answer else return answer
  :decided(Decision { ..decision, finished: 0, estimated: 0, abandoned: 0 })
}

test "two searches equal one, with weights, estimates and a minimum" (
  seed: u64,
  player: Player,
  extras: Extras,
  split: Split,
) {
  (answers, in_parts) = run(seed, [:search(player, split), :search(player, 30 - split)], extras, 0)
  (answer, whole) = run(seed, [:search(player, 30)], extras, 0)
  expect in_parts == whole
  expect verdict(answers[1]) == verdict(answer[0])
}
