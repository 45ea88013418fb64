#!/bin/sh
# Runs the callers in C++ that use neither weights nor estimates.
. test/common.sh

test_wrapper() {
  build wrapper "$checked" cpp/tests/wrapper.cpp
  "$out/wrapper"
}

test_whist() {
  build whist -O2 -Iexamples cpp/tests/whist.cpp
  "$out/whist"
}

test_large() {
  build large -O2 -Iexamples cpp/tests/large.cpp
  "$out/large"
}

test_examples() {
  build demo "$checked" examples/whist.cpp
  "$out/demo" 7 > "$out/hand"
  [ "$(grep -c '(' "$out/hand")" = 52 ]
  tail -n 1 "$out/hand" | grep '^North and South took'

  build high_card "$checked" examples/high_card.cpp
  [ "$("$out/high_card")" = "With a 1, fold.
With a 5, bet." ]
}

run_side_by_side wrapper whist large examples
