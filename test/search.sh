#!/bin/sh
# Tests what the search chooses in small games, and that it copes with large ones.
. test/common.sh

test_choices() {
  build choices -O2 cpp/tests/choices.cpp
  "$out/choices"
}

test_large() {
  build large -O2 -Iexamples cpp/tests/large.cpp
  "$out/large"
}

run_side_by_side choices large
