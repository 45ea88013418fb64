#!/bin/sh
# Runs the callers in C++ that use weights and estimates.
. test/common.sh

test_guidance() {
  build guidance "$checked" cpp/tests/guidance.cpp
  "$out/guidance"
}

test_rummy() {
  build rummy -O2 -Iexamples cpp/tests/rummy.cpp
  "$out/rummy"

  build rummy_demo "$checked" examples/rummy.cpp
  "$out/rummy_demo" 1 > "$out/rummy_hand"
  grep '^The search won' "$out/rummy_hand"
  grep ' and 0 abandoned' "$out/rummy_hand"
}

run_side_by_side guidance rummy
