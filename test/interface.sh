#!/bin/sh
# Tests the C++ interface, under the sanitizers.
. test/common.sh

test_wrapper() {
  build wrapper "$checked" cpp/tests/wrapper.cpp
  "$out/wrapper"
}

test_guidance() {
  build guidance "$checked" cpp/tests/guidance.cpp
  "$out/guidance"
}

run_side_by_side wrapper guidance
