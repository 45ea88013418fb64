#!/bin/sh
# Tests the games in examples/, and runs each of their programs.
. test/common.sh

test_whist() {
  build whist -O2 -Iexamples cpp/tests/whist.cpp
  "$out/whist"
}

test_whist_demo() {
  build whist_demo "$checked" examples/whist.cpp
  "$out/whist_demo" 7 > "$out/whist_hand"
  [ "$(grep -c '(' "$out/whist_hand")" = 52 ]
  tail -n 1 "$out/whist_hand" | grep '^North and South took'
}

test_rummy() {
  build rummy -O2 -Iexamples cpp/tests/rummy.cpp
  "$out/rummy"
}

test_small_demos() {
  build rummy_demo "$checked" examples/rummy.cpp
  "$out/rummy_demo" 1 > "$out/rummy_hand"
  grep '^The search won' "$out/rummy_hand"
  grep ' and 0 abandoned' "$out/rummy_hand"

  build high_card "$checked" examples/high_card.cpp
  [ "$("$out/high_card")" = "With a 1, fold.
With a 5, bet." ]
}

# Usage: first_block LANGUAGE
first_block() { sed -n "/^\`\`\`$1\$/,\$p" README.md | sed -n '1d; /^```$/q; p'; }

# README.md's first example is the real file, and its commands print what it says that they do.
test_readme() {
  first_block cpp | diff - examples/high_card.cpp
  mkdir "$out/readme"
  cp -R ./*.stet cpp examples "$out/readme"
  first_block sh | (cd "$out/readme" && sh -e) > "$out/printed"
  first_block text | diff - "$out/printed"
}

run_side_by_side whist whist_demo rummy small_demos readme
