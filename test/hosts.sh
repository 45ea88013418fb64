#!/bin/sh
# Builds the library, and runs its callers in C++. It runs in the package's folder.
set -eu

out=$(mktemp -d)
trap 'rm -rf "$out"' EXIT
stet build --lib c nopeek.stet -o "$out"

# Usage: build NAME FLAGS SOURCE...
build() {
  name=$1 flags=$2
  shift 2
  cc $flags -c "$out/nopeek_rt.c" -o "$out/$name-rt.o"
  c++ -std=c++17 -Wall -Wextra -Werror $flags -Icpp -I"$out" "$@" cpp/nopeek.cpp \
    "$out/$name-rt.o" "$out/libnopeek.a" -pthread -o "$out/$name"
}

# The sanitizers catch a deal that leaks, is freed twice or is used after its release.
checked="-O1 -g -fsanitize=address,undefined -fno-sanitize-recover=all"

test_wrapper() {
  build wrapper "$checked" cpp/tests/wrapper.cpp
  "$out/wrapper"
}

test_guidance() {
  build guidance "$checked" cpp/tests/guidance.cpp
  "$out/guidance"
}

test_whist() {
  build whist -O2 -Iexamples cpp/tests/whist.cpp
  "$out/whist"
}

test_rummy() {
  build rummy -O2 -Iexamples cpp/tests/rummy.cpp
  "$out/rummy"

  build rummy_demo "$checked" examples/rummy.cpp
  "$out/rummy_demo" 1 > "$out/rummy_hand"
  grep '^The search won' "$out/rummy_hand"
  grep ' and 0 abandoned' "$out/rummy_hand"
}

test_large() {
  build large -O2 -Iexamples cpp/tests/large.cpp
  "$out/large"
}

test_examples() {
  build demo "$checked" examples/whist.cpp
  "$out/demo" 7 > "$out/hand"
  [ "$(grep -c '(' "$out/hand")" = 52 ]
  tail -n 1 "$out/hand" | grep '^North and South took'

  build high_card "$checked" examples/high_card.cpp
  [ "$("$out/high_card")" = "With a 1, fold.
With a 5, bet." ]
}

running=
for name in wrapper guidance whist rummy large examples; do
  "test_$name" &
  running="$running $!"
done

status=0
for job in $running; do wait "$job" || status=1; done
exit $status
