# Builds the library, for the scripts that run its callers in C++. They run in the package's folder.
set -eu

out=$(mktemp -d)
trap 'rm -rf "$out"' EXIT
stet build --lib c nopeek.stet -o "$out"

# Usage: build NAME FLAGS SOURCE...
build() {
  name=$1 flags=$2
  shift 2
  cc $flags -c "$out/nopeek_rt.c" -o "$out/$name-rt.o"
  c++ -std=c++17 -Wall -Wextra -Werror $flags -Icpp -I"$out" "$@" cpp/nopeek.cpp \
    "$out/$name-rt.o" "$out/libnopeek.a" -pthread -o "$out/$name"
}

# The sanitizers catch a deal that leaks, is freed twice or is used after its release, and one that
# uses a local of a call that has returned.
checked="-O1 -g -fsanitize=address,undefined -fno-sanitize-recover=all"
export ASAN_OPTIONS=detect_stack_use_after_return=1

# Usage: run_side_by_side NAME...
run_side_by_side() {
  running=
  for name in "$@"; do
    "test_$name" &
    running="$running $!"
  done

  status=0
  for job in $running; do wait "$job" || status=1; done
  return $status
}
