#pragma once

#include <algorithm>
#include <cstdio>
#include <cstdlib>

#include "nopeek.hpp"

#define EXPECT(...) expect((__VA_ARGS__), #__VA_ARGS__, __FILE__, __LINE__)

inline void expect(bool is_true, const char *what, const char *file, int line) {
  if (is_true) return;
  std::fprintf(stderr, "%s:%d: FAILED: %s\n", file, line, what);
  std::abort();
}

inline bool same_counts(const nopeek::Decision &a, const nopeek::Decision &b) {
  auto is_same = [](const nopeek::Statistics &x, const nopeek::Statistics &y) {
    return x.move == y.move && x.visits == y.visits && x.available == y.available &&
           x.mean_score == y.mean_score && x.estimated == y.estimated;
  };

  return a.move == b.move && std::equal(a.alternatives.begin(), a.alternatives.end(),
                                        b.alternatives.begin(), b.alternatives.end(), is_same);
}

template <class Call>
bool fails_with(nopeek::Problem problem, Call call) {
  try {
    call();
  } catch (const nopeek::Error &error) {
    return error.problem() == problem;
  }

  return false;
}

template <class Exception, class Call>
bool throws(Call call) {
  try {
    call();
  } catch (const Exception &) {
    return true;
  }

  return false;
}

// An exception of the game's own, which the library knows nothing about.
struct Oops {};
