#pragma once

#include "nopeek.hpp"

// Makes settings by name, as in `With().look_ahead(2).max_moves(6)`. The rest keep their defaults.
class With {
 public:
  With &exploration(double weight) { settings_.exploration = weight; return *this; }
  With &max_moves(std::int64_t moves) { settings_.max_moves = moves; return *this; }
  With &look_ahead(std::int64_t moves) { settings_.look_ahead = moves; return *this; }
  With &min_visits(std::int64_t visits) { settings_.min_visits = visits; return *this; }

  operator nopeek::Settings() const { return settings_; }

 private:
  nopeek::Settings settings_;
};
