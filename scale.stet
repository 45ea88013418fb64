// The lowest and highest of some of one side's final scores. Moves are compared on such a scale, so
// that one exploration setting suits a game whatever its points are.
pub type Scale { lowest: F64, highest: F64 }

// Returns a scale that has seen no scores.
pub fn Scale.new() -> Scale { Scale { lowest: F64.infinity(), highest: -F64.infinity() } }

pub fn Scale.include(edit self, score: F64) {
  @include_all(Scale { lowest: score, highest: score })
}

pub fn Scale.include_all(edit self, other: Scale) {
  @lowest = min(@lowest, other.lowest)
  @highest = max(@highest, other.highest)
}

// Returns 0 for the lowest score and 1 for the highest, or 0 if they're the same.
pub fn Scale.fraction(self, score: F64) -> F64 {
  // The difference of two halves can't overflow.
  spread = @highest / 2.0 - @lowest / 2.0
  if spread > 0.0 { (score / 2.0 - @lowest / 2.0) / spread } else { 0.0 }
}
