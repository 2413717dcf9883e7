// The noise levels that get lines, and the bands between them.

// A finest cell's side needs room for a separate crossing for each level.
export const max_levels = 1000

pub type Levels { pub readonly values: List<F64> } where values.size <= max_levels
  claim are_ascending(@values)

pub spec fn are_ascending(values: [F64]) -> Bool {
  (every value in values { value.is_finite() }) and every i in 0..values.size {
    every j in 0..i { values[j] < values[i] }
  }
}

// Returns none if there are too many, or they aren't finite and strictly ascending.
pub fn Levels.of(values: [F64]) -> Levels? {
  claim (result is not none) == (values.size <= max_levels and are_ascending(values))
  claim if result is some(levels) { identical(levels.values[..], values) }

  if values.size > max_levels { return none }
  for i, value in values {
    if not value.is_finite() or (i > 0 and values[i - 1] >= value) { return none }
  }

  Levels { values }
}

// Returns how many levels a value reaches, or none if it's NaN.
pub fn Levels.band_of(self, value: F64) -> Size? {
  claim (result is none) == value.is_nan()
  claim if result is some(band) {
    band <= @values.size and every rank, level in @values { (rank < band) == (value >= level) }
  }

  if value.is_nan() { return none }
  @values.find_where(level => value < level) else @values.size
}

// One level, and where it comes among all of them.
pub data Level { value: F64, rank: Size, count: Size } where rank < count <= max_levels

pub fn Levels.at(self, rank: Size) -> Level {
  Level { value: @values[rank], rank, count: @values.size }
}

pub fn Level.is_reached_by(self, value: F64) -> Bool { value >= @value }

// Both are from the same list of levels, and this one comes first.
pub spec fn Level.is_below(self, other: Level) -> Bool {
  @value < other.value and @rank < other.rank and @count == other.count
}
