// Classifies an address from the model's value there. Nothing here sees the map.

import ./levels { Levels }

pub type Verdict =
  // The value reaches this many of the levels, and isn't within the margin of any.
  | band(Size)
  // The value is within the margin of the level at this index, and no level is nearer.
  | too_close(Size)
  // The model returned NaN.
  | no_value

// What was found at one address.
pub data Finding {
  // The model's value at the address itself.
  value: F64,
  verdict: Verdict,
}

pub fn classify(value: F64, levels: Levels, margin: F64) -> Finding {
  claim identical(result.value, value)
  claim is_right(result, levels.values, margin)

  band = levels.band_of(value) else return Finding { value, verdict: :no_value }
  if nearest_level(value, band, levels.values) is some(nearest)
      and covers(margin, (value - levels.values[nearest]).abs()) {
    return Finding { value, verdict: :too_close(nearest) }
  }

  Finding { value, verdict: :band(band) }
}

// The allowance is for decimals, since as doubles 55.1 - 55 is a hair more than 0.1. Adding it to
// the largest margin would overflow, and so take in an infinite distance.
fn covers(margin: F64, distance: F64) -> Bool { distance - margin <= margin / 1e9 }

// Only the levels on each side are compared, since a farther one's distance can round to the same.
fn nearest_level(value: F64, band: Size, levels: [F64]) -> Size? {
  if levels.is_empty() { return none }
  if band == 0 { return 0 }
  if band < levels.size and (value - levels[band]).abs() < (value - levels[band - 1]).abs() {
    band
  } else {
    band - 1
  }
}

pub spec fn is_right(finding: Finding, levels: [F64], margin: F64) -> Bool {
  value = finding.value
  match finding.verdict {
    :no_value => value.is_nan()
    :too_close(rank) => rank < levels.size
      and is_within(margin, value, levels[rank])
      and is_nearest(rank, value, levels)
    :band(band) => not value.is_nan() and band <= levels.size and every rank, level in levels {
      (rank < band) == (value >= level) and not is_within(margin, value, level)
    }
  }
}

// The distance is over the margin by no more than a billionth of the margin.
spec fn is_within(margin: F64, value: F64, level: F64) -> Bool {
  value.is_finite() and (value - level).abs() - margin <= margin / 1e9
}

// No level is nearer, none lies between this one and the value, and a tie goes to the one below.
spec fn is_nearest(rank: Int, value: F64, levels: [F64]) -> Bool {
  levels.get(rank) is some(named) and every other in levels {
    (value - named).abs() <= (value - other).abs()
      and not named < other <= value
      and not value <= other < named
      and if other < value < named { (value - named).abs() < (value - other).abs() }
  }
}

// The list has the index of each close call once, in ascending order, and nothing else.
pub spec fn lists_close_calls(indexes: [Size], findings: [Finding]) -> Bool {
  (every index in indexes { index < findings.size })
    and (every i in 1..indexes.size { indexes[i - 1] < indexes[i] })
    and every index, finding in findings {
      indexes.has(index) == (finding.verdict is :too_close(_))
    }
}

// Returns the indexes of the findings that are too close to call.
pub fn close_calls(findings: [Finding]) -> List<Size> {
  claim lists_close_calls(result, findings)

  var indexes = List<Size>()
  for index, finding in findings {
    if finding.verdict is :too_close(_) { indexes.push(index) }
  }

  indexes
}
