// Classifies an address from the model's value there. Nothing here sees the map.

import ./levels { Levels }

pub type Verdict =
  // The value reaches this many of the levels, and isn't within the margin of any.
  | band(Size)
  // The value is within the margin of the level at this index, and no level is nearer.
  | too_close(Size)
  // The model returned NaN.
  | no_value

// What was found at one address.
pub data Finding {
  // The model's value at the address itself.
  value: F64,
  verdict: Verdict,
}

pub fn classify(value: F64, levels: Levels, margin: F64) -> Finding {
  claim identical(result.value, value)
  claim is_right(result, levels.values, margin)

  band = levels.band_of(value) else return Finding { value, verdict: :no_value }
  if levels.values.find_min_by(level => (value - level).abs()) is some(nearest)
      and (value - levels.values[nearest]).abs() <= margin {
    return Finding { value, verdict: :too_close(nearest) }
  }

  Finding { value, verdict: :band(band) }
}

pub spec fn is_right(finding: Finding, levels: [F64], margin: F64) -> Bool {
  value = finding.value
  match finding.verdict {
    :no_value => value.is_nan()
    :too_close(rank) => rank < levels.size and (value - levels[rank]).abs() <= margin
    :band(band) => not value.is_nan() and band <= levels.size and every rank, level in levels {
      (rank < band) == (value >= level) and not (value - level).abs() <= margin
    }
  }
}

// Returns the indexes of the findings that are too close to call.
pub fn close_calls(findings: [Finding]) -> List<Size> {
  claim every index in result { index < findings.size }
  claim every index, finding in findings { result.has(index) == (finding.verdict is :too_close(_)) }

  var indexes = List<Size>()
  for index, finding in findings {
    if finding.verdict is :too_close(_) { indexes.push(index) }
  }

  indexes
}
