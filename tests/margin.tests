// Checks which addresses are too close to call, at the very edge of the margin.

import contours { Request, Verdict }
import random
import ./helpers { airport, at }

fn verdict(value: F64, margin: F64, levels: [F64] = airport.levels) -> Verdict {
  request = Request { ..airport, levels, depth: 0, addresses: [at(900.0, 200.0)], margin }
  map = contours.draw(request, _ => value)
  expect map.too_close.has(0) == (map.findings[0].verdict is :too_close(_))
  map.findings[0].verdict
}

test "a value in tenths that's just the margin from a level is too close to call" {
  expect [54.9, 55.1, 64.9, 65.1].map(value => verdict(value, 0.1))
    == [:too_close(0), :too_close(0), :too_close(1), :too_close(1)]
  expect [54.8, 55.2, 64.8, 65.2].map(value => verdict(value, 0.2))
    == [:too_close(0), :too_close(0), :too_close(1), :too_close(1)]
}

test "a value that's any farther from a level than the margin has a band" {
  expect [54.8, 55.2, 55.1000001].map(value => verdict(value, 0.1))
    == [:band(0), :band(1), :band(1)]
}

test "a margin of 0 takes in only the level itself" {
  expect verdict(55.0, 0.0) == :too_close(0) and verdict(55.00000000000001, 0.0) == :band(1)
}

test "no margin takes in an infinite value" {
  expect verdict(F64.infinity(), F64.max_value()) == :band(2)
  expect verdict(-F64.infinity(), F64.max_value()) == :band(0)
}

test "no margin takes in a value whose distance overflows" {
  expect verdict(7e307, F64.max_value(), [-1e308]) == :too_close(0)
  expect verdict(1e308, F64.max_value(), [-1e308]) == :band(1)
}

test "the margin can be passed by a billionth of itself, and no more" {
  (margin, sign) = (each(1e-300, 0.1, 3.0, 1e300), each(1.0, -1.0))
  expect verdict(sign * margin * (1.0 + 0.999e-9), margin, [0.0]) == :too_close(0)
  expect verdict(sign * margin * (1.0 + 1.001e-9), margin, [0.0]) is :band(_)
  expect verdict(sign * 1_000_000_001.0, 1e9, [0.0]) == :too_close(0)
}

// The right answer is worked out in whole steps of the last decimal place, where nothing rounds.
test "decimal values get the verdicts that they would on paper" (seed: u64) {
  var rng = random.new(seed)
  per_decibel = 10.pow(rng.below(5))
  level = rng.below(400 * per_decibel) - 200 * per_decibel
  margin = rng.below(if rng.chance(0.5) { 4 } else { 10 * per_decibel })

  scale = F64(per_decibel)
  for offset in [-margin - 1, -margin, margin, margin + 1] {
    expected: Verdict = if offset.abs() <= margin {
      :too_close(0)
    } else if offset < 0 {
      :band(0)
    } else {
      :band(1)
    }

    expect verdict(F64(level + offset) / scale, F64(margin) / scale, [F64(level) / scale])
      == expected
  }
}
