fn verdict(value: F64, margin: F64) -> Verdict {
  classify(value, Levels.of([55.0, 65.0]) else panic("these ascend"), margin).verdict
}

test verdict {
  54.25, 0.5           => :band(0)
  54.5, 0.5            => :too_close(0)
  55.5, 0.5            => :too_close(0)
  55.75, 0.5           => :band(1)
  65.0, 0.0            => :too_close(1)
  65.25, 0.0           => :band(2)
  61.0, 8.0            => :too_close(1)
  60.0, 8.0            => :too_close(0)
  F64.infinity(), 0.5  => :band(2)
  -F64.infinity(), 0.5 => :band(0)
  F64.nan(), 0.5       => :no_value
}

test "a close call names the nearer of two levels, even if their distances round to the same" {
  levels = Levels.of([1.0, 1.0.nextafter(2.0)]) else panic("these ascend")
  expect classify(9.0, levels, 10.0).verdict == :too_close(1)
  expect classify(-9.0, levels, 10.0).verdict == :too_close(0)
}
