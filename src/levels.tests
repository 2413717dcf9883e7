test "levels have to be finite and strictly ascending" {
  expect Levels.of([]) is not none and Levels.of([-3.0, 55.0, 65.0]) is not none
  expect Levels.of([65.0, 55.0]) is none
  expect Levels.of([55.0, 55.0]) is none
  expect Levels.of([55.0, each(F64.nan(), F64.infinity())]) is none
}

test "there can be a thousand levels" {
  expect Levels.of(List.filled_by(1000, i => F64(i))) is not none
  expect Levels.of(List.filled_by(1001, i => F64(i))) is none
}

test "a value that equals a level reaches it" {
  levels = Levels.of([55.0, 65.0]) else panic("these ascend")
  values = [-F64.infinity(), 54.9, 55.0, 64.9, 65.0, F64.infinity(), F64.nan()]
  expect values.map(value => levels.band_of(value)) == [0, 0, 1, 1, 2, 2, none]
}
