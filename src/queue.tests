fn Queue.drain(edit self, is_waiting: fn(CellId) -> Bool) -> List<CellId> {
  var ids = List<CellId>()
  while @pop(is_waiting) is some(id) { ids.push(id) }
  ids
}

test "each cell that's still waiting comes out once" (entries: List<(Lane, u8, Bool)>) {
  var queue = Queue.new(), expected = List<CellId>()
  for id, (lane, urgency, is_waiting) in entries {
    queue.push(id, lane, F64(urgency))
    if is_waiting { expected.push(id) }
  }

  expect queue.drain(id => entries[id].2).sorted() == expected
}

test "groups take turns, as do a group's lanes, and urgency only counts within a lane" {
  lanes: List<Lane> = [
    :smooth_line,
    :smooth_line,
    :rim,
    :rim,
    :address,
    :rough_line(0, 1),
    :rough_line(1, 2),
  ]

  var queue = Queue.new()
  for id, lane in lanes { queue.push(id, lane, F64(id)) }
  expect queue.drain(_ => true) == [1, 5, 3, 0, 6, 4, 2]
}
