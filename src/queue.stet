// Chooses which cell to split next, when a limit may not cover them all.
//
// The largest error can't simply go first, since a rim or a cliff keeps its error however finely
// it's split. So each kind of work waits in its own lane, and the lanes take turns.

import ./mesh { CellId }

pub type Lane =
  // A line that gets more accurate with each split.
  | smooth_line
  // A line at a gap, a cliff or a peak that's still too narrow for its cells. This holds the lowest
  // and the highest band at the corners, so that a cliff can't hold up a peak at other levels.
  | rough_line(Size, Size)
  // There's no line, and no estimate.
  | rim
  // There's no line, but the error leaves room for one.
  | near_level
  // Only an address needs the split.
  | address

// Each group gets a third of the turns, however many lanes it has.
table group_of(lane: Lane) -> Size {
  :smooth_line                    => 0
  :rough_line(_, _)               => 1
  :rim or :near_level or :address => 2
}

pub type Queue { groups: [Group; 3], turn: Size = 0 }

type Group {
  lanes: Map<Lane, Heap<Entry>> = Map(),
  // The keys of `lanes`, in the order of their turns.
  turns: Deque<Lane> = Deque(),
}

data Entry { id: CellId, urgency: F64 }

fn comes_first(a: Entry, b: Entry) -> Bool { a.urgency > b.urgency }

pub fn Queue.new() -> Queue { Queue { groups: [Group {}, Group {}, Group {}] } }

// Within a lane, the most urgent cell goes first.
pub fn Queue.push(edit self, id: CellId, lane: Lane, urgency: F64) {
  edit group = @groups[group_of(lane)]
  if not group.lanes.has(lane) { group.turns.push_back(lane) }
  group.lanes.get_or_insert(lane, Heap()).push(Entry { id, urgency }, comes_first)
}

// A cell that's no longer waiting is dropped, and doesn't cost its lane a turn.
pub fn Queue.pop(edit self, is_waiting: fn(CellId) -> Bool) -> CellId? {
  for _ in 0..@groups.size {
    found = @groups[@turn].pop(is_waiting)
    @turn = (@turn + 1) % @groups.size
    if found is not none { return found }
  }

  none
}

fn Group.pop(edit self, is_waiting: fn(CellId) -> Bool) -> CellId? {
  loop {
    lane = try @turns.pop_front()
    edit entries = @lanes.get(lane) else panic("only a lane that's in use has a turn")
    while entries.pop(comes_first) is some(entry) {
      if is_waiting(entry.id) {
        @turns.push_back(lane)
        return entry.id
      }
    }

    @lanes.swap_remove(lane)
  }
}
