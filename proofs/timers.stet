// What holds of the heap while it has a hole, and why its root is the earliest timer.

part of timers

const no_hole = -1

spec fn Timers.due_around(self, hole: Int, slot: Slot) -> Duration? {
  position = Int(try @positions.get(slot))
  if position == hole or position >= @count { return none }
  timer = try @heap.get(position)
  if timer.slot == slot { timer.due } else { none }
}

// Each timer knows its position, and is due no sooner than the nearest one above it.
spec fn Timers.is_valid_around(self, hole: Int) -> Bool {
  @count <= @heap.size
    and (every at in 0..@count {
      at == hole or (@heap[at].slot < @positions.size and @positions[@heap[at].slot] == at)
    })
    and (every at in 1..@count {
      parent = (at - 1) / 2
      if parent == hole {
        hole == 0 or @heap[(hole - 1) / 2].due <= @heap[at].due
      } else {
        at == hole or @heap[parent].due <= @heap[at].due
      }
    })
}

proof fn root_is_earliest(timers: Timers, count: Int) {
  require timers.is_valid_around(no_hole), 0 <= count <= timers.count

  claim every at in 0..count { timers.heap[0].due <= timers.heap[at].due }

  if count > 0 { root_is_earliest(timers, count - 1) }
}
