// At most one timer for each slot of a FlowMap, in a binary heap of fixed capacity. Unlike std's
// Heap, it can move or remove a timer in the middle, so canceled timers never pile up.

import ./flow_map { Slot }

pub data Timer { due: Duration, slot: Slot }

// The heap is `heap[..count]`, and `positions` says where in it each slot's timer is.
pub type Timers { heap: List<Timer>, count: Size, positions: List<u32> }

pub fn Timers.new(capacity: Size) -> Timers {
  Timers {
    heap: List.filled(capacity, Timer { due: 0s, slot: 0 }),
    count: 0,
    positions: List.filled(capacity, u32(0)),
  }
}

pub fn Timers.earliest(self) -> Timer? {
  if @count == 0 { none } else { @heap[0] }
}

// Starts a timer for a slot that has none.
pub fn Timers.add(edit self, slot: Slot, due: Duration) {
  @count += 1
  @settle(@count - 1, Timer { due, slot })
}

// Changes when a slot's timer is due.
pub fn Timers.move(edit self, slot: Slot, due: Duration) {
  @settle(@positions[slot], Timer { due, slot })
}

// Makes a slot's timer due no later than this.
pub fn Timers.bring_forward(edit self, slot: Slot, due: Duration) {
  if due < @heap[@positions[slot]].due { @move(slot, due) }
}

pub fn Timers.remove(edit self, slot: Slot) {
  @count -= 1
  hole = Int(@positions[slot])
  if hole < @count { @settle(hole, @heap[@count]) }
}

// Fills a hole in the heap with a timer, first moving the hole up or down to where that belongs.
fn Timers.settle(edit self, start: Int, timer: Timer) {
  var hole = start
  while hole > 0 and timer.due < @heap[(hole - 1) / 2].due {
    @put(hole, @heap[(hole - 1) / 2])
    hole = (hole - 1) / 2
  }

  while 2 * hole + 1 < @count {
    var child = 2 * hole + 1
    if child + 1 < @count and @heap[child + 1].due < @heap[child].due { child += 1 }
    if timer.due <= @heap[child].due { break }
    @put(hole, @heap[child])
    hole = child
  }

  @put(hole, timer)
}

fn Timers.put(edit self, position: Int, timer: Timer) {
  @heap[position] = timer
  @positions[timer.slot] = u32(position)
}
