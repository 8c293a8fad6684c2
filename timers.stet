// At most one timer for each slot of a FlowMap, in a binary heap of fixed capacity. Unlike std's
// Heap, it can move or remove a timer in the middle, so canceled timers never pile up.

import ./flow_map { Slot }

part proofs/timers

pub data Timer { due: Duration, slot: Slot }

// The heap is `heap[..count]`, and `positions` says where in it each slot's timer is.
pub type Timers { heap: List<Timer>, count: Size, positions: List<u32> }
  claim every pub method { @is_valid() }

// A helper is called while the heap has a hole, so this can't be a claim on the type itself.
pub spec fn Timers.is_valid(self) -> Bool {
  opaque
  @is_valid_around(no_hole)
}

// When a slot's timer is due, or none if it has no timer.
pub spec fn Timers.due_of(self, slot: Slot) -> Duration? {
  opaque
  @due_around(no_hole, slot)
}

// Whether one slot's timer is now as given, and every other is as it was before.
pub spec fn Timers.has_only_set(self, before: Timers, changed: Slot, due: Duration?) -> Bool {
  every slot: Slot {
    @due_of(slot) == if slot == changed { due } else { before.due_of(slot) }
  }
}

pub fn Timers.new(capacity: Size) -> Timers {
  claim result.is_valid()
  claim every slot: Slot { result.due_of(slot) is none }

  Timers {
    heap: List.filled(capacity, Timer { due: 0s, slot: 0 }),
    count: 0,
    positions: List.filled(capacity, u32(0)),
  }
}

pub fn Timers.earliest(self) -> Timer? {
  proved require @is_valid()

  claim if result is some(timer) { @due_of(timer.slot) == timer.due }
  claim every slot: Slot {
    if @due_of(slot) is some(due) { result is some(timer) and timer.due <= due }
  }

  // No timer is due before its parent, so none is due before the root.
  proof root_is_earliest(self, @count)
  if @count == 0 { none } else { @heap[0] }
}

// Starts a timer for a slot that has none.
pub fn Timers.add(edit self, slot: Slot, due: Duration) {
  require @count < @heap.size
  proved require @is_valid() and @due_of(slot) is none

  claim @has_only_set(old self, slot, due)

  @count += 1
  @settle(@count - 1, Timer { due, slot })
}

// Changes when a slot's timer is due.
pub fn Timers.move(edit self, slot: Slot, due: Duration) {
  proved require @is_valid() and @due_of(slot) is not none

  claim @has_only_set(old self, slot, due)

  @settle(@positions[slot], Timer { due, slot })
}

// Makes a slot's timer due no later than this.
pub fn Timers.bring_forward(edit self, slot: Slot, due: Duration) {
  proved require @is_valid() and @due_of(slot) is not none

  claim (old self).due_of(slot) is some(was) and @has_only_set(old self, slot, min(was, due))

  if due < @heap[@positions[slot]].due { @move(slot, due) }
}

pub fn Timers.remove(edit self, slot: Slot) {
  proved require @is_valid() and @due_of(slot) is not none

  claim @has_only_set(old self, slot, none)

  @count -= 1
  hole = Int(@positions[slot])
  if hole < @count { @settle(hole, @heap[@count]) }
}

// Fills a hole in the heap with a timer, first moving the hole up or down to where that belongs.
fn Timers.settle(edit self, start: Int, timer: Timer) {
  proved require 0 <= start < @count and @is_valid_around(start)
  proved require @due_around(start, timer.slot) is none

  claim @is_valid_around(no_hole)
  claim every slot: Slot {
    @due_around(no_hole, slot)
      == if slot == timer.slot { some(timer.due) } else { (old self).due_around(start, slot) }
  }

  var hole = start
  while hole > 0 and timer.due < @heap[(hole - 1) / 2].due {
    invariant 0 <= hole < @count and @is_valid_around(hole)

    // Moving the hole loses no other timer.
    invariant every slot: Slot {
      @due_around(hole, slot) == (old self).due_around(start, slot)
    }

    @put(hole, @heap[(hole - 1) / 2])
    hole = (hole - 1) / 2
  }

  while 2 * hole + 1 < @count {
    invariant 0 <= hole < @count and @is_valid_around(hole)
    invariant every slot: Slot {
      @due_around(hole, slot) == (old self).due_around(start, slot)
    }

    invariant hole == 0 or @heap[(hole - 1) / 2].due <= timer.due

    var child = 2 * hole + 1
    if child + 1 < @count and @heap[child + 1].due < @heap[child].due { child += 1 }
    if timer.due <= @heap[child].due { break }
    @put(hole, @heap[child])
    hole = child
  }

  @put(hole, timer)
}

fn Timers.put(edit self, position: Int, timer: Timer) {
  @heap[position] = timer
  @positions[timer.slot] = u32(position)
}
