// The terms that the table's claims are written in.

part of conntable

// A flow is in at most one store, under a tag that's been used up. A link has a timer that's due no
// later than it is, and is in the queue just if it says so.
spec fn Table.is_in_order(self, flow: Flow) -> Bool {
  if @links.get(flow) is some(held) {
    @half_open.get(flow) is none
      and @quiet.get(flow) is none
      and @tags.has_used(flow, held.value.tag)
      and held.is_queued == held.value.is_queued
      and @timers.due_of(held.slot) is some(due)
      and due <= held.value.due
  } else if @half_open.get(flow) is some(offered) {
    @quiet.get(flow) is none and @tags.has_used(flow, offered.tag)
  } else {
    true
  }
}

// Whether a flow's link, its slot, its timer and its quiet record are all as they were.
spec fn Table.leaves_alone(self, before: Table, flow: Flow) -> Bool {
  identical(@links.get(flow), before.links.get(flow))
    and @quiet.get(flow) == before.quiet.get(flow)
    and (if @links.get(flow) is some(held) {
      @timers.due_of(held.slot) == before.timers.due_of(held.slot)
    })
}

spec fn Table.leaves_others_alone(self, before: Table, changed: Flow) -> Bool {
  every flow: Flow { flow == changed or @leaves_alone(before, flow) }
}
