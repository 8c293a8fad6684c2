// The terms that the table's claims are written in.

part of conntable

// A flow is in at most one store, under a tag that's been used up. A link has a timer that's due no
// later than it is, and is in the queue just if it says so.
spec fn Table.is_in_order(self, flow: Flow) -> Bool {
  if @links.get(flow) is some(held) {
    @half_open.get(flow) is none
      and @quiet.get(flow) is none
      and @tags.has_used(flow, held.value.tag)
      and held.is_queued == held.value.is_queued
      and @timers.due_of(held.slot) is some(due)
      and due <= held.value.due
  } else if @half_open.get(flow) is some(offered) {
    @quiet.get(flow) is none and @tags.has_used(flow, offered.value.tag())
  } else {
    true
  }
}

// Whether a flow's link, its slot, its timer and its quiet record are all as they were.
spec fn Table.leaves_alone(self, before: Table, flow: Flow) -> Bool {
  identical(@links.get(flow), before.links.get(flow))
    and @quiet.get(flow) == before.quiet.get(flow)
    and (if @links.get(flow) is some(held) {
      @timers.due_of(held.slot) == before.timers.due_of(held.slot)
    })
}

spec fn Table.leaves_others_alone(self, before: Table, changed: Flow) -> Bool {
  every flow: Flow { flow == changed or @leaves_alone(before, flow) }
}

// How far a flow's connection with one tag has come, in order. A `connect` skips the queue.
internal type Stage = unborn | half_open | queued | handed_over | over

internal spec fn Table.stage(self, flow: Flow, tag: Tag) -> Stage {
  if @links.get(flow)?.value is some(held) and held.tag == tag {
    if held.is_queued { :queued } else { :handed_over }
  } else if @offered_tag(flow) == tag {
    :half_open
  } else if @tags.has_used(flow, tag) {
    :over
  } else {
    :unborn
  }
}

internal spec fn Table.only_went_forward(self, before: Table) -> Bool {
  every flow: Flow {
    every tag: Tag { Int(@stage(flow, tag)) >= Int(before.stage(flow, tag)) }
  }
}

// Whether every connection that the application now has, it had before.
spec fn Table.handed_over_nothing(self, before: Table) -> Bool {
  every flow: Flow {
    if @links.get(flow)?.value is some(held) and not held.is_queued {
      before.stage(flow, held.tag) is :handed_over
    }
  }
}

// Whether every connection that's in the acceptance queue was there before.
spec fn Table.queued_nothing(self, before: Table) -> Bool {
  every flow: Flow {
    if @links.get(flow)?.value is some(held) and held.is_queued {
      before.stage(flow, held.tag) is :queued
    }
  }
}

// Whether each connection that had a peer, and hasn't ended, has the same one.
spec fn Table.keeps_peers(self, before: Table) -> Bool {
  every flow: Flow {
    if before.links.get(flow)?.value is some(was) and @links.get(flow)?.value is some(held) {
      held.tag == was.tag
        and (if was.has_peer() { held.has_peer() and held.peer_tag() == was.peer_tag() })
    }
  }
}

// Whether each connection that hasn't ended is in the same slot.
spec fn Table.keeps_slots(self, before: Table) -> Bool {
  every flow: Flow {
    if before.links.get(flow) is some(was) and @links.get(flow) is some(held) {
      held.slot == was.slot
    }
  }
}

// A connect is refused while the table is new or the ports are taken, and otherwise only if it's
// full, or a new handshake would go past its note.
spec fn Table.can_connect(self, flow: Flow) -> Bool {
  @is_ready()
    and @links.get(flow) is none
    and @quiet.get(flow) is none
    and @has_room()
    and (@handshakes_left() != 0 or @half_open.get(flow) is not none)
}

// Rules 1 and 2: no earlier connection on a connect's ports had its tag. It uses one of the
// allowance, unless it takes over a half-open record.
spec fn Table.has_just_opened(
  self,
  before: Table,
  flow: Flow,
  opened: Connection,
  open: Packet,
) -> Bool {
  before.stage(flow, opened.tag) is :unborn | :half_open
    and @is_held(opened)
    and opened.flow == flow
    and open.from_tag == opened.tag
    and open.kind is :open
    and @tags.issued == before.tags.issued + Int(before.half_open.get(flow) is none)
}

// When a flow's connect reaches its limit, if it's still trying. A plain one's is the timeout.
internal spec fn Table.limit_at(self, flow: Flow) -> Duration? {
  (try @links.get(flow)).value.limit_at()
}

spec fn Table.is_past_limit(self, flow: Flow) -> Bool {
  @limit_at(flow) is some(limit) and @now >= limit
}

// Whether each connect that's still trying is new, or was trying before with the same limit.
internal spec fn Table.keeps_limits(self, before: Table) -> Bool {
  every flow: Flow {
    if @links.get(flow)?.value is some(held) and held.is_connecting() {
      before.stage(flow, held.tag) is :unborn | :half_open
        or (before.links.get(flow)?.value is some(was)
          and was.tag == held.tag
          and was.is_connecting()
          and was.limit_at() == held.limit_at())
    }
  }
}

internal spec fn Table.half_open_at(self, flow: Flow) -> HalfOpen? { @half_open.get(flow)?.value }

spec fn Table.offered_tag(self, flow: Flow) -> Tag? { (try @half_open_at(flow)).tag() }

// Whether the half-open record that a packet is sent to would heed its sender's reset.
internal spec fn Table.heeds(self, incoming: Packet) -> Bool {
  @stage(flow_of(incoming), incoming.to_tag) is :half_open
    and @half_open_at(flow_of(incoming)) is some(record)
    and record.may_be_from(incoming.from_tag)
}

// Whether the half-open record that a packet is sent to bars its sender, up to a given time.
internal spec fn Table.bars(self, incoming: Packet, until: Duration) -> Bool {
  @stage(flow_of(incoming), incoming.to_tag) is :half_open
    and @half_open_at(flow_of(incoming)) is some(record)
    and record.barred(until) == incoming.from_tag
}

// Whether each half-open record that's left heeds all that it did, and lifts no bar early.
internal spec fn Table.keeps_openers(self, before: Table) -> Bool {
  every incoming: Packet {
    if @stage(flow_of(incoming), incoming.to_tag) is :half_open {
      (if before.heeds(incoming) { @heeds(incoming) }) and every until: Duration {
        if before.bars(incoming, until)
            and @now <= until <= before.now + @settings.max_packet_lifetime {
          @bars(incoming, until)
        }
      }
    }
  }
}

// Whether each quiet record is still there, unless its whole period has passed.
spec fn Table.keeps_quiet(self, before: Table) -> Bool {
  every flow: Flow {
    if before.quiet.get(flow) is some(kept) {
      @quiet.get(flow) == kept
        or @now.micros() - kept.since.micros() > before.settings.quiet_period().micros()
    }
  }
}

spec fn Event.connection(self) -> Connection {
  match self {
    :connected(connection) | :peer_closed(connection) | :ended(connection, _) => connection
  }
}

spec fn answers_open(given: Packet) -> Bool { given.kind is :offer | :refuse }

// Whether the application has a connection, and this handle has its slot.
spec fn Table.is_held(self, connection: Connection) -> Bool {
  @stage(connection.flow, connection.tag) is :handed_over
    and @links.get(connection.flow)?.slot == connection.slot
}

// Whether a packet goes from a live connection to its peer, with both their tags.
spec fn Table.is_sent_by(self, outgoing: Packet, connection: Connection) -> Bool {
  outgoing.from == Endpoint { host: @host, port: connection.local_port() }
    and outgoing.to == connection.peer()
    and @links.get(connection.flow)?.value is some(held)
    and held.tag == connection.tag
    and held.has_peer()
    and outgoing.from_tag == held.tag
    and held.peer_tag() == outgoing.to_tag
}

spec fn Table.has_just_gone_quiet(self, flow: Flow) -> Bool { @quiet.get(flow)?.since == @now }

// The limit that a note would have, if it were taken now.
spec fn Table.next_limit(self) -> Int { @tags.issued + @settings.allowance }

// Whether this is a table's own note or the one that it was made from, and a restart from it would
// count on past every tag that the table can issue before its next report.
internal spec fn Table.is_covered_by(self, kept: Note) -> Bool {
  kept.secret == @tags.secret and kept.limit <= @next_limit() and match @cover {
    :unlimited => false
    :unreported => @tags.issued <= max(kept.limit, earliest_start)
    :up_to(limit) => limit <= kept.limit
  }
}

spec fn Table.has_just_started_from(self, kept: Note) -> Bool {
  @cover is :unreported
    and @tags.secret == kept.secret
    and @tags.issued == max(kept.limit, earliest_start)
}
