// What `Table.receive` claims. In each, `before` is the table that was given `incoming`, and
// `output` is what the call returned. rules.stet has the terms that other calls' claims share.

part of conntable

// No open can touch a connection, and nor can any packet that lacks its tags.
spec fn Table.kept_stranger_out(self, before: Table, incoming: Packet, output: Output) -> Bool {
  if incoming.kind is :open or not before.was_expecting(incoming) {
    identical(@links, before.links)
      and identical(@timers, before.timers)
      and identical(@quiet, before.quiet)
      and output.event is none
      and output.deliver_to is none
  }
}

// What the application is told is about the connection that the packet was addressed to.
spec fn told_only_of_addressee(before: Table, incoming: Packet, output: Output) -> Bool {
  (if output.deliver_to is some(connection) { before.is_addressed_to(incoming, connection) })
    and (if output.event is some(event) { before.is_addressed_to(incoming, event.connection()) })
}

// A packet for a connection that's over changes nothing, unless it's an open.
spec fn Table.ignored_packet_for_ended(self, before: Table, incoming: Packet) -> Bool {
  if before.stage_for(incoming) is :over and incoming.kind is not :open { identical(self, before) }
}

// Until a `connect` has a peer, it's only moved by an answer to its own open.
spec fn Table.took_only_an_answer(self, before: Table, incoming: Packet, output: Output) -> Bool {
  next = @state_for(incoming)
  if before.state_for(incoming) == :opening {
    output.deliver_to is none and match incoming.kind {
      :offer => next is some(:opening | :confirming) and output.event is none
      :refuse => next is none | some(:opening)
      else => next == :opening and output.event is none
    }
  }
}

// A table gives those answers to nothing else, so they can't be older than the `connect`.
spec fn answered_only_an_open(incoming: Packet, output: Output) -> Bool {
  if output.send is some(answer) and answers_open(answer) {
    incoming.kind is :open and answer.to == incoming.from and answer.to_tag == incoming.from_tag
  }
}

// The next four are about resets that reach a half-open record. The first two are for its openers.
// From when it makes someone its offer, it heeds their reset.
spec fn Table.heeds_whom_it_offered(self, before: Table, incoming: Packet, output: Output) -> Bool {
  if output.send is some(answer) and answer.kind is :offer and before.state_for(incoming) is none {
    @heeds(answer.reply(:reset))
  }
}

// A reset that it heeds either ends it, or bars the sender for as long as its confirm can last.
spec fn Table.obeyed_openers_reset(self, before: Table, incoming: Packet) -> Bool {
  if incoming.kind is :reset and incoming.to.host == @host and before.heeds(incoming) {
    @stage_for(incoming) is :over or @bars(incoming, @now + @settings.max_packet_lifetime)
  }
}

// The other two are for strangers. An open exposes the record to no tag but its own sender's.
spec fn Table.exposed_only_to_opener(self, before: Table, incoming: Packet) -> Bool {
  flow = flow_of(incoming)
  every tag: Tag {
    if incoming.kind is :open and tag != incoming.from_tag and @is_exposed_to(flow, tag) {
      before.is_exposed_to(flow, tag)
    }
  }
}

// A reset from a tag that it isn't exposed to leaves it in place, and bars nobody else.
spec fn Table.outlasted_strangers_reset(self, before: Table, incoming: Packet) -> Bool {
  if incoming.kind is :reset
      and before.stage_for(incoming) is :half_open
      and not before.is_exposed_to(flow_of(incoming), incoming.from_tag) {
    @stage_for(incoming) is :half_open and every tag: Tag {
      tag == incoming.from_tag or not @bars(Packet { ..incoming, from_tag: tag }, @now)
    }
  }
}

// Only a confirm puts a connection in the queue, and it uses up its half-open record.
spec fn Table.queued_only_by_confirm(self, before: Table, incoming: Packet) -> Bool {
  flow = flow_of(incoming)
  every tag: Tag {
    if @stage(flow, tag) is :queued and before.stage(flow, tag) is not :queued {
      tag == incoming.to_tag and before.is_good_confirm(incoming)
    }
  }
}

// Nothing but a reset closes our direction.
spec fn Table.kept_our_direction_open(self, before: Table, incoming: Packet) -> Bool {
  if before.state_for(incoming) is some(:established | :peer_closed)
      and incoming.kind is not :reset {
    @state_for(incoming) is some(:established | :peer_closed)
  }
}

// A clean ending takes both closes, and leaves the ports quiet.
spec fn Table.closed_only_after_both(
  self,
  before: Table,
  incoming: Packet,
  output: Output,
) -> Bool {
  state = before.state_for(incoming)
  if output.event is some(:ended(_, :closed)) {
    (state, incoming.kind) is (some(:half_closed), :close) | (some(:finishing), :close_ack)
      and @has_just_gone_quiet(flow_of(incoming))
  }
}

// Once a connect's limit is reached, no packet connects it or makes it send.
spec fn Table.ignored_packet_past_limit(
  self,
  before: Table,
  incoming: Packet,
  output: Output,
) -> Bool {
  if before.is_past_limit(flow_of(incoming)) { identical(self, before) and output == Output {} }
}

// A good confirm to a listening port gets in while there's room.
spec fn Table.queued_good_confirm(self, before: Table, incoming: Packet) -> Bool {
  if before.is_good_confirm(incoming)
      and incoming.to.host == @host
      and @is_listening(incoming.to.port)
      and before.has_room()
      and before.links.queue_size < @settings.backlog {
    @stage_for(incoming) is :queued
  }
}

// Good data gets through to a connection that the application has, until its peer closes.
spec fn delivered_good_data(before: Table, incoming: Packet, output: Output) -> Bool {
  if before.stage_for(incoming) is :handed_over
      and incoming.kind is :data
      and incoming.to.host == before.host
      and before.was_expecting(incoming)
      and before.state_for(incoming) is some(:established | :closing | :half_closed) {
    output.deliver_to is not none
  }
}

// Only a new half-open record uses any allowance. With none left, an open from new ports changes
// nothing.
spec fn Table.counted_only_new_handshake(self, before: Table, incoming: Packet) -> Bool {
  flow = flow_of(incoming)
  is_new = before.half_open.get(flow) is none
  @tags.issued == before.tags.issued + Int(is_new and @half_open.get(flow) is not none)
    and (if incoming.kind is :open and is_new and before.handshakes_left() == 0 {
      identical(self, before)
    })
}

// The stage of the tag that a packet is sent to.
spec fn Table.stage_for(self, incoming: Packet) -> Stage {
  @stage(flow_of(incoming), incoming.to_tag)
}

// The state of the link on a packet's ports, whatever its tags.
spec fn Table.state_for(self, incoming: Packet) -> State? {
  @links.get(flow_of(incoming))?.value.state
}

// Whether a packet confirms a half-open record that doesn't bar its sender.
spec fn Table.is_good_confirm(self, incoming: Packet) -> Bool {
  incoming.kind is :confirm and @stage_for(incoming) is :half_open and not @bars(incoming, @now)
}

// Whether a reset from this tag might end a flow's half-open record, or leave another tag barred.
internal spec fn Table.is_exposed_to(self, flow: Flow, tag: Tag) -> Bool {
  @half_open_at(flow) is some(record) and not record.is_safe_from(tag, @now)
}

// Whether a packet has the ports and the tags of a connection that the application holds.
spec fn Table.is_addressed_to(self, incoming: Packet, connection: Connection) -> Bool {
  incoming.to.host == @host
    and connection.flow == flow_of(incoming)
    and connection.tag == incoming.to_tag
    and @is_held(connection)
    and @was_expecting(incoming)
}

// Whether a packet has the tag that we gave its flow, and the peer's too if we've taken one.
spec fn Table.was_expecting(self, incoming: Packet) -> Bool {
  flow = flow_of(incoming)
  if @links.get(flow)?.value is some(held) {
    incoming.to_tag == held.tag and (held.state is :opening or held.peer_tag() == incoming.from_tag)
  } else {
    @offered_tag(flow) == incoming.to_tag
  }
}
