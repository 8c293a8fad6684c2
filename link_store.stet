// The table's links: making and freeing them along with their timers, passing packets to them, and
// going between their slots and the application's handles.

part of conntable

fn Table.has_room(self) -> Bool {
  not @links.is_full() and @quiet.count() < @settings.max_quiet
}

fn Table.begin_connect(
  edit self,
  local_port: u16,
  peer: Endpoint,
  limit: Duration,
) -> (Connection, Packet) fails ConnectError {
  flow = Flow { peer_host: peer.host, peer_port: peer.port, local_port }
  if not @is_ready() { fail ConnectError.starting }
  if @links.find(flow) is not none { fail ConnectError.in_use }
  if @quiet.find(flow) is not none { fail ConnectError.quiet }
  if not @has_room() { fail ConnectError.full }
  if not @has_allowance() and @half_open.find(flow) is none { fail ConnectError.needs_note }

  // If the peer has opened too, it may have taken up our offer, so that has to remain our tag.
  tag = @take_half_open(flow) else @tags.issue(flow)
  slot = @add_link(flow, Link.opening(tag, @now, @settings, limit))
  (@connection_at(slot), @packet_from(slot, :open))
}

fn Table.add_link(edit self, flow: Flow, added: Link) -> Slot {
  proved require @links.get(flow) is none
    and @half_open.get(flow) is none
    and @quiet.get(flow) is none
  proved require @tags.has_used(flow, added.tag) and @is_ready()

  claim @links.is_live(result) and @links.flow_at(result) == flow
  claim identical(@links.get(flow)?.value, some(added))
  claim @leaves_others_alone(old self, flow)

  slot = @links.add(flow, added)
  if added.is_queued { @links.enqueue(slot) }
  @timers.add(slot, added.due)
  slot
}

// Frees a link's slot. Given a tag, it leaves a quiet record that has it.
fn Table.release(edit self, slot: Slot, quiet_tag: Tag?) {
  spec released = (old @links).flow_at(slot)
  proved require @links.is_live(slot)

  claim @links.get(released) is none and @leaves_others_alone(old self, released)
  claim @quiet.get(released)?.since == if quiet_tag is none { none } else { some(@now) }

  if quiet_tag is some(tag) { _ = @quiet.add(@links.flow_at(slot), Halves(tag)) }
  if @links.at(slot).is_queued { @links.dequeue(slot) }
  @timers.remove(slot)
  @links.remove(slot)
}

// Ends a link without its peer's agreement, and returns the reset that says so.
fn Table.abandon(edit self, slot: Slot) -> Packet? {
  proved require @links.is_live(slot)

  reset = if @links.at(slot).has_peer() { @packet_from(slot, :reset) } else { none }
  @release(slot, quiet_tag: if reset is none { none } else { no_tag })
  reset
}

fn Table.hear(edit self, slot: Slot, incoming: Packet) -> Output {
  proved require @links.is_live(slot) and @links.at(slot).owns(incoming, @now)

  was_due = @links.at(slot).due
  reaction = @links.at(slot).hear(incoming, @now, @settings)

  // Most packets only put the keepalive off. The timer is left to ring early, which is far cheaper
  // than moving it for each of them.
  if @links.at(slot).due < was_due { @timers.bring_forward(slot, @links.at(slot).due) }

  send = reaction.reply.map(kind => incoming.reply(kind))
  deliver_to = if @links.at(slot).delivers(incoming.kind) { @connection_at(slot) } else { none }
  change = reaction.change else return Output { send, deliver_to }
  event = @event_for(slot, change)

  // After a refusal or a reset the peer has nothing left, so there's nobody to stay quiet for.
  if change is :ended(ending) {
    @release(slot, quiet_tag: if ending is :closed { @links.at(slot).tag } else { none })
  }

  Output { send, event, deliver_to }
}

// Answers a packet that has a link's endpoints, but isn't meant for it.
fn Table.answer_stranger(self, slot: Slot, incoming: Packet) -> Packet? {
  held = @links.at(slot)
  if held.is_past_limit(@now) { return none }
  if incoming.kind is not :open { return reset_for(incoming) }
  if held.has_stopped_confirming(@now, @settings) { return none }

  // Both ends have opened at once. If we've taken up the peer's offer, it still needs ours.
  if not held.has_peer() or (held.state is :confirming and held.peer_tag() == incoming.from_tag) {
    return offer(incoming, held.tag)
  }

  // The peer may have rebooted, or the open may be old or forged. So ask, and change nothing. If
  // the peer has forgotten us it'll answer with a reset, and its next open will get through.
  if held.state is :confirming { none } else { @packet_from(slot, :probe) }
}

fn Table.event_for(self, slot: Slot, change: Change) -> Event? {
  if @links.at(slot).is_queued { return none }

  connection = @connection_at(slot)
  match change {
    :connected => :connected(connection)
    :peer_closed => :peer_closed(connection)
    :ended(ending) => :ended(connection, ending)
  }
}

fn Table.slot_of(self, connection: Connection) -> Slot? {
  slot = try @links.find(connection.flow)
  if @links.at(slot).tag == connection.tag { slot } else { none }
}

fn Table.connected_slot(self, connection: Connection) -> Slot {
  slot = @slot_of(connection) else fail UseError.ended
  if @links.at(slot).is_connecting() { fail UseError.connecting }
  slot
}

fn Table.sending_slot(self, connection: Connection) -> Slot {
  slot = @connected_slot(connection)
  if not @links.at(slot).can_send() { fail UseError.already_closed }
  slot
}

fn Table.connection_at(self, slot: Slot) -> Connection {
  Connection { flow: @links.flow_at(slot), tag: @links.at(slot).tag, slot }
}

fn Table.packet_from(self, slot: Slot, kind: Kind) -> Packet {
  flow = @links.flow_at(slot)
  Packet {
    kind,
    from: Endpoint { host: @host, port: flow.local_port },
    to: Endpoint { host: flow.peer_host, port: flow.peer_port },
    from_tag: @links.at(slot).tag,
    to_tag: @links.at(slot).peer_tag() else no_tag,
  }
}
