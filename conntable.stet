// A connection table: it opens and closes a transport's connections, and does no I/O of its own.
//
// Give it each packet that arrives and the time, and send the packets that it returns.
//
// This file has the public types and calls, but for those about notes, which are in restart.stet.
// link_store.stet and listening.stet do their work, and rules.stet has their claims' terms.

pub module

import ./flow_map { Flow, FlowMap, Slot }
import ./half_open { HalfOpen }
import ./halves { Halves }
import ./link { Change, Link }
import ./note { Count, Note }
import ./packet { Tag, no_tag }
import ./settings
import ./tags { TagSource }
import ./timers { Timers }
import ./tiny { TinyRecords }

part link_store, listening, receive_rules, restart, rules

pub type Endpoint = packet.Endpoint
pub type Kind = packet.Kind
pub type Packet = packet.Packet
pub type Settings = settings.Settings
pub type Capacity = settings.Capacity
pub type Allowance = settings.Allowance
pub type State = link.State
pub type Ending = link.Ending

pub const packet_size = packet.packet_size

// Refers to one connection, and never to a later one. `slot` is less than `max_connections`, and no
// two live connections share it, so it can index a transport's own buffers.
pub type Connection {
  internal readonly flow: Flow,
  internal readonly tag: Tag,
  pub readonly slot: u32,
}

Connection is Equal

pub fn Connection.peer(self) -> Endpoint {
  Endpoint { host: @flow.peer_host, port: @flow.peer_port }
}

pub fn Connection.local_port(self) -> u16 { @flow.local_port }

// Events are only about connections that came from `connect` or `accept`.
pub type Event = connected(Connection) | peer_closed(Connection) | ended(Connection, Ending)

// `deliver_to` is set for a data or receipt packet that the transport should take, after the event.
pub data Output { send: Packet? = none, event: Event? = none, deliver_to: Connection? = none }

pub type ConnectError = starting | in_use | quiet | full | needs_note

ConnectError is Shown {
  fn text(self) -> Text {
    match self {
      :starting =>
        "the table is new, and is waiting out its quiet period or for its note to be stored"
      :in_use => "there's already a connection between those ports"
      :quiet => "the last connection between those ports is still in its quiet period"
      :full => "the table has reached max_connections or max_quiet"
      :needs_note => "the allowance is used up, until a new restart note is reported stored"
    }
  }
}

// This isn't a case of ConnectError, since callers of `connect` may match all of those.
pub type BadLimit {}

BadLimit is Shown {
  fn text(self) -> Text { "a connect's limit has to be from 1 millisecond to 1 hour" }
}

pub type UseError = connecting | already_closed | ended

UseError is Shown {
  fn text(self) -> Text {
    match self {
      :connecting => "the connection's handshake hasn't finished"
      :already_closed => "our direction of the connection has been closed"
      :ended => "the connection has ended"
    }
  }
}

// A flow is in at most one of the stores. Each has its own room, so none can crowd out another.
pub unique type Table {
  pub readonly host: u32,
  pub readonly settings: Settings,
  pub readonly now: Duration = 0s,
  tags: TagSource,
  cover: Cover = :unlimited,
  notes_given: NotesGiven? = none,
  listening: List<u64>,  // One bit for each port.
  links: FlowMap<Link>,  // Its queue is the acceptance queue.
  timers: Timers,        // One for each link, due no later than the link is.
  half_open: TinyRecords<HalfOpen>,
  // Each has its connection's tag, or `no_tag` unless that closed cleanly. There's extra room for
  // every link, so that ending one can't fail.
  quiet: TinyRecords<Halves>,
}
  claim @listening.size == 65_536 / 64
  claim @half_open.now == @now
    and @quiet.now == @now
    and @quiet.lifetime == @settings.quiet_period()
  claim every flow: Flow { @is_in_order(flow) }
  // Rule 1, across a reboot: a table begins nothing until it's ready.
  claim every flow: Flow {
    @is_ready() or (@links.get(flow) is none and @half_open.get(flow) is none)
  }
  // Rule 1: it never counts past the note that it's held to, and only a report moves that on.
  claim if @cover is :up_to(limit) { @tags.issued <= limit <= @next_limit() }
  claim if @notes_given is some(given) {
    given.first <= given.latest <= @next_limit()
      and (if @cover is :unreported { given.first == @next_limit() })
  }
  claim if @cover is :unlimited { @notes_given is none }
  claim every pub method except [take_note, report_stored] { @cover == old @cover }
  claim every pub method except [connect, connect_within, receive] {
    @tags.issued == old @tags.issued
  }
  claim every pub method {
    @tags.secret == old @tags.secret and @tags.issued >= old @tags.issued
  }
  claim @timers.is_valid()
  claim every slot: Slot { @timers.due_of(slot) is none or @links.is_live(slot) }
  // Rules 1 and 2: a tag passes through its stages once. So none is used again on its flow after
  // its connection is over, and no handshake enters the queue twice.
  claim every pub method { @only_went_forward(old self) }
  claim every pub method { @keeps_peers(old self) and @keeps_slots(old self) }
  claim every pub method except [receive] { @queued_nothing(old self) }
  claim every pub method except [connect, connect_within, accept] { @handed_over_nothing(old self) }
  // Rule 8: nothing moves a connect's limit.
  claim every pub method { @keeps_limits(old self) }
  // Rule 1: a half-open record forgets no opener, and no reset while its confirm may still come.
  claim every pub method { @keeps_openers(old self) }
  // A quiet period is never cut short.
  claim every pub method { @keeps_quiet(old self) }

// Takes all the memory that the table will ever use. The secret should be random, since whoever
// knows it can forge packets.
pub fn Table.new(host: u32, secret: [u8; 16], settings: Settings) -> Table {
  claim result.cover is :unlimited and result.now == 0s

  empty_table(host, TagSource(secret), :unlimited, settings)
}

fn empty_table(host: u32, source: TagSource, cover: Cover, settings: Settings) -> Table {
  proved require cover is not :up_to(_)

  seed = tags.hash_seed(source.secret)
  period = settings.quiet_period()
  Table {
    host,
    settings,
    tags: source,
    cover,
    listening: List.filled(65_536 / 64, u64(0)),
    links: FlowMap.new(settings.max_connections, seed, Link.opening(no_tag, 0s, settings, 0s)),
    timers: Timers(settings.max_connections),
    half_open: TinyRecords(settings.max_half_open, period, seed, HalfOpen(no_tag, no_tag)),
    quiet: TinyRecords(settings.max_quiet + settings.max_connections, period, seed, Halves(no_tag)),
  }
}

// A new table can't know which tags it used before a reboot, so it treats every flow as recently
// closed. It begins no connection until one quiet period has passed. One that's made from a note
// does know, and only waits until the next table would know of its tags too.
pub fn Table.is_ready(self) -> Bool {
  claim if @cover is :unlimited { result == (@now >= @settings.quiet_period()) }

  match @cover {
    :unlimited => @now >= @settings.quiet_period()
    :unreported => false
    :up_to(_) => true
  }
}

pub fn Table.listen(edit self, port: u16) {
  claim every other: u16 {
    @is_listening(other) == (other == port or (old self).is_listening(other))
  }

  @listening[port / 64] |= u64(1) << (port % 64)
}

// Connections that are already waiting for `accept` stay.
pub fn Table.stop_listening(edit self, port: u16) {
  claim every other: u16 {
    @is_listening(other) == (other != port and (old self).is_listening(other))
  }

  @listening[port / 64] &= ~(u64(1) << (port % 64))
}

pub fn Table.is_listening(self, port: u16) -> Bool {
  ((@listening[port / 64] >> (port % 64)) & 1) == 1
}

// Begins a handshake, and returns the connection and the packet to send. A `connected` or an
// `ended` event will say how it went.
pub fn Table.connect(edit self, local_port: u16, peer: Endpoint) -> (Connection, Packet)
    fails ConnectError {
  spec wanted = Flow { peer_host: peer.host, peer_port: peer.port, local_port }

  claim never allocates

  // Rule 3: it takes no other connection's place.
  claim @leaves_others_alone(old self, wanted)
  claim succeeds == (old self).can_connect(wanted)
  claim if succeeds {
    @has_just_opened(old self, wanted, result.0, result.1)
      and @limit_at(wanted) == @now + @settings.timeout
  } else {
    identical(self, old self)
  }

  @begin_connect(local_port, peer, @settings.timeout)
}

// The same, but the handshake times out once `limit` has passed, and not after the table's timeout.
pub fn Table.connect_within(
  edit self,
  local_port: u16,
  peer: Endpoint,
  limit: Duration,
) -> (Connection, Packet) fails BadLimit | ConnectError {
  spec wanted = Flow { peer_host: peer.host, peer_port: peer.port, local_port }
  spec is_in_range = 1000 <= limit.micros() <= 3_600_000_000

  claim never allocates

  // Rules 3 and 9: it takes no other connection's place, and moves no other's timer.
  claim @leaves_others_alone(old self, wanted)
  claim if not is_in_range { fails BadLimit }
  claim succeeds == (is_in_range and (old self).can_connect(wanted))
  claim if succeeds {
    @has_just_opened(old self, wanted, result.0, result.1) and @limit_at(wanted) == @now + limit
  } else {
    identical(self, old self)
  }

  if limit < 1ms or limit > 1h { fail BadLimit {} }
  @begin_connect(local_port, peer, limit)
}

// Returns the connection that has waited longest, on any port.
pub fn Table.accept(edit self) -> Connection? {
  claim never allocates
  claim if result is some(accepted) {
    (old @links).at(accepted.slot).is_queued and not @links.at(accepted.slot).is_queued
  }

  // Rule 2: the connection moves on from the queue, and no other does.
  claim if result is some(accepted) {
    (old self).stage(accepted.flow, accepted.tag) is :queued
      and @is_held(accepted)
      and @leaves_others_alone(old self, accepted.flow)
  } else {
    identical(self, old self)
  }

  slot = try @links.first_queued()
  @links.dequeue(slot)
  if @links.at(slot).accept() { @timers.bring_forward(slot, @now) }
  @connection_at(slot)
}

// Returns the packet to put in front of the transport's data.
pub fn Table.data_header(self, connection: Connection) -> Packet fails UseError {
  claim succeeds == (@state(connection) is some(:established | :peer_closed))
  claim if succeeds { result.kind is :data and @is_sent_by(result, connection) }

  @packet_from(@sending_slot(connection), :data)
}

// Returns the packet to put in front of the transport's answer to data, such as an acknowledgment.
// Unlike data, that can be sent after we've closed.
pub fn Table.receipt_header(self, connection: Connection) -> Packet fails UseError {
  claim succeeds == (@state(connection) is some(state) and state is not :opening | :confirming)
  claim if succeeds { result.kind is :receipt and @is_sent_by(result, connection) }

  @packet_from(@connected_slot(connection), :receipt)
}

// Closes our direction, and returns the packet to send. The peer's stays open until it closes too.
// A close can overtake data, so wait until the peer has acknowledged all of yours.
pub fn Table.close(edit self, connection: Connection) -> Packet fails UseError {
  claim never allocates
  claim @leaves_others_alone(old self, connection.flow)
  claim if succeeds { (old self).is_sent_by(result, connection) } else { identical(self, old self) }

  // Rule 6: an open direction can always be closed, and that leaves the peer's as it was.
  claim succeeds == ((old self).state(connection) is some(:established | :peer_closed))
  claim if succeeds {
    result.kind is :close
      and ((old self).state(connection), @state(connection)) is (some(:established), some(:closing))
        | (some(:peer_closed), some(:finishing))
  }

  slot = @sending_slot(connection)
  @links.at(slot).close(@now, @settings)
  @timers.bring_forward(slot, @links.at(slot).due)
  @packet_from(slot, :close)
}

// Ends a connection at once, with no event. Returns a reset to send, if there's a peer to tell.
pub fn Table.abort(edit self, connection: Connection) -> Packet? {
  claim never allocates
  claim @leaves_others_alone(old self, connection.flow)
  claim @stage(connection.flow, connection.tag) is not :queued | :handed_over
  claim if result is some(reset) {
    reset.kind is :reset
      and (old self).is_sent_by(reset, connection)
      and @has_just_gone_quiet(connection.flow)
  }

  // An earlier connection's handle doesn't reach a later one.
  claim if (old self).stage(connection.flow, connection.tag) is :over { identical(self, old self) }

  @abandon(try @slot_of(connection))
}

// Returns none once the connection has ended.
pub fn Table.state(self, connection: Connection) -> State? {
  claim (result is not none) == (@stage(connection.flow, connection.tag) is :queued | :handed_over)

  @links.at(try @slot_of(connection)).state
}

pub data Counts { connections: Size, awaiting_accept: Size, half_open: Size, quiet: Size }

pub fn Table.counts(self) -> Counts {
  Counts {
    connections: @links.size,
    awaiting_accept: @links.queue_size,
    half_open: @half_open.count(),
    quiet: @quiet.count(),
  }
}

// Sets the clock to the time since the table was made. Other calls take it to be that time.
// Follow this with `next_due`, until that returns none.
pub fn Table.tick(edit self, now: Duration) {
  require now >= @now

  claim never allocates
  claim identical(@links, old @links)

  @now = now
  @half_open.advance(now)
  @quiet.advance(now)
}

// Returns the next retry, probe, timeout or event that the clock has reached.
pub fn Table.next_due(edit self) -> Output? {
  claim never allocates

  // Rule 3: the clock only ends a connection whose own timer is due.
  claim every flow: Flow {
    if (old @links).get(flow) is some(was) and was.value.due > @now { @links.get(flow) is not none }
  }

  // Rule 7: no connection that's due is passed over.
  claim every flow: Flow {
    if result is none and @links.get(flow) is some(held) { held.value.due > @now }
  }

  // Rule 8: a connect doesn't time out before its limit, and sends nothing but a reset after it.
  claim every flow: Flow {
    if (old self).limit_at(flow) is some(limit) and @now < limit { @limit_at(flow) == limit }
  }

  claim if result?.send is some(outgoing) and outgoing.kind is not :reset {
    not (old self).is_past_limit(flow_of(outgoing.reply(:ack)))
  }

  claim if result?.send is some(outgoing) { not answers_open(outgoing) }
  claim if result?.event is some(event) { (old self).is_held(event.connection()) }

  while @timers.earliest() is some(timer) and timer.due <= @now {
    invariant @only_went_forward(old self) and @keeps_peers(old self) and @keeps_slots(old self)

    // A timer gives the application no connection, and queues none.
    invariant @handed_over_nothing(old self) and @queued_nothing(old self)
    invariant every flow: Flow { @limit_at(flow) == (old self).limit_at(flow) }
    invariant every flow: Flow {
      if (old @links).get(flow) is some(was) and was.value.due > @now {
        @links.get(flow)?.value.due == was.value.due
      }
    }

    slot = timer.slot
    alarm = @links.at(slot).ring(@now, @settings)
    @timers.move(slot, @links.at(slot).due)
    match alarm {
      :nothing => {}
      :report_peer_closed => return Output { event: @event_for(slot, :peer_closed) }
      :send(kind) => return Output { send: @packet_from(slot, kind) }
      :give_up => {
        event = @event_for(slot, :ended(:timed_out))
        return Output { send: @abandon(slot), event }
      }
    }
  }

  none
}

// Returns a time before which `next_due` has nothing to return, for an event loop to sleep until.
// Any other call may bring it forward. A loop that wakes sooner, as for a packet, has to tick then.
pub fn Table.next_deadline(self) -> Duration? {
  claim every flow: Flow {
    if @links.get(flow) is some(held) { result is some(deadline) and deadline <= held.value.due }
  }

  @timers.earliest()?.due
}

// Takes a packet from the wire. Any packet is allowed, however old, repeated or forged. Each of
// these claims is spelled out in receive_rules.stet.
pub fn Table.receive(edit self, incoming: Packet) -> Output {
  claim never allocates

  // Rule 3: a packet only reaches the connection whose ports and tags it has.
  claim @leaves_others_alone(old self, flow_of(incoming))
  claim @kept_stranger_out(old self, incoming, result)
  claim told_only_of_addressee(old self, incoming, result)

  // Rule 1: nothing from an earlier connection gets into a later one.
  claim @ignored_packet_for_ended(old self, incoming)
  claim @took_only_an_answer(old self, incoming, result)
  claim answered_only_an_open(incoming, result)

  // Rule 1: an opener's reset stops its own confirm, and a stranger's stops nobody's.
  claim @heeds_whom_it_offered(old self, incoming, result)
  claim @obeyed_openers_reset(old self, incoming)
  claim @exposed_only_to_opener(old self, incoming)
  claim @outlasted_strangers_reset(old self, incoming)

  claim @queued_only_by_confirm(old self, incoming)             // Rule 2.
  claim @kept_our_direction_open(old self, incoming)            // Rule 6.
  claim @closed_only_after_both(old self, incoming, result)     // Rule 6.
  claim @ignored_packet_past_limit(old self, incoming, result)  // Rule 8.

  // Good packets do get in, and only a new handshake uses any allowance.
  claim @queued_good_confirm(old self, incoming)
  claim delivered_good_data(old self, incoming, result)
  claim @counted_only_new_handshake(old self, incoming)

  if incoming.to.host != @host { return Output {} }

  flow = flow_of(incoming)

  // A flood mostly waits for memory, so a handshake's packets wait for the stores at once.
  if incoming.kind is :open | :confirm {
    @quiet.prefetch(flow)
    @half_open.prefetch(flow)
  }

  if @links.find(flow) is some(slot) {
    if @links.at(slot).owns(incoming, @now) { return @hear(slot, incoming) }
    return Output { send: @answer_stranger(slot, incoming) }
  }

  if @quiet.find(flow) is some(slot) {
    return Output { send: answer_quietly(@quiet.at(slot).whole(), incoming) }
  }

  if not @is_ready() { return Output { send: reset_for(incoming) } }

  match incoming.kind {
    :open => Output { send: @answer_open(flow, incoming) }
    :confirm => Output { send: @answer_confirm(flow, incoming) }
    :reset => {
      @withdraw_offer(flow, incoming)
      Output {}
    }
    else => Output { send: reset_for(incoming) }
  }
}

// A quiet record keeps its tag only if the connection closed cleanly. The peer may then still be
// waiting for a close_ack, and a reset would spoil its ending.
fn answer_quietly(tag: Tag, incoming: Packet) -> Packet? {
  if tag == no_tag or incoming.to_tag != tag { return reset_for(incoming) }
  if incoming.kind is :close { incoming.reply(:close_ack) } else { none }
}

// Answers a packet for a connection that we don't have, if its sender believes that we do.
fn reset_for(incoming: Packet) -> Packet? {
  match incoming.kind {
    :confirm | :ack | :probe | :close | :close_ack | :data | :receipt => incoming.reply(:reset)
    :open | :offer | :refuse | :reset => none
  }
}

internal fn flow_of(incoming: Packet) -> Flow {
  Flow {
    peer_host: incoming.from.host,
    peer_port: incoming.from.port,
    local_port: incoming.to.port,
  }
}
