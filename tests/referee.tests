// A referee that watches two hosts, and fails the test when one of the rules in NOTES.md is broken.
// It numbers each end of each connection, and marks every packet with who sent it and when. It
// never looks at a tag, since a host's tags repeat after each reboot.
//
// A half-open record is an end too. A confirm or a `connect` gives that same end a full record. But
// to the application a connection begins with its `connect`, and any that's over is an earlier one.

import conntable { Connection, Endpoint, Event, Holding, Output, Packet, State, Table }

type EndId = Int

type End {
  partner: EndId? = none,
  offered_by: EndId? = none,  // Whose offer it took up.
  oldest_peer: EndId = 0,  // The peer's ends before this one were over when it called `connect`.
  last_crash: Int,  // Packets before this serial were sent before a crash that came before it.
  is_live: Bool = true,
  has_closed: Bool = false,
  limit_at: Duration? = none,      // When its connect times out, until it's connected.
  resets_heard: List<EndId> = [],  // The ends whose last word has reached this one.
}

pub type Marked {
  pub readonly packet: Packet,
  serial: Int,  // Its place among all that were sent.
  sender: EndId? = none,
  last_word_to: EndId? = none,  // For the reset that an end finishes with, the end that it's for.
}

// One host's side of a pair of ports. Seat n is at host n % 2, and faces seat n ^ 1.
pub type Seat {
  pub readonly local: Endpoint,
  pub readonly peer: Endpoint,
  end: EndId? = none,
  pub readonly connection: Connection? = none,  // The same end, once the application has it.
  first_fresh_serial: Int = 0,  // Packets before this were sent before the last end was over.
}

// What a host's table shows for one seat.
pub data View { holding: Holding, state: State? }

pub type Referee {
  pub seats: List<Seat>,
  ends: List<End> = [],
  packets_sent: Int = 0,
  // For each host, packets before this were sent before it booted.
  boot_serials: [Int; 2] = [0, 0],
  pub readonly clean_closes: Int = 0,
}

// Each pair is host 0's port and host 1's.
pub fn Referee.new(port_pairs: [[u16; 2]]) -> Referee {
  var seats = List<Seat>()
  for ports in port_pairs {
    (left, right) = (Endpoint { host: 0, port: ports[0] }, Endpoint { host: 1, port: ports[1] })
    seats.push(Seat { local: left, peer: right })
    seats.push(Seat { local: right, peer: left })
  }

  Referee { seats }
}

pub fn Referee.ends_begun(self) -> Int { @ends.size }

pub fn Referee.view(self, tables: [Table], at: Int) -> View {
  seat = @seats[at]
  View {
    holding: conntable.holding(tables[at % 2], seat.local.port, seat.peer),
    state: if seat.connection is some(held) { tables[at % 2].state(held) } else { none },
  }
}

pub fn Referee.views(self, tables: [Table]) -> List<View> {
  List.filled_by(@seats.size, at => @view(tables, at))
}

// Marks a packet that's about to be sent.
pub fn Referee.mark(edit self, tables: [Table], packet: Packet) -> Marked {
  var marked = Marked { packet, serial: @packets_sent }
  if @find_seat(packet.from, packet.to) is some(at) and @seats[at].end is some(sender) {
    marked.sender = sender
    if packet.kind is :reset and @view(tables, at).holding is :nothing {
      marked.last_word_to = @ends[sender].partner else @ends[sender].offered_by
    }
  }

  @packets_sent += 1
  marked
}

// Notices the ends that have begun or ended at a host.
pub fn Referee.observe_host(edit self, tables: [Table], side: Int) {
  for at in side..@seats.size by 2 { @observe(tables, at) }
}

pub fn Referee.observe_reboot(edit self, tables: [Table], side: Int) {
  @boot_serials[side] = @packets_sent
  for at in side..@seats.size by 2 { @seats[at].first_fresh_serial = @packets_sent }
  @observe_host(tables, side)
}

pub fn Referee.observe_connect(
  edit self,
  tables: [Table],
  at: Int,
  connection: Connection,
  limit_at: Duration,
) {
  @observe(tables, at)
  @seats[at].connection = connection
  end = @seats[at].end else panic("it has just connected")
  @ends[end].oldest_peer = @seats[at ^ 1].end else @ends.size
  @ends[end].last_crash = @last_crash()
  @ends[end].limit_at = limit_at
}

pub fn Referee.observe_close(edit self, at: Int) {
  @ends[@seats[at].end else panic("it has just closed")].has_closed = true
}

pub fn Referee.judge_accept(edit self, side: Int, connection: Connection) {
  edit seat = @seats[@seat_of(side, connection)]

  // Rule 2: no connection is handed over twice.
  expect seat.connection is none
  seat.connection = connection
}

// Judges a connection that the application still has, once its host has done all that's due.
pub fn Referee.judge_survivor(self, at: Int, now: Duration) {
  // Rule 8: a connect isn't still trying after its limit.
  if @seats[at].end is some(end) and @ends[end].limit_at is some(limit) { expect now < limit }
}

// Judges what a packet did, given every seat's view from before it was received.
pub fn Referee.judge_delivery(
  edit self,
  tables: [Table],
  marked: Marked,
  views: [View],
  output: Output,
) {
  addressee = @find_seat(marked.packet.to, marked.packet.from)

  // Rule 3: other flows lose nothing, except a half-open record that an open pushes out.
  for at, before in views {
    if at == addressee or (before.holding is :half_open and marked.packet.kind is :open) {
      continue
    }

    expect @view(tables, at) == before
  }

  if addressee is some(at) { @judge_arrival(tables, at, marked, views[at], output) }
}

pub fn Referee.judge_event(edit self, side: Int, event: Event, now: Duration) {
  connection = match event {
    :connected(about) | :peer_closed(about) | :ended(about, _) => about
  }

  seat = @seats[@seat_of(side, connection)]
  expect connection == seat.connection
  id = seat.end else panic("only a connection can have an event")
  end = @ends[id]
  partner = end.partner.map(other => @ends[other])

  // Rule 8: a connect times out at its limit, and no sooner. Anything else comes before then.
  if end.limit_at is some(limit) { expect (event is :ended(_, :timed_out)) == (now >= limit) }
  match event {
    :connected(_) => @ends[id].limit_at = none
    :peer_closed(_) => expect partner?.has_closed == true
    :ended(_, ending) => {
      // Rule 6: a clean close takes both. And a reset means that the peer really has gone.
      if ending is :closed { expect end.has_closed and partner?.has_closed == true }
      if ending is :reset { expect partner?.is_live != true }
      @clean_closes += Int(ending is :closed)
    }
  }
}

fn Referee.judge_arrival(
  edit self,
  tables: [Table],
  at: Int,
  marked: Marked,
  before: View,
  output: Output,
) {
  after = @view(tables, at)
  if @seats[at].end is none { @observe(tables, at) }

  // Any open may make a half-open record, since that pairs with nobody.
  is_new_offer =
    marked.packet.kind is :open and (before.holding, after.holding) == (:nothing, :half_open)

  was_accepted = (after != before and not is_new_offer)
    or output.event is not none
    or output.deliver_to is not none
    or output.send?.kind == :ack

  if was_accepted { @judge_packet(at, marked) }
  if marked.last_word_to is some(receiver) and marked.sender is some(sender) {
    @ends[receiver].resets_heard.push(sender)
  }

  // Rule 1: a reset only ends a handshake that the peer has left. It may have restarted since.
  if marked.packet.kind is :reset and (before.holding, after.holding) == (:half_open, :nothing) {
    expect @view(tables, at ^ 1).holding is :nothing or marked.serial < @boot_serials[(at ^ 1) % 2]
  }

  if output.deliver_to is not none { expect output.deliver_to == @seats[at].connection }
}

fn Referee.judge_packet(edit self, at: Int, marked: Marked) {
  // Rule 3: an open, forged or not, does nothing to a connection.
  expect marked.packet.kind != :open

  // Rule 1: the packet isn't from the time of an earlier connection.
  expect marked.serial >= @seats[at].first_fresh_serial

  // Rule 1: it isn't from before a crash, at either host, that came before this connection.
  receiver = @seats[at].end else panic("only an end can accept a packet")
  expect marked.serial >= @ends[receiver].last_crash

  // These may come from a host that has no connection, and don't pair anyone.
  if marked.packet.kind is :refuse | :reset { return }
  sender = marked.sender else return

  // Rule 1: a `connect` hears nothing from a connection that was over before it was called.
  expect sender >= @ends[receiver].oldest_peer

  // Rules 1 and 10: a packet that its sender's reset has overtaken is from an end that's over.
  expect not @ends[receiver].resets_heard.has(sender)

  // An end makes its offer to any open, so that pairs nobody either.
  if marked.packet.kind is :offer {
    @ends[receiver].offered_by = sender
    return
  }

  // Rules 1, 2 and 5: an end hears one other end in its life, and no second end hears that one.
  expect (@ends[receiver].partner else sender) == sender
  expect (@ends[sender].partner else receiver) == receiver
  (@ends[receiver].partner, @ends[sender].partner) = (sender, receiver)
}

fn Referee.observe(edit self, tables: [Table], at: Int) {
  has_end = @view(tables, at).holding is not :nothing
  last_crash = @last_crash()
  edit seat = @seats[at]
  if has_end and seat.end is none {
    seat.end = @ends.size
    @ends.push(End { last_crash })
  } else if not has_end and seat.end is some(end) {
    @ends[end].is_live = false
    (seat.end, seat.connection, seat.first_fresh_serial) = (none, none, @packets_sent)
  }
}

fn Referee.last_crash(self) -> Int { max(@boot_serials[0], @boot_serials[1]) }

fn Referee.find_seat(self, local: Endpoint, peer: Endpoint) -> Int? {
  @seats.find_where(seat => seat.local == local and seat.peer == peer)
}

fn Referee.seat_of(self, side: Int, connection: Connection) -> Int {
  local = Endpoint { host: u32(side), port: connection.local_port() }
  @find_seat(local, connection.peer()) else panic("a flood's handshakes never finish")
}
