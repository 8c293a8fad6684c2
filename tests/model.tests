// Gives the table and its plain version the same calls and packets, including ones that no real
// peer would send, from more peers than any of the table's stores can hold.

import conntable { Connection, Counts, Endpoint, Event, Kind, Output, Packet, Settings, Table }
import random
import ./helpers { connect_by }
import ./plain { Did, News, Plain, PlainNote, local_port }

const peers = 8

const settings = Settings {
  max_packet_lifetime: 20ms,
  timeout: 100ms,
  first_retry: 3ms,
  keepalive: 50ms,
  max_connections: 4,
  backlog: 2,
  max_half_open: 3,
  max_quiet: 3,
  allowance: 5,
}

type Pair {
  table: Table,
  model: Plain,
  handed_over: List<Connection> = [],
  last_tags: [u64; peers] = [0; peers],  // The latest that each peer was offered or opened with.
  notes: List<([u8; conntable.note_size], PlainNote)> = [],
}

// Each peer has others that differ from it only in their host, their port or our own port.
fn endpoint(peer: u32) -> Endpoint { Endpoint { host: peer / 4, port: u16(peer / 2 % 2) } }

fn peer_at(remote: Endpoint, port: u16) -> u32 {
  4 * remote.host + 2 * u32(remote.port) + u32(port - 2)
}

fn peer_of(connection: Connection) -> u32 { peer_at(connection.peer(), connection.local_port()) }

fn describe(event: Event) -> (Connection, News) {
  match event {
    :connected(connection) => (connection, :connected)
    :peer_closed(connection) => (connection, :peer_closed)
    :ended(connection, ending) => (connection, News.from_name(ending.name) else panic("same names"))
  }
}

// Returns the peer that an output is about, if it's about any, and what it did.
fn summarize(output: Output) -> (u32?, Did) {
  told = output.event.map(describe)
  connection = told.map(pair => pair.0) else output.deliver_to
  peer =
    output.send.map(packet => peer_at(packet.to, packet.from.port)) else connection.map(peer_of)
  send = output.send.map(packet => (packet.kind, packet.from_tag, packet.to_tag))
  (peer, Did { send, news: told.map(pair => pair.1), delivers: output.deliver_to is not none })
}

fn expect_same(output: Output, peer: u32, expected: Did) {
  (about, did) = summarize(output)
  expect did == expected and (about else peer) == peer
}

fn Pair.receive(edit self, peer: u32, kind: Kind, theirs: u64, ours: u64) {
  (from, to) = (endpoint(peer), Endpoint { host: 99, port: local_port(peer) })
  output = @table.receive(Packet { kind, from, to, from_tag: theirs, to_tag: ours })
  new_tag = output.send?.from_tag else 0
  expect_same(output, peer, @model.receive(peer, kind, theirs, ours, new_tag))
  if output.send?.kind == :offer { @last_tags[peer] = new_tag }
}

fn Pair.hand_over(edit self, connection: Connection) {
  expect not @handed_over.has(connection) and connection.slot < settings.max_connections
  expect @handed_over.all(other => other.slot != connection.slot or @table.state(other) is none)
  @handed_over.push(connection)
}

fn Pair.connect(edit self, peer: u32, limit: Duration?) {
  is_bad_limit = limit is some(time) and not (1000 <= time.micros() <= 3_600_000_000)
  (connection, open) = connect_by(edit @table, limit, local_port(peer), endpoint(peer)) catch e {
    match e {
      conntable.BadLimit(_) => expect is_bad_limit
      conntable.ConnectError(refusal) => expect not is_bad_limit and @model.refusal(peer) == refusal
    }

    return
  }

  expect not is_bad_limit and @model.refusal(peer) is none
  expect_same(Output { send: open }, peer, @model.connect(peer, open.from_tag, limit))
  @last_tags[peer] = open.from_tag
  @hand_over(connection)
}

fn Pair.accept(edit self) {
  connection = @table.accept()
  expect connection.map(peer_of) == @model.accept()
  if connection is some(held) { @hand_over(held) }
}

fn Pair.end(edit self, peer: u32, is_abort: Bool) {
  connection = @handed_over.last_where(held => peer_of(held) == peer) else return
  at = @model.find(peer)
  if at is some(index) and @model.full[index].is_handed_over {
    expect @table.state(connection) == @model.full[index].state
    expected = if is_abort { @model.abort(index) } else { @model.close(index) }
    send: Packet? = if is_abort {
      @table.abort(connection)
    } else {
      @table.close(connection) catch _ { none }
    }

    expect_same(Output { send }, peer, expected)
  } else {
    expect @table.state(connection) is none and @table.abort(connection) is none
  }
}

fn Pair.pass(edit self, time: Duration) {
  deadline = @table.next_deadline()
  @table.tick(@table.now + time)
  var done = List<(u32, Did)>()
  while @table.next_due() is some(output) {
    expect deadline is some(earliest) and earliest <= @table.now
    (peer, did) = summarize(output)
    done.push((peer else panic("a timer's output is never empty"), did))
  }

  expect done.sorted_by(pair => pair.0) == @model.tick(@table.now).sorted_by(pair => pair.0)
}

fn Pair.listen(edit self, port: u16, is_listening: Bool) {
  if is_listening {
    @table.listen(port)
    @model.listening.add(port)
  } else {
    @table.stop_listening(port)
    _ = @model.listening.swap_remove(port)
  }
}

fn Pair.take_note(edit self) {
  if @model.take_note() is some(note) {
    @notes.push((@table.take_note(), note))
  } else {
    expect @table.take_note() fails conntable.NotReady {}
  }
}

fn Pair.report(edit self, age: Int) {
  (bytes, note) = @notes.get(@notes.size - 1 - age) else return
  @table.report_stored(bytes) catch refusal {
    expect @model.report(note) == refusal
    return
  }

  expect @model.report(note) is none
}

// The old handles are kept, and mustn't reach the new table's connections.
fn Pair.restart(edit self) {
  (bytes, _) = @notes.last() else return
  @table = Table.from_note(bytes, 99, settings)
  @model = Plain { settings, restarts: @model.restarts + 1 }
}

test "the table agrees with its plain version" (seed: Int, secret: [u8; 16]) {
  set_time_limit(120s)

  compare(seed, secret, keeps_notes: false)
}

test "they agree too when it gives notes and restarts from them" (seed: Int, secret: [u8; 16]) {
  set_time_limit(120s)

  compare(seed, secret, keeps_notes: true)
}

test "they agree too when connects have limits" (seed: Int, secret: [u8; 16], keeps_notes: Bool) {
  set_time_limit(120s)

  compare(seed, secret, keeps_notes, [0s, 1ms, 3ms, 30ms, 100ms, 130ms, 400ms, 1h, 1h + 1us])
}

test "they agree too when many tags open and reset the same ports" (seed: Int, secret: [u8; 16]) {
  set_time_limit(120s)

  compare(seed, secret, keeps_notes: false, limits: [400ms], has_crowds: true)
}

fn compare(
  seed: Int,
  secret: [u8; 16],
  keeps_notes: Bool,
  limits: [Duration] = [],
  has_crowds: Bool = false,
) {
  var rng = random.new(seed)
  var pair = Pair { table: Table(99, secret, settings), model: Plain { settings } }
  for _ in 0..2000 {
    peer = u32(rng.below(peers))
    (theirs, ours) = (u64(if rng.chance(0.9) { 5 } else { rng.below(3) }), pair.last_tags[peer])
    match rng.below(100) {
      0..=39 => pair.receive(peer, Kind.all[rng.below(Kind.all.size)], theirs, ours)
      40..=44 => pair.receive(peer, Kind.all[rng.below(Kind.all.size)], theirs, u64(rng.below(2)))
      45..=54 => pair.receive(peer, :open, theirs, 0)
      55..=64 => pair.receive(peer, :confirm, theirs, ours)
      65..=69 => pair.connect(
        peer,
        if limits.is_empty() or rng.chance(0.2) { none } else { rng.choice(limits) },
      )
      70..=73 => pair.accept()
      74..=85 => pair.end(peer, rng.chance(0.1))
      86..=88 => pair.listen(local_port(peer), rng.chance(0.9))
      else => pair.pass(rng.below(if rng.chance(0.1) { 150 } else { 8 }) * 1ms)
    }

    while has_crowds and rng.chance(0.7) {
      kinds: [Kind; 5] = [
        :open,
        :open,
        :reset,
        :reset,
        if rng.chance(0.5) { :confirm } else { :offer },
      ]
      crowded = u32(rng.below(2))
      pair.receive(
        crowded,
        kinds[rng.below(kinds.size)],
        u64(2 + rng.below(4)),
        pair.last_tags[crowded],
      )
    }

    if keeps_notes {
      if rng.chance(0.03) { pair.take_note() }
      if rng.chance(0.05) { pair.report(age: rng.below(3)) }
      if rng.chance(0.002) { pair.restart() }
    }

    left = pair.model.left()
    expect pair.table.is_ready() == pair.model.is_ready() and pair.table.handshakes_left() == left
    expect pair.table.wants_note() == (left is some(count) and 2 * count <= settings.allowance)
    expect pair.table.counts() == Counts {
      connections: pair.model.full.size,
      awaiting_accept: pair.model.full.count(full => not full.is_handed_over),
      half_open: pair.model.half_open.size,
      quiet: pair.model.quiet.size,
    }
  }
}
