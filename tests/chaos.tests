// Two hosts use one pair of ports over and over, on a rough wire, while they reboot and are
// flooded. A referee numbers each end of each connection, and marks every packet with who sent it
// and when. It never looks at a tag, and a host's tags repeat after each reboot.
//
// A half-open record is an end too. A confirm or a `connect` gives that same end a full record.

import conntable { Connection, Endpoint, Event, Holding, Output, Packet, Settings, Table }
import random
import ../wire { Conditions, Wire }
import ./helpers { boot }

const step = 10ms
const port: u16 = 7

const lifetime = 100ms

// With the longer keepalive, a connection can outlast its peer's reboot without noticing it.
fn draw_settings(edit rng: random.Rng) -> Settings {
  Settings {
    max_packet_lifetime: lifetime,
    timeout: if rng.chance(0.5) { 60ms } else { 600ms },
    first_retry: 20ms,
    keepalive: if rng.chance(0.3) { 200ms } else { 3s },
    max_connections: 1,
    max_half_open: 2,
    max_quiet: 1,
  }
}

type EndId = Int

type End {
  partner: EndId? = none,
  is_live: Bool = true,
  has_closed: Bool = false,
  resets_heard: List<EndId> = [],  // The ends whose last word has reached this one.
}

// `serial` is the packet's place among all that were sent.
// It's a last word if it's the reset that its sender ended with.
type Marked { packet: Packet, sender: EndId?, serial: Int, is_last_word: Bool }

type Host {
  table: Table,
  booted_at: Duration = 0s,
  end: EndId? = none,
  connection: Connection? = none,  // The same end, once the application has it.
  first_fresh_serial: Int = 0,     // Packets before this were sent before the last end was over.
}

type World {
  rng: random.Rng,
  wire: Wire<Marked>,
  hosts: [Host; 2],
  ends: List<End> = [],
  now: Duration = 0s,
  packets_sent: Int = 0,
  clean_closes: Int = 0,
}

// How often each host does each thing, as a chance per step.
type Habits { connect: F64, accept: F64, close: F64, abort: F64, reboot: F64, flood: F64 }

fn listening_table(side: Int, settings: Settings) -> Table {
  var table = boot(u32(side), settings)
  table.listen(port)
  table
}

fn World.new(seed: Int) -> World {
  var rng = random.new(seed)
  conditions = Conditions {
    delay: step,
    max_delay: lifetime,
    straggler_chance: rng.float(),
    loss_chance: 0.7 * rng.float(),
    repeat_chance: rng.float(),
  }

  settings = draw_settings(edit rng)
  hosts = [
    Host { table: listening_table(0, settings) },
    Host { table: listening_table(1, settings) },
  ]
  World { rng, wire: Wire<Marked>.new(conditions, seed), hosts }
}

fn World.send(edit self, side: Int, packet: Packet?) {
  outgoing = packet else return
  is_last_word = outgoing.kind is :reset and @hosts[side].holding() is :nothing
  sender = @hosts[side].end
  @wire.send(@now, Marked { packet: outgoing, sender, serial: @packets_sent, is_last_word })
  @packets_sent += 1
}

fn Host.holding(self) -> Holding {
  conntable.holding(@table, port, Endpoint { host: 1 - @table.host, port })
}

// Notices an end beginning or ending.
fn World.observe(edit self, side: Int) {
  edit host = @hosts[side]
  has_end = host.holding() is not :nothing
  if has_end and host.end is none {
    host.end = @ends.size
    @ends.push(End {})
  } else if not has_end and host.end is some(end) {
    @ends[end].is_live = false
    (host.end, host.connection, host.first_fresh_serial) = (none, none, @packets_sent)
  }
}

fn World.deliver(edit self, marked: Marked) {
  side = Int(marked.packet.to.host)
  if side > 1 { return }

  before = @hosts[side].view()
  output = @hosts[side].table.receive(marked.packet)
  after = @hosts[side].view()
  if @hosts[side].end is none { @observe(side) }

  // Any open may make a half-open record, or push one out, since those keep nothing from it.
  is_half_open_churn =
    marked.packet.kind is :open and before.0 is not :connection and after.0 is not :connection

  was_accepted = (after != before and not is_half_open_churn)
    or output.event is not none
    or output.deliver_to is not none
    or output.send?.kind == :ack

  if was_accepted { @judge_packet(side, marked) }
  @note_last_word(side, marked)

  // Rule 5: a reset only ends a handshake that the peer has left.
  if marked.packet.kind is :reset and before.0 is :half_open and after.0 is :nothing {
    expect @hosts[1 - side].holding() is :nothing
  }

  if output.deliver_to is not none { expect output.deliver_to == @hosts[side].connection }
  @carry_out(side, output)
}

fn World.note_last_word(edit self, side: Int, marked: Marked) {
  if marked.is_last_word and marked.sender is some(sender) and @hosts[side].end is some(receiver) {
    @ends[receiver].resets_heard.push(sender)
  }
}

fn Host.view(self) -> (Holding, conntable.State?) {
  (@holding(), if @connection is some(held) { @table.state(held) } else { none })
}

fn World.judge_packet(edit self, side: Int, marked: Marked) {
  // Rule 3: an open, forged or not, does nothing to a connection.
  expect marked.packet.kind != :open

  // Rule 1: the packet isn't from the time of an earlier connection.
  expect marked.serial >= @hosts[side].first_fresh_serial

  // These may come from a host that has no connection, and don't pair anyone.
  if marked.packet.kind is :refuse | :reset { return }
  sender = marked.sender else return
  receiver = @hosts[side].end else panic("only an end can accept a packet")

  // Rule 1: a packet that its sender's reset has overtaken belongs to a connection that's over.
  expect not @ends[receiver].resets_heard.has(sender)

  // An end makes its offer to any open, so that pairs nobody either.
  if marked.packet.kind is :offer { return }

  // Rules 1, 2 and 5: an end hears one other end in its life, and no second end hears that one.
  expect (@ends[receiver].partner else sender) == sender
  expect (@ends[sender].partner else receiver) == receiver
  (@ends[receiver].partner, @ends[sender].partner) = (sender, receiver)
}

fn World.carry_out(edit self, side: Int, output: Output) {
  if output.event is some(event) { @judge_event(side, event) }
  @send(side, output.send)
  @observe(side)
}

fn World.judge_event(edit self, side: Int, event: Event) {
  end = @ends[@hosts[side].end else panic("only a connection can have an event")]
  partner = end.partner.map(id => @ends[id])
  match event {
    :connected(connection) => expect connection == @hosts[side].connection
    :peer_closed(connection) => {
      expect connection == @hosts[side].connection and partner?.has_closed == true
    }
    :ended(connection, ending) => {
      expect connection == @hosts[side].connection

      // Rule 6: a clean close takes both. And a reset means that the peer really has gone.
      if ending is :closed { expect end.has_closed and partner?.has_closed == true }
      if ending is :reset { expect partner?.is_live != true }
      @clean_closes += Int(ending is :closed)
    }
  }
}

fn World.act(edit self, side: Int, habits: Habits) {
  peer = Endpoint { host: u32(1 - side), port }

  // Reboots come far more often in the middle of a connection, where they can do harm.
  if @rng.chance(if @hosts[side].end is none { habits.reboot / 30.0 } else { habits.reboot }) {
    @hosts[side].table = listening_table(side, @hosts[side].table.settings)
    (@hosts[side].booted_at, @hosts[side].first_fresh_serial) = (@now, @packets_sent)
    @observe(side)
  }

  if @rng.chance(habits.flood) {
    from = if @rng.chance(0.2) { peer } else { Endpoint { host: u32(@rng.between(2, 99)), port } }
    to = Endpoint { host: u32(side), port }
    @send(side, Packet { kind: :open, from, to, from_tag: @rng.next(), to_tag: 0 })
  }

  if @rng.chance(habits.accept) and @hosts[side].table.accept() is some(connection) {
    expect @hosts[side].connection is none  // Rule 2.
    @hosts[side].connection = connection
  }

  if @hosts[side].connection is some(connection) {
    @use(side, connection, habits)
  } else if @rng.chance(habits.connect) {
    (connection, open) = @hosts[side].table.connect(port, peer) catch _ { return }
    @observe(side)
    @hosts[side].connection = connection
    @send(side, open)
  }
}

fn World.use(edit self, side: Int, connection: Connection, habits: Habits) {
  if @rng.chance(habits.abort) {
    @carry_out(side, Output { send: @hosts[side].table.abort(connection) })
  } else if @rng.chance(habits.close) {
    @send(side, @hosts[side].table.close(connection) catch _ { return })
    @ends[@hosts[side].end else panic("it has just closed")].has_closed = true
  } else if @rng.chance(0.1) {
    @send(side, @hosts[side].table.data_header(connection) catch _ { return })
  } else if @rng.chance(0.05) {
    @send(side, @hosts[side].table.receipt_header(connection) catch _ { return })
  }
}

fn World.run(edit self, time: Duration, habits: [Habits; 2]) {
  for _ in 0..time / step {
    @now += step
    for side in 0..2 {
      @hosts[side].table.tick(@now - @hosts[side].booted_at)
      @observe(side)
      while @hosts[side].table.next_due() is some(output) { @carry_out(side, output) }
    }

    while @wire.next(@now) is some(marked) { @deliver(marked) }
    for side in 0..2 { @act(side, habits[side]) }
  }
}

fn World.rate(edit self, choices: [F64]) -> F64 { choices[@rng.below(choices.size)] }

fn World.draw_habits(edit self) -> Habits {
  Habits {
    connect: @rate([0.0, 0.1, 1.0]),
    accept: @rate([0.05, 1.0]),
    close: @rate([0.0, 0.02, 0.3]),
    abort: @rate([0.0, 0.01, 0.1]),
    reboot: @rate([0.0, 0.03, 0.3]),
    flood: @rate([0.0, 0.0, 0.3]),
  }
}

test "the rules hold through loss, stragglers, reboots and floods" (seed: Int) {
  set_time_limit(120s)

  var world = World.new(seed)
  for _ in 0..3 { world.run(10s, [world.draw_habits(), world.draw_habits()]) }

  // Rule 7: once the wire is mended and the applications close, nothing is left behind.
  world.wire.conditions = Conditions { delay: step, max_delay: step }
  tidy = Habits { connect: 0.0, accept: 1.0, close: 1.0, abort: 0.0, reboot: 0.0, flood: 0.0 }
  world.run(6s, [tidy, tidy])
  for host in world.hosts {
    counts = host.table.counts()
    expect counts.connections == 0 and counts.half_open == 0 and counts.quiet == 0
  }

  // Rule 5: both then open at once, and get one connection, which closes cleanly.
  (ends, clean_closes) = (world.ends.size, world.clean_closes)
  eager = Habits { ..tidy, connect: 1.0 }
  world.run(200ms, [eager, eager])
  expect world.ends.size == ends + 2 and world.clean_closes == clean_closes + 2
}
