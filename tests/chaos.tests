// Two hosts use one or three pairs of ports over and over, on a rough wire, while they reboot and
// are flooded. A referee numbers each end of each connection, and marks every packet with who sent
// it and when. It never looks at a tag, and a host's tags repeat after each reboot.
// Hosts that keep notes mostly restart from one, and choose any that they're allowed to.
//
// A half-open record is an end too. A confirm or a `connect` gives that same end a full record. But
// to the application a connection begins with its `connect`, and any that's over is an earlier one.

import conntable { Connection, Counts, Endpoint, Event, Holding, Output, Packet, Settings, Table }
import random
import ../wire { Conditions, Wire }
import ./helpers { boot, connect_by }

const step = 10ms

// Host 0's port and host 1's. At each host, two flows differ in only one of their ports.
const port_pairs: [[u16; 2]; 3] = [[7, 7], [7, 8], [8, 7]]

const lifetime = 100ms

// With the longer keepalive, a connection can outlast its peer's reboot without noticing it.
fn draw_settings(edit rng: random.Rng, pairs: Int) -> Settings {
  Settings {
    max_packet_lifetime: lifetime,
    timeout: if rng.chance(0.5) { 60ms } else { 600ms },
    first_retry: 20ms,
    keepalive: if rng.chance(0.3) { 200ms } else { 3s },
    max_connections: 1 + rng.below(pairs),
    max_half_open: 2,
    max_quiet: 1 + rng.below(pairs),
    allowance: if rng.chance(0.7) { 1 + rng.below(4) } else { 1_000_000_000 },
  }
}

type EndId = Int

type End {
  partner: EndId? = none,
  offered_by: EndId? = none,  // Whose offer it took up.
  oldest_peer: EndId = 0,  // The peer's ends before this one were over when it called `connect`.
  last_crash: Int,  // Packets before this serial were sent before a crash that came before it.
  is_live: Bool = true,
  has_closed: Bool = false,
  limit_at: Duration? = none,      // When its connect times out, until it's connected.
  resets_heard: List<EndId> = [],  // The ends whose last word has reached this one.
}

type Marked {
  packet: Packet,
  serial: Int,  // Its place among all that were sent.
  sender: EndId? = none,
  last_word_to: EndId? = none,  // For the reset that an end finishes with, the end that it's for.
}

type Host {
  table: Table,
  booted_at: Duration = 0s,
  first_serial: Int = 0,  // Packets before this were sent before it booted.
  notes: List<[u8; conntable.note_size]> = [],  // The last one reported, and those taken since.
  wakes_at: Duration = 0s,  // It makes no call before then, and its packets are lost.
  inherited: Int = 0,  // How many of those are from earlier tables.
}

// One host's side of a pair of ports. Seat n faces seat n ^ 1.
type Seat {
  local: Endpoint,
  peer: Endpoint,
  end: EndId? = none,
  connection: Connection? = none,  // The same end, once the application has it.
  first_fresh_serial: Int = 0,     // Packets before this were sent before the last end was over.
}

type View { holding: Holding, state: conntable.State? }

type World {
  rng: random.Rng,
  wire: Wire<Marked>,
  hosts: [Host; 2],
  seats: List<Seat>,
  ends: List<End> = [],
  now: Duration = 0s,
  packets_sent: Int = 0,
  clean_closes: Int = 0,
  receives_first: Bool = false,  // Whether hosts take packets before they ask what's due.
  limits: List<Duration> = [],   // What most connects choose their limit from, if there are any.
}

// How often each host does each thing, as a chance per step.
type Habits {
  connect: F64,
  accept: F64,
  close: F64,
  abort: F64,
  reboot: F64,
  flood: F64,
  note: F64,
}

fn listening(side: Int, take table: Table) -> Table {
  for ports in port_pairs { table.listen(ports[side]) }
  table
}

fn World.new(seed: Int, pairs: Int) -> World {
  var rng = random.new(seed)
  conditions = Conditions {
    delay: step,
    max_delay: lifetime,
    straggler_chance: rng.float(),
    loss_chance: 0.7 * rng.float(),
    repeat_chance: rng.float(),
  }

  settings = draw_settings(edit rng, pairs)
  hosts = [
    Host { table: listening(0, boot(0, settings)) },
    Host { table: listening(1, boot(1, settings)) },
  ]

  var seats = List<Seat>()
  for ports in port_pairs[..pairs] {
    (left, right) = (Endpoint { host: 0, port: ports[0] }, Endpoint { host: 1, port: ports[1] })
    seats.push(Seat { local: left, peer: right })
    seats.push(Seat { local: right, peer: left })
  }

  World { rng, wire: Wire<Marked>.new(conditions, seed), hosts, seats }
}

fn World.table_at(self, at: Int) -> edit Table { @hosts[at % 2].table }

fn World.is_stalled(self, side: Int) -> Bool { @now < @hosts[side].wakes_at }

fn World.find_seat(self, local: Endpoint, peer: Endpoint) -> Int? {
  @seats.find_where(seat => seat.local == local and seat.peer == peer)
}

fn World.seat_of(self, side: Int, connection: Connection) -> Int {
  local = Endpoint { host: u32(side), port: connection.local_port() }
  @find_seat(local, connection.peer()) else panic("a flood's handshakes never finish")
}

fn World.view(self, at: Int) -> View {
  seat = @seats[at]
  View {
    holding: conntable.holding(@table_at(at), seat.local.port, seat.peer),
    state: if seat.connection is some(held) { @table_at(at).state(held) } else { none },
  }
}

fn World.send(edit self, packet: Packet?) {
  outgoing = packet else return
  var marked = Marked { packet: outgoing, serial: @packets_sent }
  if @find_seat(outgoing.from, outgoing.to) is some(at) and @seats[at].end is some(sender) {
    marked.sender = sender
    if outgoing.kind is :reset and @view(at).holding is :nothing {
      marked.last_word_to = @ends[sender].partner else @ends[sender].offered_by
    }
  }

  @wire.send(@now, marked)
  @packets_sent += 1
}

fn World.last_crash(self) -> Int { max(@hosts[0].first_serial, @hosts[1].first_serial) }

// Notices an end beginning or ending.
fn World.observe(edit self, at: Int) {
  has_end = @view(at).holding is not :nothing
  last_crash = @last_crash()
  edit seat = @seats[at]
  if has_end and seat.end is none {
    seat.end = @ends.size
    @ends.push(End { last_crash })
  } else if not has_end and seat.end is some(end) {
    @ends[end].is_live = false
    (seat.end, seat.connection, seat.first_fresh_serial) = (none, none, @packets_sent)
  }
}

fn World.observe_host(edit self, side: Int) {
  for at in side..@seats.size by 2 { @observe(at) }
}

fn World.deliver(edit self, marked: Marked) {
  side = Int(marked.packet.to.host)
  if side > 1 or @is_stalled(side) { return }

  addressee = @find_seat(marked.packet.to, marked.packet.from)
  views = List.filled_by(@seats.size, at => @view(at))
  output = @hosts[side].table.receive(marked.packet)

  // Rule 3: other flows lose nothing, except a half-open record that an open pushes out.
  for at, before in views {
    if at == addressee or (before.holding is :half_open and marked.packet.kind is :open) {
      continue
    }

    expect @view(at) == before
  }

  if addressee is some(at) { @judge_arrival(at, marked, views[at], output) }
  @carry_out(side, output)
}

fn World.judge_arrival(edit self, at: Int, marked: Marked, before: View, output: Output) {
  after = @view(at)
  if @seats[at].end is none { @observe(at) }

  // Any open may make a half-open record, since that pairs with nobody.
  is_new_offer =
    marked.packet.kind is :open and (before.holding, after.holding) == (:nothing, :half_open)

  was_accepted = (after != before and not is_new_offer)
    or output.event is not none
    or output.deliver_to is not none
    or output.send?.kind == :ack

  if was_accepted { @judge_packet(at, marked) }
  if marked.last_word_to is some(receiver) and marked.sender is some(sender) {
    @ends[receiver].resets_heard.push(sender)
  }

  // Rule 1: a reset only ends a handshake that the peer has left. It may have restarted since.
  if marked.packet.kind is :reset and (before.holding, after.holding) == (:half_open, :nothing) {
    expect @view(at ^ 1).holding is :nothing or marked.serial < @hosts[(at ^ 1) % 2].first_serial
  }

  if output.deliver_to is not none { expect output.deliver_to == @seats[at].connection }
}

fn World.judge_packet(edit self, at: Int, marked: Marked) {
  // Rule 3: an open, forged or not, does nothing to a connection.
  expect marked.packet.kind != :open

  // Rule 1: the packet isn't from the time of an earlier connection.
  expect marked.serial >= @seats[at].first_fresh_serial

  // Rule 1: it isn't from before a crash, at either host, that came before this connection.
  receiver = @seats[at].end else panic("only an end can accept a packet")
  expect marked.serial >= @ends[receiver].last_crash

  // These may come from a host that has no connection, and don't pair anyone.
  if marked.packet.kind is :refuse | :reset { return }
  sender = marked.sender else return

  // Rule 1: a `connect` hears nothing from a connection that was over before it was called.
  expect sender >= @ends[receiver].oldest_peer

  // Rules 1 and 10: a packet that its sender's reset has overtaken is from an end that's over.
  expect not @ends[receiver].resets_heard.has(sender)

  // An end makes its offer to any open, so that pairs nobody either.
  if marked.packet.kind is :offer {
    @ends[receiver].offered_by = sender
    return
  }

  // Rules 1, 2 and 5: an end hears one other end in its life, and no second end hears that one.
  expect (@ends[receiver].partner else sender) == sender
  expect (@ends[sender].partner else receiver) == receiver
  (@ends[receiver].partner, @ends[sender].partner) = (sender, receiver)
}

fn World.carry_out(edit self, side: Int, output: Output) {
  if output.event is some(event) { @judge_event(side, event) }
  @send(output.send)
  @observe_host(side)
}

fn World.judge_event(edit self, side: Int, event: Event) {
  connection = match event {
    :connected(about) | :peer_closed(about) | :ended(about, _) => about
  }

  seat = @seats[@seat_of(side, connection)]
  expect connection == seat.connection
  id = seat.end else panic("only a connection can have an event")
  end = @ends[id]
  partner = end.partner.map(other => @ends[other])

  // Rule 8: a connect times out at its limit, and no sooner. Anything else comes before then.
  if end.limit_at is some(limit) { expect (event is :ended(_, :timed_out)) == (@now >= limit) }
  match event {
    :connected(_) => @ends[id].limit_at = none
    :peer_closed(_) => expect partner?.has_closed == true
    :ended(_, ending) => {
      // Rule 6: a clean close takes both. And a reset means that the peer really has gone.
      if ending is :closed { expect end.has_closed and partner?.has_closed == true }
      if ending is :reset { expect partner?.is_live != true }
      @clean_closes += Int(ending is :closed)
    }
  }
}

fn World.maybe_reboot(edit self, side: Int, habits: Habits) {
  // Reboots come far more often in the middle of a connection, where they can do harm. With a note,
  // so can one while ports are resting.
  Counts { connections, quiet, .. } = @hosts[side].table.counts()
  is_idle = connections == 0 and (quiet == 0 or @hosts[side].notes.is_empty())
  if not @rng.chance(if is_idle { habits.reboot / 30.0 } else { habits.reboot }) { return }

  (settings, notes) = (@hosts[side].table.settings, copy @hosts[side].notes)
  table = if @rng.chance(0.9) and @rng.choice(notes) is some(note) {
    Table.from_note(note, u32(side), settings)
  } else {
    boot(u32(side), settings)
  }

  @hosts[side] = Host {
    table: listening(side, table),
    booted_at: @now,
    first_serial: @packets_sent,
    notes,
    inherited: notes.size,
  }

  for at in side..@seats.size by 2 { @seats[at].first_fresh_serial = @packets_sent }
  @observe_host(side)
}

// Notes are taken and reported at separate moments, so that a crash can fall anywhere.
fn World.keep_notes(edit self, side: Int, habits: Habits) {
  edit host = @hosts[side]
  if @rng.chance(habits.note) and (host.table.wants_note() or @rng.chance(0.05)) {
    host.notes.push(host.table.take_note() catch conntable.NotReady(_) { return })
  }

  if @rng.chance(habits.note) and host.notes.size > host.inherited {
    at = host.inherited + @rng.below(host.notes.size - host.inherited)
    host.table.report_stored(host.notes[at])
    host.notes.remove_range(0, at)
    host.inherited = 0
  }
}

fn World.send_stray(edit self, at: Int, from: Endpoint) {
  @send(Packet { kind: :open, from, to: @seats[at].local, from_tag: @rng.next(), to_tag: 0 })
}

fn World.act(edit self, at: Int, habits: Habits) {
  Seat { local, peer, .. } = @seats[at]
  if @rng.chance(habits.flood) {
    from = if @rng.chance(0.2) { peer } else { Endpoint { ..peer, host: u32(@rng.between(2, 99)) } }
    @send_stray(at, from)
  }

  if @rng.chance(habits.accept) and @table_at(at).accept() is some(connection) {
    edit seat = @seats[@seat_of(at % 2, connection)]
    expect seat.connection is none  // Rule 2.
    seat.connection = connection
  }

  if @seats[at].connection is some(connection) {
    @use(at, connection, habits)
  } else if @rng.chance(habits.connect) {
    limit = if @limits.is_empty() or @rng.chance(0.2) { none } else { @rng.choice(@limits) }
    (connection, open) = connect_by(edit @table_at(at), limit, local.port, peer) catch _ { return }
    @observe(at)
    @seats[at].connection = connection
    end = @seats[at].end else panic("it has just connected")
    @ends[end].oldest_peer = @seats[at ^ 1].end else @ends.size
    @ends[end].last_crash = @last_crash()
    @ends[end].limit_at = @now + (limit else @table_at(at).settings.timeout)
    @send(open)
  }
}

fn World.use(edit self, at: Int, connection: Connection, habits: Habits) {
  // Rule 8.
  if @seats[at].end is some(end) and @ends[end].limit_at is some(limit) { expect @now < limit }

  if @rng.chance(habits.abort) {
    @carry_out(at % 2, Output { send: @table_at(at).abort(connection) })
  } else if @rng.chance(habits.close) {
    @send(@table_at(at).close(connection) catch _ { return })
    @ends[@seats[at].end else panic("it has just closed")].has_closed = true
  } else if @rng.chance(0.1) {
    @send(@table_at(at).data_header(connection) catch _ { return })
  } else if @rng.chance(0.05) {
    @send(@table_at(at).receipt_header(connection) catch _ { return })
  }
}

fn World.run_timers(edit self, side: Int) {
  while @hosts[side].table.next_due() is some(output) { @carry_out(side, output) }
}

fn World.run(edit self, time: Duration, habits: [Habits]) {
  for _ in 0..time / step {
    @now += step
    for side in 0..2 {
      if @is_stalled(side) { continue }
      @hosts[side].table.tick(@now - @hosts[side].booted_at)
      @observe_host(side)
      if not @receives_first { @run_timers(side) }
    }

    while @wire.next(@now) is some(marked) { @deliver(marked) }
    for side in 0..2 {
      if @is_stalled(side) { continue }
      if @receives_first { @run_timers(side) }
      @maybe_reboot(side, habits[side])
      @keep_notes(side, habits[side])
    }

    for at in 0..@seats.size {
      if not @is_stalled(at % 2) { @act(at, habits[at % 2]) }
    }
  }
}

fn World.rate(edit self, choices: [F64]) -> F64 { choices[@rng.below(choices.size)] }

fn World.draw_habits(edit self, keeps_notes: Bool) -> Habits {
  Habits {
    connect: @rate([0.0, 0.1, 1.0]),
    accept: @rate([0.05, 1.0]),
    close: @rate([0.0, 0.02, 0.3]),
    abort: @rate([0.0, 0.01, 0.1]),
    reboot: @rate([0.0, 0.03, 0.3]),
    flood: @rate([0.0, 0.0, 0.3]),
    note: if keeps_notes { @rate([0.1, 0.5, 1.0]) } else { 0.0 },
  }
}

test "the rules hold through loss, stragglers, reboots and floods" (seed: Int) {
  set_time_limit(120s)

  play(seed, 1)
}

test "they hold too when three pairs of ports compete for room" (seed: Int) {
  set_time_limit(120s)

  play(seed, port_pairs.size)
}

test "they hold when one host or both restart from notes" (seed: Int, has_peer_notes: Bool) {
  set_time_limit(120s)

  play(seed, 1, [true, has_peer_notes])
}

test "they hold when three pairs of ports compete for a note's allowance" (seed: Int) {
  set_time_limit(120s)

  play(seed, port_pairs.size, [true, true])
}

test "they hold when a host aborts and restarts whenever it has found a peer" (seed: Int) {
  set_time_limit(120s)

  var world = World.new(seed, 1)
  calm = Habits {
    connect: 1.0,
    accept: 1.0,
    close: 0.0,
    abort: 0.0,
    reboot: 0.0,
    flood: 0.0,
    note: 1.0,
  }

  world.run(1s, [calm, calm])
  for _ in 0..2000 {
    world.run(step, [calm, calm])
    if world.view(1).state is none | some(:opening) { continue }
    world.act(1, Habits { ..calm, abort: 1.0 })
    world.maybe_reboot(1, Habits { ..calm, reboot: 1.0 })
  }
}

test "they hold when connects have limits of their own" (seed: Int, keeps_notes: [Bool; 2]) {
  set_time_limit(120s)

  play(seed, 1, keeps_notes, [1ms, 50ms, 300ms, 1s, 3s, 3s])
}

test "they hold when the wire is cut in a long handshake, and the peer may reboot" (seed: Int) {
  set_time_limit(120s)

  var world = World { ..World.new(seed, 1), limits: [3s] }
  rough = world.wire.conditions
  period = world.hosts[0].table.settings.quiet_period()
  for _ in 0..1000 {
    habits = [world.draw_habits(false), world.draw_habits(false)].map(drawn => {
      Habits { ..drawn, reboot: 0.0 }
    })

    world.run(step, habits)
    if world.view(0).state != :confirming or world.rng.chance(0.5) { continue }
    world.wire.conditions.loss_chance = 1.0
    world.run(world.rng.below(3) * step, habits)
    world.maybe_reboot(1, Habits { ..habits[1], reboot: 0.8 })
    world.run(period - world.rng.below(20) * step, habits.map(drawn => Habits {
      ..drawn,
      abort: 0.0,
    }))

    world.wire.conditions = rough
  }
}

test "they hold when a connect stalls, and receives before it asks what's due" (seed: Int) {
  set_time_limit(120s)

  var world = World { ..World.new(seed, 1), receives_first: true, limits: [300ms, 3s] }
  if world.rng.chance(0.5) { world.limits.clear() }
  period = world.hosts[0].table.settings.quiet_period()
  for _ in 0..1000 {
    habits = [world.draw_habits(false), world.draw_habits(false)].map(drawn => {
      Habits { ..drawn, reboot: 0.0 }
    })

    world.run(step, habits)
    if world.view(0).state is not some(:opening | :confirming) or world.rng.chance(0.9) { continue }
    stall = world.rng.below(2 * (period / step)) * step
    world.hosts[0].wakes_at = world.now + stall
    world.run(world.rng.below(3) * step, habits)
    world.maybe_reboot(1, Habits { ..habits[1], reboot: 0.8 })
    world.run(stall, habits)
  }
}

test "they hold when a connection outlasts its peer's reboot, and then ends" (seed: Int) {
  set_time_limit(120s)

  var world = World.new(seed, 1)
  rough = world.wire.conditions
  period = world.hosts[0].table.settings.quiet_period()
  for _ in 0..1000 {
    habits = [world.draw_habits(true), world.draw_habits(false)].map(drawn => {
      Habits { ..drawn, reboot: 0.0, flood: 0.0 }
    })

    // Strays on other ports would move the peer's count on, and its tags would seldom repeat.
    if world.rng.chance(0.1) { world.send_stray(1, from: world.seats[1].peer) }
    world.run(step, habits)
    if world.view(0).state != :established { continue }

    // Host 0 only stays unaware of the reboot if nothing reaches it.
    world.wire.conditions.loss_chance = 1.0
    world.maybe_reboot(1, Habits { ..habits[1], reboot: 1.0 })
    world.run(period, habits.map(drawn => Habits { ..drawn, close: 0.0, abort: 0.0 }))
    world.wire.conditions = rough
    world.act(0, Habits { ..habits[0], abort: 1.0 })
    world.maybe_reboot(0, Habits { ..habits[0], reboot: 1.0 })
  }
}

fn play(
  seed: Int,
  pairs: Int,
  keeps_notes: [Bool; 2] = [false, false],
  take limits: List<Duration> = [],
) {
  var world = World { ..World.new(seed, pairs), limits }
  for _ in 0..3 {
    world.run(10s, [world.draw_habits(keeps_notes[0]), world.draw_habits(keeps_notes[1])])
  }

  // Rule 7: once the wire is mended and the applications close, nothing is left behind.
  world.wire.conditions = Conditions { delay: step, max_delay: step }
  tidy = keeps_notes.map(has_notes => {
    note = if has_notes { 1.0 } else { 0.0 }
    Habits { connect: 0.0, accept: 1.0, close: 1.0, abort: 0.0, reboot: 0.0, flood: 0.0, note }
  })

  world.run(6s, tidy)
  for host in world.hosts {
    counts = host.table.counts()
    expect counts.connections == 0 and counts.half_open == 0 and counts.quiet == 0
  }

  // Rule 5: both then open at once on one pair, and get one connection, which closes cleanly.
  world.seats.truncate(2)
  world.limits.retain(limit => limit > 200ms)
  (ends, clean_closes) = (world.ends.size, world.clean_closes)
  world.run(200ms, tidy.map(habits => Habits { ..habits, connect: 1.0 }))
  expect world.ends.size == ends + 2 and world.clean_closes == clean_closes + 2
}
