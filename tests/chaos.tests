// Two hosts use one or three pairs of ports over and over, on a rough wire, while they reboot and
// are flooded. The referee in referee.tests watches all that they do. Hosts that keep notes mostly
// restart from one, and choose any that they're allowed to.

import conntable { Connection, Counts, Endpoint, Output, Packet, Settings, State, Table }
import random
import ../wire { Conditions, Wire }
import ./helpers { boot, connect_by }
import ./referee { Marked, Referee, Seat }

const step = 10ms

// Host 0's port and host 1's. At each host, two flows differ in only one of their ports.
const port_pairs: [[u16; 2]; 3] = [[7, 7], [7, 8], [8, 7]]

const lifetime = 100ms

// With the longer keepalive, a connection can outlast its peer's reboot without noticing it.
fn draw_settings(edit rng: random.Rng, pairs: Int) -> Settings {
  Settings {
    max_packet_lifetime: lifetime,
    timeout: if rng.chance(0.5) { 60ms } else { 600ms },
    first_retry: 20ms,
    keepalive: if rng.chance(0.3) { 200ms } else { 3s },
    max_connections: 1 + rng.below(pairs),
    max_half_open: 2,
    max_quiet: 1 + rng.below(pairs),
    allowance: if rng.chance(0.7) { 1 + rng.below(4) } else { 1_000_000_000 },
  }
}

type Host {
  booted_at: Duration = 0s,
  wakes_at: Duration = 0s,  // It makes no call before then, and its packets are lost.
  notes: List<[u8; conntable.note_size]> = [],  // The last one reported, and those taken since.
  inherited: Int = 0,  // How many of those notes are from earlier tables.
}

type World {
  rng: random.Rng,
  wire: Wire<Marked>,
  tables: [Table; 2],
  hosts: [Host; 2] = [Host {}, Host {}],
  referee: Referee,
  now: Duration = 0s,
  receives_first: Bool = false,  // Whether hosts take packets before they ask what's due.
  limits: List<Duration> = [],   // What most connects choose their limit from, if there are any.
}

// How often each host does each thing, as a chance per step.
type Habits {
  connect: F64,
  accept: F64,
  close: F64,
  abort: F64,
  reboot: F64,
  flood: F64,
  note: F64,
}

fn listening(side: Int, take table: Table) -> Table {
  for ports in port_pairs { table.listen(ports[side]) }
  table
}

fn World.new(seed: Int, pairs: Int) -> World {
  var rng = random.new(seed)
  conditions = Conditions {
    delay: step,
    max_delay: lifetime,
    straggler_chance: rng.float(),
    loss_chance: 0.7 * rng.float(),
    repeat_chance: rng.float(),
  }

  settings = draw_settings(edit rng, pairs)
  World {
    rng,
    wire: Wire<Marked>.new(conditions, seed),
    tables: [listening(0, boot(0, settings)), listening(1, boot(1, settings))],
    referee: Referee(port_pairs[..pairs]),
  }
}

fn World.table_at(self, at: Int) -> edit Table { @tables[at % 2] }

fn World.is_stalled(self, side: Int) -> Bool { @now < @hosts[side].wakes_at }

fn World.state_at(self, at: Int) -> State? { @referee.view(@tables, at).state }

fn World.send(edit self, packet: Packet?) {
  if packet is some(outgoing) { @wire.send(@now, @referee.mark(@tables, outgoing)) }
}

fn World.deliver(edit self, marked: Marked) {
  side = Int(marked.packet.to.host)
  if side > 1 or @is_stalled(side) { return }

  views = @referee.views(@tables)
  output = @tables[side].receive(marked.packet)
  @referee.judge_delivery(@tables, marked, views, output)
  @carry_out(side, output)
}

fn World.carry_out(edit self, side: Int, output: Output) {
  if output.event is some(event) { @referee.judge_event(side, event, @now) }
  @send(output.send)
  @referee.observe_host(@tables, side)
}

fn World.maybe_reboot(edit self, side: Int, habits: Habits) {
  // Reboots come far more often in the middle of a connection, where they can do harm. With a note,
  // so can one while ports are resting.
  Counts { connections, quiet, .. } = @tables[side].counts()
  is_idle = connections == 0 and (quiet == 0 or @hosts[side].notes.is_empty())
  if not @rng.chance(if is_idle { habits.reboot / 30.0 } else { habits.reboot }) { return }

  (settings, notes) = (@tables[side].settings, copy @hosts[side].notes)
  table = if @rng.chance(0.9) and @rng.choice(notes) is some(note) {
    Table.from_note(note, u32(side), settings)
  } else {
    boot(u32(side), settings)
  }

  @tables[side] = listening(side, table)
  @hosts[side] = Host { booted_at: @now, notes, inherited: notes.size }
  @referee.observe_reboot(@tables, side)
}

// Notes are taken and reported at separate moments, so that a crash can fall anywhere.
fn World.keep_notes(edit self, side: Int, habits: Habits) {
  edit host = @hosts[side]
  edit table = @tables[side]
  if @rng.chance(habits.note) and (table.wants_note() or @rng.chance(0.05)) {
    host.notes.push(table.take_note() catch conntable.NotReady(_) { return })
  }

  if @rng.chance(habits.note) and host.notes.size > host.inherited {
    at = host.inherited + @rng.below(host.notes.size - host.inherited)
    table.report_stored(host.notes[at])
    host.notes.remove_range(0, at)
    host.inherited = 0
  }
}

fn World.send_stray(edit self, at: Int, from: Endpoint) {
  @send(Packet {
    kind: :open,
    from,
    to: @referee.seats[at].local,
    from_tag: @rng.next(),
    to_tag: 0,
  })
}

fn World.act(edit self, at: Int, habits: Habits) {
  Seat { local, peer, .. } = @referee.seats[at]
  if @rng.chance(habits.flood) {
    from = if @rng.chance(0.2) { peer } else { Endpoint { ..peer, host: u32(@rng.between(2, 99)) } }
    @send_stray(at, from)
  }

  if @rng.chance(habits.accept) and @table_at(at).accept() is some(connection) {
    @referee.judge_accept(at % 2, connection)
  }

  if @referee.seats[at].connection is some(connection) {
    @use(at, connection, habits)
  } else if @rng.chance(habits.connect) {
    limit = if @limits.is_empty() or @rng.chance(0.2) { none } else { @rng.choice(@limits) }
    (connection, open) = connect_by(edit @table_at(at), limit, local.port, peer) catch _ { return }
    limit_at = @now + (limit else @table_at(at).settings.timeout)
    @referee.observe_connect(@tables, at, connection, limit_at)
    @send(open)
  }
}

fn World.use(edit self, at: Int, connection: Connection, habits: Habits) {
  @referee.judge_survivor(at, @now)
  if @rng.chance(habits.abort) {
    @carry_out(at % 2, Output { send: @table_at(at).abort(connection) })
  } else if @rng.chance(habits.close) {
    @send(@table_at(at).close(connection) catch _ { return })
    @referee.observe_close(at)
  } else if @rng.chance(0.1) {
    @send(@table_at(at).data_header(connection) catch _ { return })
  } else if @rng.chance(0.05) {
    @send(@table_at(at).receipt_header(connection) catch _ { return })
  }
}

fn World.run_timers(edit self, side: Int) {
  while @tables[side].next_due() is some(output) { @carry_out(side, output) }
}

fn World.run(edit self, time: Duration, habits: [Habits]) {
  for _ in 0..time / step {
    @now += step
    for side in 0..2 {
      if @is_stalled(side) { continue }
      @tables[side].tick(@now - @hosts[side].booted_at)
      @referee.observe_host(@tables, side)
      if not @receives_first { @run_timers(side) }
    }

    while @wire.next(@now) is some(marked) { @deliver(marked) }
    for side in 0..2 {
      if @is_stalled(side) { continue }
      if @receives_first { @run_timers(side) }
      @maybe_reboot(side, habits[side])
      @keep_notes(side, habits[side])
    }

    for at in 0..@referee.seats.size {
      if not @is_stalled(at % 2) { @act(at, habits[at % 2]) }
    }
  }
}

fn World.rate(edit self, choices: [F64]) -> F64 { choices[@rng.below(choices.size)] }

fn World.draw_habits(edit self, keeps_notes: Bool) -> Habits {
  Habits {
    connect: @rate([0.0, 0.1, 1.0]),
    accept: @rate([0.05, 1.0]),
    close: @rate([0.0, 0.02, 0.3]),
    abort: @rate([0.0, 0.01, 0.1]),
    reboot: @rate([0.0, 0.03, 0.3]),
    flood: @rate([0.0, 0.0, 0.3]),
    note: if keeps_notes { @rate([0.1, 0.5, 1.0]) } else { 0.0 },
  }
}

test "the rules hold through loss, stragglers, reboots and floods" (seed: Int) {
  set_time_limit(120s)

  play(seed, 1)
}

test "they hold too when three pairs of ports compete for room" (seed: Int) {
  set_time_limit(120s)

  play(seed, port_pairs.size)
}

test "they hold when one host or both restart from notes" (seed: Int, has_peer_notes: Bool) {
  set_time_limit(120s)

  play(seed, 1, [true, has_peer_notes])
}

test "they hold when three pairs of ports compete for a note's allowance" (seed: Int) {
  set_time_limit(120s)

  play(seed, port_pairs.size, [true, true])
}

test "they hold when a host aborts and restarts whenever it has found a peer" (seed: Int) {
  set_time_limit(120s)

  var world = World.new(seed, 1)
  calm = Habits {
    connect: 1.0,
    accept: 1.0,
    close: 0.0,
    abort: 0.0,
    reboot: 0.0,
    flood: 0.0,
    note: 1.0,
  }

  world.run(1s, [calm, calm])
  for _ in 0..2000 {
    world.run(step, [calm, calm])
    if world.state_at(1) is none | some(:opening) { continue }
    world.act(1, Habits { ..calm, abort: 1.0 })
    world.maybe_reboot(1, Habits { ..calm, reboot: 1.0 })
  }
}

test "they hold when connects have limits of their own" (seed: Int, keeps_notes: [Bool; 2]) {
  set_time_limit(120s)

  play(seed, 1, keeps_notes, [1ms, 50ms, 300ms, 1s, 3s, 3s])
}

test "they hold when the wire is cut in a long handshake, and the peer may reboot" (seed: Int) {
  set_time_limit(120s)

  var world = World { ..World.new(seed, 1), limits: [3s] }
  rough = world.wire.conditions
  period = world.tables[0].settings.quiet_period()
  for _ in 0..1000 {
    habits = [world.draw_habits(false), world.draw_habits(false)].map(drawn => {
      Habits { ..drawn, reboot: 0.0 }
    })

    world.run(step, habits)
    if world.state_at(0) != :confirming or world.rng.chance(0.5) { continue }
    world.wire.conditions.loss_chance = 1.0
    world.run(world.rng.below(3) * step, habits)
    world.maybe_reboot(1, Habits { ..habits[1], reboot: 0.8 })
    world.run(period - world.rng.below(20) * step, habits.map(drawn => Habits {
      ..drawn,
      abort: 0.0,
    }))

    world.wire.conditions = rough
  }
}

test "they hold when a connect stalls, and receives before it asks what's due" (seed: Int) {
  set_time_limit(120s)

  var world = World { ..World.new(seed, 1), receives_first: true, limits: [300ms, 3s] }
  if world.rng.chance(0.5) { world.limits.clear() }
  period = world.tables[0].settings.quiet_period()
  for _ in 0..1000 {
    habits = [world.draw_habits(false), world.draw_habits(false)].map(drawn => {
      Habits { ..drawn, reboot: 0.0 }
    })

    world.run(step, habits)
    if world.state_at(0) is not some(:opening | :confirming) or world.rng.chance(0.9) { continue }
    stall = world.rng.below(2 * (period / step)) * step
    world.hosts[0].wakes_at = world.now + stall
    world.run(world.rng.below(3) * step, habits)
    world.maybe_reboot(1, Habits { ..habits[1], reboot: 0.8 })
    world.run(stall, habits)
  }
}

test "they hold when a connection outlasts its peer's reboot, and then ends" (seed: Int) {
  set_time_limit(120s)

  var world = World.new(seed, 1)
  rough = world.wire.conditions
  period = world.tables[0].settings.quiet_period()
  for _ in 0..1000 {
    habits = [world.draw_habits(true), world.draw_habits(false)].map(drawn => {
      Habits { ..drawn, reboot: 0.0, flood: 0.0 }
    })

    // Strays on other ports would move the peer's count on, and its tags would seldom repeat.
    if world.rng.chance(0.1) { world.send_stray(1, from: world.referee.seats[1].peer) }
    world.run(step, habits)
    if world.state_at(0) != :established { continue }

    // Host 0 only stays unaware of the reboot if nothing reaches it.
    world.wire.conditions.loss_chance = 1.0
    world.maybe_reboot(1, Habits { ..habits[1], reboot: 1.0 })
    world.run(period, habits.map(drawn => Habits { ..drawn, close: 0.0, abort: 0.0 }))
    world.wire.conditions = rough
    world.act(0, Habits { ..habits[0], abort: 1.0 })
    world.maybe_reboot(0, Habits { ..habits[0], reboot: 1.0 })
  }
}

fn play(
  seed: Int,
  pairs: Int,
  keeps_notes: [Bool; 2] = [false, false],
  take limits: List<Duration> = [],
) {
  var world = World { ..World.new(seed, pairs), limits }
  for _ in 0..3 {
    world.run(10s, [world.draw_habits(keeps_notes[0]), world.draw_habits(keeps_notes[1])])
  }

  // Rule 7: once the wire is mended and the applications close, nothing is left behind.
  world.wire.conditions = Conditions { delay: step, max_delay: step }
  tidy = keeps_notes.map(has_notes => {
    note = if has_notes { 1.0 } else { 0.0 }
    Habits { connect: 0.0, accept: 1.0, close: 1.0, abort: 0.0, reboot: 0.0, flood: 0.0, note }
  })

  world.run(6s, tidy)
  for table in world.tables {
    counts = table.counts()
    expect counts.connections == 0 and counts.half_open == 0 and counts.quiet == 0
  }

  // Rule 5: both then open at once on one pair, and get one connection, which closes cleanly.
  world.referee.seats.truncate(2)
  world.limits.retain(limit => limit > 200ms)
  (ends, clean_closes) = (world.referee.ends_begun(), world.referee.clean_closes)
  world.run(200ms, tidy.map(habits => Habits { ..habits, connect: 1.0 }))
  expect world.referee.ends_begun() == ends + 2 and world.referee.clean_closes == clean_closes + 2
}
