// Two hosts use one or three pairs of ports over and over, on a rough wire, while they reboot and
// are flooded. The referee in referee.tests watches all that they do. Hosts that keep notes mostly
// restart from one, and choose any that they're allowed to.

import conntable { Connection, Counts, Endpoint, Output, Packet, Settings, State, Table }
import random
import ../wire { Conditions, Wire }
import ./helpers { boot, connect_by }
import ./referee { Marked, Referee, Seat }

pub const step = 10ms

// Host 0's port and host 1's. At each host, two flows differ in only one of their ports.
pub const port_pairs: [[u16; 2]; 3] = [[7, 7], [7, 8], [8, 7]]

const lifetime = 100ms

// With the longer keepalive, a connection can outlast its peer's reboot without noticing it.
fn draw_settings(edit rng: random.Rng, pairs: Int) -> Settings {
  Settings {
    max_packet_lifetime: lifetime,
    timeout: if rng.chance(0.5) { 60ms } else { 600ms },
    first_retry: 20ms,
    keepalive: if rng.chance(0.3) { 200ms } else { 3s },
    max_connections: 1 + rng.below(pairs),
    max_half_open: 2,
    max_quiet: 1 + rng.below(pairs),
    allowance: if rng.chance(0.7) { 1 + rng.below(4) } else { 1_000_000_000 },
  }
}

pub type Host {
  booted_at: Duration = 0s,
  pub wakes_at: Duration = 0s,  // It makes no call before then, and its packets are lost.
  notes: List<[u8; conntable.note_size]> = [],  // The last one reported, and those taken since.
  inherited: Int = 0,  // How many of those notes are from earlier tables.
}

pub data World {
  rng: random.Rng,
  wire: Wire<Marked>,
  tables: [Table; 2],
  hosts: [Host; 2] = [Host {}, Host {}],
  referee: Referee,
  now: Duration = 0s,
  receives_first: Bool = false,  // Whether hosts take packets before they ask what's due.
  limits: List<Duration> = [],   // What most connects choose their limit from, if there are any.
}

// How often each host does each thing, as a chance per step.
pub data Habits {
  connect: F64,
  accept: F64,
  close: F64,
  abort: F64,
  reboot: F64,
  flood: F64,
  note: F64,
}

fn listening(side: Int, take table: Table) -> Table {
  for ports in port_pairs { table.listen(ports[side]) }
  table
}

pub fn World.new(seed: Int, pairs: Int) -> World {
  var rng = random.new(seed)
  conditions = Conditions {
    delay: step,
    max_delay: lifetime,
    straggler_chance: rng.float(),
    loss_chance: 0.7 * rng.float(),
    repeat_chance: rng.float(),
  }

  settings = draw_settings(edit rng, pairs)
  World {
    rng,
    wire: Wire<Marked>.new(conditions, seed),
    tables: [listening(0, boot(0, settings)), listening(1, boot(1, settings))],
    referee: Referee(port_pairs[..pairs]),
  }
}

fn World.table_at(self, at: Int) -> edit Table { @tables[at % 2] }

fn World.is_stalled(self, side: Int) -> Bool { @now < @hosts[side].wakes_at }

pub fn World.quiet_period(self) -> Duration { @tables[0].settings.quiet_period() }

pub fn World.state_at(self, at: Int) -> State? { @referee.view(@tables, at).state }

fn World.send(edit self, packet: Packet?) {
  if packet is some(outgoing) { @wire.send(@now, @referee.mark(@tables, outgoing)) }
}

fn World.deliver(edit self, marked: Marked) {
  side = Int(marked.packet.to.host)
  if side > 1 or @is_stalled(side) { return }

  views = @referee.views(@tables)
  output = @tables[side].receive(marked.packet)
  @referee.judge_delivery(@tables, marked, views, output)
  @carry_out(side, output)
}

fn World.carry_out(edit self, side: Int, output: Output) {
  if output.event is some(event) { @referee.judge_event(side, event, @now) }
  @send(output.send)
  @referee.observe_host(@tables, side)
}

pub fn World.maybe_reboot(edit self, side: Int, chance: F64) {
  // Reboots come far more often in the middle of a connection, where they can do harm. With a note,
  // so can one while ports are resting.
  Counts { connections, quiet, .. } = @tables[side].counts()
  is_idle = connections == 0 and (quiet == 0 or @hosts[side].notes.is_empty())
  if not @rng.chance(if is_idle { chance / 30.0 } else { chance }) { return }

  (settings, notes) = (@tables[side].settings, copy @hosts[side].notes)
  table = if @rng.chance(0.9) and @rng.choice(notes) is some(note) {
    Table.from_note(note, u32(side), settings)
  } else {
    boot(u32(side), settings)
  }

  @tables[side] = listening(side, table)
  @hosts[side] = Host { booted_at: @now, notes, inherited: notes.size }
  @referee.observe_reboot(@tables, side)
}

// Notes are taken and reported at separate moments, so that a crash can fall anywhere.
fn World.keep_notes(edit self, side: Int, habits: Habits) {
  edit host = @hosts[side]
  edit table = @tables[side]
  if @rng.chance(habits.note) and (table.wants_note() or @rng.chance(0.05)) {
    host.notes.push(table.take_note() catch conntable.NotReady(_) { return })
  }

  if @rng.chance(habits.note) and host.notes.size > host.inherited {
    at = host.inherited + @rng.below(host.notes.size - host.inherited)
    table.report_stored(host.notes[at])
    host.notes.remove_range(0, at)
    host.inherited = 0
  }
}

pub fn World.send_stray(edit self, at: Int, from: Endpoint) {
  @send(Packet {
    kind: :open,
    from,
    to: @referee.seats[at].local,
    from_tag: @rng.next(),
    to_tag: 0,
  })
}

pub fn World.act(edit self, at: Int, habits: Habits) {
  Seat { local, peer, .. } = @referee.seats[at]
  if @rng.chance(habits.flood) {
    from = if @rng.chance(0.2) { peer } else { Endpoint { ..peer, host: u32(@rng.between(2, 99)) } }
    @send_stray(at, from)
  }

  if @rng.chance(habits.accept) and @table_at(at).accept() is some(connection) {
    @referee.judge_accept(at % 2, connection)
  }

  if @referee.seats[at].connection is some(connection) {
    @use(at, connection, habits)
  } else if @rng.chance(habits.connect) {
    limit = if @limits.is_empty() or @rng.chance(0.2) { none } else { @rng.choice(@limits) }
    (connection, open) = connect_by(edit @table_at(at), limit, local.port, peer) catch _ { return }
    limit_at = @now + (limit else @table_at(at).settings.timeout)
    @referee.observe_connect(@tables, at, connection, limit_at)
    @send(open)
  }
}

fn World.use(edit self, at: Int, connection: Connection, habits: Habits) {
  @referee.judge_survivor(at, @now)
  if @rng.chance(habits.abort) {
    @carry_out(at % 2, Output { send: @table_at(at).abort(connection) })
  } else if @rng.chance(habits.close) {
    @send(@table_at(at).close(connection) catch _ { return })
    @referee.observe_close(at)
  } else if @rng.chance(0.1) {
    @send(@table_at(at).data_header(connection) catch _ { return })
  } else if @rng.chance(0.05) {
    @send(@table_at(at).receipt_header(connection) catch _ { return })
  }
}

fn World.run_timers(edit self, side: Int) {
  while @tables[side].next_due() is some(output) { @carry_out(side, output) }
}

pub fn World.run(edit self, time: Duration, habits: [Habits]) {
  for _ in 0..time / step {
    @now += step
    for side in 0..2 {
      if @is_stalled(side) { continue }
      @tables[side].tick(@now - @hosts[side].booted_at)
      @referee.observe_host(@tables, side)
      if not @receives_first { @run_timers(side) }
    }

    while @wire.next(@now) is some(marked) { @deliver(marked) }
    for side in 0..2 {
      if @is_stalled(side) { continue }
      if @receives_first { @run_timers(side) }
      @maybe_reboot(side, habits[side].reboot)
      @keep_notes(side, habits[side])
    }

    for at in 0..@referee.seats.size {
      if not @is_stalled(at % 2) { @act(at, habits[at % 2]) }
    }
  }
}

fn World.rate(edit self, choices: [F64]) -> F64 { choices[@rng.below(choices.size)] }

pub fn World.draw_habits(edit self, keeps_notes: Bool) -> Habits {
  Habits {
    connect: @rate([0.0, 0.1, 1.0]),
    accept: @rate([0.05, 1.0]),
    close: @rate([0.0, 0.02, 0.3]),
    abort: @rate([0.0, 0.01, 0.1]),
    reboot: @rate([0.0, 0.03, 0.3]),
    flood: @rate([0.0, 0.0, 0.3]),
    note: if keeps_notes { @rate([0.1, 0.5, 1.0]) } else { 0.0 },
  }
}
