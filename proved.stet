// Rules 1, 2 and 8, for any run of calls on one table, and then for any run of calls and
// crashes on a host that keeps a note. Each function returns whether its rule held.

import ./conntable { Connection, Endpoint, Packet, Settings, Table, note_size }
import ./note { Note }
import ./packet { Tag }

// Every call that can change a table.
pub type Call =
  | listen(u16)
  | stop_listening(u16)
  | connect(u16, Endpoint)
  | connect_within(u16, Endpoint, Duration)
  | accept
  | close(Connection)
  | abort(Connection)
  | tick(Duration)
  | next_due
  | receive(Packet)
  | take_note
  | report_stored([u8; note_size])

// Makes a call, and returns the connection that it hands to the application, if it does.
fn make(edit table: Table, call: Call) -> Connection? {
  claim table.only_went_forward(old table) and table.keeps_limits(old table)
  claim table.keeps_openers(old table)
    and table.now >= old table.now
    and table.settings == old table.settings
    and table.host == old table.host
  claim if result is some(handed) {
    (old table).stage(handed.flow, handed.tag) is :unborn | :half_open | :queued
      and table.stage(handed.flow, handed.tag) is :handed_over
  }

  claim if call is not :report_stored(_) {
    every kept: Note {
      if (old table).is_covered_by(kept) { table.is_covered_by(kept) }
    }
  }

  match call {
    :listen(port) => table.listen(port)
    :stop_listening(port) => table.stop_listening(port)
    :connect(port, peer) => return (table.connect(port, peer) catch _ { return none }).0
    :connect_within(port, peer, limit) =>
      return (table.connect_within(port, peer, limit) catch _ { return none }).0
    :accept => return table.accept()
    :close(connection) => _ = table.close(connection) catch _ { return none }
    :abort(connection) => _ = table.abort(connection)
    :tick(now) => table.tick(now)
    :next_due => _ = table.next_due()
    :receive(packet) => _ = table.receive(packet)
    :take_note => _ = table.take_note() catch _ { return none }
    :report_stored(bytes) => table.report_stored(bytes) catch _ {}
  }

  none
}

fn make_all(edit table: Table, calls: [Call]) {
  claim table.only_went_forward(old table) and table.keeps_limits(old table)
  claim table.keeps_openers(old table)
    and table.now >= old table.now
    and table.settings == old table.settings
    and table.host == old table.host

  for call in calls { _ = make(edit table, call) }
}

// No two connections that the application gets have the same ports and the same tag.
pub fn hands_over_once(edit table: Table, first: Call, between: [Call], second: Call) -> Bool {
  claim result

  earlier = make(edit table, first) else return true
  make_all(edit table, between)
  later = make(edit table, second) else return true
  earlier.flow != later.flow or earlier.tag != later.tag
}

// Once a connection has ended, no packet that's sent to it is delivered or causes an event.
pub fn keeps_old_packets_out(
  edit table: Table,
  first: Call,
  during: [Call],
  afterward: [Call],
  packet: Packet,
) -> Bool {
  claim result

  earlier = make(edit table, first) else return true
  make_all(edit table, during)
  if table.state(earlier) is not none { return true }

  make_all(edit table, afterward)
  is_for_earlier = packet.from == earlier.peer()
    and packet.to.port == earlier.local_port()
    and packet.to_tag == earlier.tag

  output = table.receive(packet)
  not is_for_earlier or (output.event is none and output.deliver_to is none)
}

// Any opens make a half-open record. A reset from some other tag doesn't end it, or bar an opener.
pub fn outlasts_an_old_reset(edit table: Table, reset: Packet, openers: [Tag]) -> ProofOnly<Bool> {
  claim result

  if reset.kind is not :reset or openers.has(reset.from_tag) { return proof_only(true) }
  spec flow = conntable.flow_of(reset)
  spec is_new = table.half_open_at(flow) is none
  for tag in openers {
    invariant if is_new { not table.is_exposed_to(flow, reset.from_tag) }

    _ = table.receive(Packet { ..reset, kind: :open, from_tag: tag })
  }

  spec is_offered = table.stage(flow, reset.to_tag) is :half_open
  _ = table.receive(reset)
  proof_only(
    not (is_new and is_offered)
      or (table.stage(flow, reset.to_tag) is :half_open
        and every tag in openers { not table.bars(Packet { ..reset, from_tag: tag }, table.now) })
  )
}

// An opener that has had an offer resets it. A confirm that the reset has overtaken isn't queued.
pub fn stops_a_confirm_that_was_reset(
  edit table: Table,
  open: Packet,
  before: [Call],
  afterward: [Call],
) -> ProofOnly<Bool> {
  claim result

  offer = table.receive(open).send else return proof_only(true)
  spec flow = conntable.flow_of(open)
  spec is_offered = offer.kind is :offer and table.stage(flow, offer.from_tag) is :half_open
  make_all(edit table, before)
  _ = table.receive(offer.reply(:reset))
  last_arrival = table.now + table.settings.max_packet_lifetime
  make_all(edit table, afterward)
  if table.now > last_arrival { return proof_only(true) }

  spec was_queued = table.stage(flow, offer.from_tag) is :queued
  _ = table.receive(offer.reply(:confirm))
  proof_only(not is_offered or was_queued or table.stage(flow, offer.from_tag) is not :queued)
}

// Once its limit has passed and nothing more is due, a connect is connected or has ended.
pub fn stops_trying_by_its_limit(
  edit table: Table,
  port: u16,
  peer: Endpoint,
  limit: Duration?,
  during: [Call],
) -> Bool {
  claim result

  limit_at = table.now + (limit else table.settings.timeout)
  (connection, _) = if limit is some(time) {
    table.connect_within(port, peer, time) catch _ { return true }
  } else {
    table.connect(port, peer) catch _ { return true }
  }

  make_all(edit table, during)
  if table.now < limit_at or table.next_due() is not none { return true }
  table.state(connection) is not some(:opening | :confirming)
}

// A note that's just been taken can be reported, and the table is then ready with a whole
// allowance.
pub fn is_ready_once_reported(edit table: Table) -> Bool {
  claim result

  taken = table.take_note() catch _ { return true }
  table.report_stored(taken) catch _ { return false }
  table.is_ready() and table.handshakes_left() == table.settings.allowance
}

// Taking a note, storing it and reporting it are separate steps, and a crash can fall between any.
pub type Step = call(Call) | take_note | store_note | report_stored | restart(Settings)

type Host { table: Table, taken: [u8; note_size], disk: [u8; note_size] }

spec fn Host.can_restart(self) -> Bool {
  Note.decode(@disk) is some(stored)
    and Note.decode(@taken) is some(latest)
    and @table.is_covered_by(stored)
    and @table.is_covered_by(latest)
    and stored.limit <= latest.limit
}

// Returns a host that has stored a note of this table's, and then taken some steps.
fn host_after(take table: Table, steps: [Step]) -> Host? {
  claim if result is some(host) { host.can_restart() }

  first = table.take_note() catch _ { return none }
  var host = Host { table, taken: first, disk: first }
  host.take_steps(steps)
  host
}

// Returns false if the note is refused.
fn Host.restart(edit self, settings: Settings) -> Bool {
  proved require @can_restart()

  claim @can_restart() and @table.only_went_forward(old @table)
  claim if result { not @table.is_ready() }

  @table = Table.from_note(@disk, @table.host, settings) catch _ { return false }
  @taken = @disk
  true
}

// Takes a step, and returns the connection that it hands to the application, if it does.
fn Host.take_step(edit self, step: Step) -> Connection? {
  proved require @can_restart()

  claim @can_restart() and @table.only_went_forward(old @table)
  claim if result is some(handed) {
    (old @table).stage(handed.flow, handed.tag) is :unborn | :half_open | :queued
      and @table.stage(handed.flow, handed.tag) is :handed_over
  }

  match step {
    :call(:report_stored(_)) => {}  // A host only reports what it has stored.
    :call(call) => return make(edit @table, call)
    :take_note => @taken = @table.take_note() catch _ { return none }
    :store_note => @disk = @taken
    :report_stored => @table.report_stored(@disk) catch _ {}
    :restart(settings) => _ = @restart(settings)
  }

  none
}

fn Host.take_steps(edit self, steps: [Step]) {
  proved require @can_restart()

  claim @can_restart() and @table.only_went_forward(old @table)

  for step in steps { _ = @take_step(step) }
}

// However often the host restarts, no two connections that it gets have the same ports and tag.
pub fn hands_over_once_across_restarts(
  take table: Table,
  before: [Step],
  first: Step,
  between: [Step],
  second: Step,
) -> Bool {
  claim result

  var host = host_after(table, before) else return true
  earlier = host.take_step(first) else return true
  host.take_steps(between)
  later = host.take_step(second) else return true
  earlier.flow != later.flow or earlier.tag != later.tag
}

// After a restart, no packet that's sent to a tag from before it is delivered or causes an event.
// Unless it's an open, it changes nothing at all.
pub fn keeps_old_packets_out_across_restarts(
  take table: Table,
  before: [Step],
  settings: Settings,
  afterward: [Step],
  packet: Packet,
) -> ProofOnly<Bool> {
  claim result

  var host = host_after(table, before) else return proof_only(true)
  spec is_old = host.table.stage(conntable.flow_of(packet), packet.to_tag) is not :unborn
  if not host.restart(settings) { return proof_only(true) }

  host.take_steps(afterward)
  spec untouched = host.table
  output = host.table.receive(packet)
  proof_only(
    not is_old
      or (output.event is none
        and output.deliver_to is none
        and (packet.kind is :open or identical(host.table, untouched)))
  )
}
