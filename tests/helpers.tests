// Two hosts whose packets a test carries by hand.

import conntable { Connection, Endpoint, Output, Packet, Settings, Table }

pub const client_end = Endpoint { host: 1, port: 5000 }
pub const server_end = Endpoint { host: 2, port: 80 }

// The default settings, with the packet lifetime that README.md uses.
pub const usual = Settings { max_packet_lifetime: 2s }

// A note only covers four handshakes.
pub const short_notes = Settings { ..usual, allowance: 4 }

// There's so little room that a test can fill it by hand.
pub const small = Settings {
  max_packet_lifetime: 1s,
  max_connections: 4,
  backlog: 2,
  max_half_open: 4,
}

// Every boot has the same secret, so a host that reboots issues the same tags again.
pub fn boot(host: u32, settings: Settings = small) -> Table {
  Table(host, [u8.wrap(host); 16], settings)
}

pub fn new_table(host: u32, settings: Settings = small) -> Table {
  var table = boot(host, settings)
  table.tick(settings.quiet_period())
  table
}

pub fn new_server(settings: Settings = small) -> Table {
  var server = new_table(server_end.host, settings)
  server.listen(server_end.port)
  server
}

// Takes a note, reports it stored, and returns it.
pub fn store_note(edit table: Table) -> [u8; conntable.note_size] {
  note = table.take_note()
  table.report_stored(note)
  note
}

// Returns the note that a host's first table has stored.
pub fn first_note(host: u32) -> [u8; conntable.note_size] {
  var table = new_table(host, usual)
  store_note(edit table)
}

// Makes a table from the note on a disk, and stores and reports its own.
pub fn restart(
  edit disk: [u8; conntable.note_size],
  host: u32,
  settings: Settings = small,
) -> Table {
  var table = Table.from_note(disk, host, settings)
  disk = store_note(edit table)
  table
}

// Returns an open to the server from one of the client's ports, with no table behind it.
pub fn open_from(port: u16, tag: u64 = 7) -> Packet {
  Packet {
    kind: :open,
    from: Endpoint { ..client_end, port },
    to: server_end,
    from_tag: tag,
    to_tag: 0,
  }
}

pub fn sent(output: Output) -> Packet { output.send else panic("no packet was sent") }

pub fn answer(edit table: Table, packet: Packet) -> Packet { sent(table.receive(packet)) }

pub fn accepted(edit table: Table) -> Connection { table.accept() else panic("nothing to accept") }

// Accepts every connection that's waiting, and returns how many there were.
pub fn accept_all(edit table: Table) -> Int {
  var count = 0
  while table.accept() is not none { count += 1 }
  count
}

// Aborts a connection that has a peer, and returns the reset for that peer.
pub fn reset_from(edit table: Table, connection: Connection) -> Packet {
  table.abort(connection) else panic("there was no peer to reset")
}

// Connects within a limit if one is given, and otherwise plainly.
pub fn connect_by(
  edit table: Table,
  limit: Duration?,
  port: u16 = client_end.port,
  peer: Endpoint = server_end,
) -> (Connection, Packet) {
  time = limit else return table.connect(port, peer)
  table.connect_within(port, peer, time)
}

// Runs a handshake up to its confirm, which it returns undelivered.
pub fn begin(edit client: Table, edit server: Table, port: u16 = 5000) -> (Connection, Packet) {
  (connection, open) = client.connect(port, server_end)
  offer = answer(edit server, open)
  (connection, answer(edit client, offer))
}

// Returns the client's end of a new connection, and then the server's.
pub fn establish(
  edit client: Table,
  edit server: Table,
  port: u16 = 5000,
) -> (Connection, Connection) {
  (connection, confirm) = begin(edit client, edit server, port)
  _ = client.receive(answer(edit server, confirm))
  (connection, accepted(edit server))
}

// Closes the client's direction and then the server's, and returns the last close_ack undelivered.
pub fn close_both(
  edit client: Table,
  edit server: Table,
  ours: Connection,
  theirs: Connection,
) -> Packet {
  _ = client.receive(answer(edit server, client.close(ours)))
  output = client.receive(server.close(theirs))
  expect output.event == :ended(ours, :closed)
  sent(output)
}

pub fn pass(edit table: Table, time: Duration) { table.tick(table.now + time) }

// Runs the timers for a while with nobody answering. Returns what they did, and how far in.
pub fn run_alone(edit table: Table, time: Duration) -> List<(Duration, Output)> {
  start = table.now
  var outputs = List<(Duration, Output)>()
  while table.next_deadline() is some(deadline) and deadline <= start + time {
    table.tick(max(deadline, table.now))
    while table.next_due() is some(output) { outputs.push((table.now - start, output)) }
  }

  table.tick(start + time)
  outputs
}
