// Rules 1 and 2, for any run of calls on one table. Each function returns whether its rule held.

import ./conntable { Connection, Endpoint, Packet, Table }

// Every call that can change a table.
pub type Call =
  | listen(u16)
  | stop_listening(u16)
  | connect(u16, Endpoint)
  | accept
  | close(Connection)
  | abort(Connection)
  | tick(Duration)
  | next_due
  | receive(Packet)
  | take_note
  | report_stored([u8; conntable.note_size])

// Makes a call, and returns the connection that it hands to the application, if it does.
fn make(edit table: Table, call: Call) -> Connection? {
  claim table.only_went_forward(old table)
  claim if result is some(handed) {
    (old table).stage(handed.flow, handed.tag) is :unborn | :half_open | :queued
      and table.stage(handed.flow, handed.tag) is :handed_over
  }

  match call {
    :listen(port) => table.listen(port)
    :stop_listening(port) => table.stop_listening(port)
    :connect(port, peer) => return (table.connect(port, peer) catch _ { return none }).0
    :accept => return table.accept()
    :close(connection) => _ = table.close(connection) catch _ { return none }
    :abort(connection) => _ = table.abort(connection)
    :tick(now) => table.tick(now)
    :next_due => _ = table.next_due()
    :receive(packet) => _ = table.receive(packet)
    :take_note => _ = table.take_note() catch _ { return none }
    :report_stored(note) => table.report_stored(note) catch _ {}
  }

  none
}

fn make_all(edit table: Table, calls: [Call]) {
  claim table.only_went_forward(old table)

  for call in calls { _ = make(edit table, call) }
}

// No two connections that the application gets have the same ports and the same tag.
pub fn hands_over_once(edit table: Table, first: Call, between: [Call], second: Call) -> Bool {
  claim result

  earlier = make(edit table, first) else return true
  make_all(edit table, between)
  later = make(edit table, second) else return true
  earlier.flow != later.flow or earlier.tag != later.tag
}

// Once a connection has ended, no packet that's sent to it is delivered or causes an event.
pub fn keeps_old_packets_out(
  edit table: Table,
  first: Call,
  during: [Call],
  afterward: [Call],
  packet: Packet,
) -> Bool {
  claim result

  earlier = make(edit table, first) else return true
  make_all(edit table, during)
  if table.state(earlier) is not none { return true }

  make_all(edit table, afterward)
  is_for_earlier = packet.from == earlier.peer()
    and packet.to.port == earlier.local_port()
    and packet.to_tag == earlier.tag

  output = table.receive(packet)
  not is_for_earlier or (output.event is none and output.deliver_to is none)
}
