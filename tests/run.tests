// A client and a server on an instant wire, with their clocks running.

import conntable { Connection, Event, Kind, Output, Table }
import ./helpers { connect_by, new_server, new_table, usual }

// Its lists say what happened, and at which millisecond of the run.
pub data Run {
  client: Table,
  server: Table,
  is_cut: Bool = false,
  confirms_to_lose: Int = 0,  // Of the client's.
  now_ms: Int = 0,
  client_sent: List<(Int, Kind)> = [],
  client_events: List<(Int, Event)> = [],
  server_events: List<(Int, Event)> = [],
}

pub fn Run.new() -> Run {
  Run { client: new_table(1, usual), server: new_server(usual) }
}

// Connects the client to the server.
pub fn Run.connect(edit self, limit: Duration?, port: u16 = 5000) -> Connection {
  (connection, open) = connect_by(edit @client, limit, port)
  @from_client(Output { send: open })
  connection
}

pub fn Run.from_client(edit self, output: Output) {
  if output.event is some(event) { @client_events.push((@now_ms, event)) }
  packet = output.send else return
  @client_sent.push((@now_ms, packet.kind))
  if packet.kind is :confirm and @confirms_to_lose > 0 {
    @confirms_to_lose -= 1
  } else if not @is_cut {
    @from_server(@server.receive(packet))
  }
}

pub fn Run.from_server(edit self, output: Output) {
  if output.event is some(event) { @server_events.push((@now_ms, event)) }
  if output.send is some(packet) and not @is_cut { @from_client(@client.receive(packet)) }
}

// Ticks both tables every millisecond.
pub fn Run.until(edit self, end: Duration) {
  while @now_ms < end.ms() {
    @now_ms += 1
    @client.tick(@client.now + 1ms)
    @server.tick(@server.now + 1ms)
    while @client.next_due() is some(output) { @from_client(output) }
    while @server.next_due() is some(output) { @from_server(output) }
  }
}
