// Fills a table with the default settings to every limit at once, floods it, and checks that
// nothing was lost. It prints how long each phase took, which means most in an optimized build.
// Then it does the same with a restarted table, whose note the flood uses up. Last, it fills a
// table with connects that have limits of up to an hour.

import conntable { Connection, Counts, Endpoint, Output, Packet, Settings, Table }

const settings = Settings { max_packet_lifetime: 2s }
const server_end = Endpoint { host: 1, port: 80 }
const flood_size = 10_000_000

// Peers are numbered, and played by hand, so that only the server's table is timed.
fn from_peer(peer: Int, kind: conntable.Kind, to_tag: u64) -> Packet {
  from = Endpoint { host: u32(2 + peer / 100), port: u16(peer % 100) }
  Packet { kind, from, to: server_end, from_tag: 7, to_tag }
}

fn check(holds: Bool, what: Str) {
  if not holds { panic("this didn't hold: {what}") }
}

fn open(edit server: Table, peer: Int) -> u64 {
  offer = server.receive(from_peer(peer, :open, 0)).send else panic("an open wasn't answered")
  offer.from_tag
}

fn confirm(edit server: Table, peer: Int, tag: u64) -> Connection {
  _ = server.receive(from_peer(peer, :confirm, tag))
  server.accept() else panic("peer {peer} wasn't accepted")
}

fn close(edit server: Table, peer: Int, tag: u64, connection: Connection) {
  _ = server.receive(from_peer(peer, :close, tag))
  _ = server.close(connection)
  ended = server.receive(from_peer(peer, :close_ack, tag)).event
  check(ended == :ended(connection, :closed), "a connection closes cleanly")
}

fn timed<E>(name: Str, count: Int, work: fn() fails E) fails E {
  start = Clock.monotonic()
  work()
  nanoseconds = (Clock.monotonic() - start).micros() * 1000 / count
  Console.print("{count.with_commas().pad_start(10)} {name}: {nanoseconds} ns each")
}

fn main() {
  var server = Table(server_end.host, [42; 16], settings)
  server.tick(settings.quiet_period())
  Console.print("An ordinary table")
  fill_and_flood(edit server)

  server = Table.from_note(server.take_note(), server_end.host, Settings {
    ..settings,
    allowance: flood_size,
  })

  renew_note(edit server)
  Console.print("A restarted table")
  fill_and_flood(edit server)

  Console.print("A table that's full of connects")
  wait_out_limits()
}

// Each port has a limit of its own, and nobody answers.
fn wait_out_limits() {
  var client = Table(2, [42; 16], settings), timeouts = 0
  (start, count) = (settings.quiet_period(), settings.max_connections)
  client.tick(start)
  for port in 0..count {
    _ = client.connect_within(u16(port), server_end, 1h - port * 360ms)
  }

  timed("connects retried until their limits", count, () => {
    while client.next_deadline() is some(deadline) {
      client.tick(deadline)
      while client.next_due() is some(output) {
        some(:ended(connection, :timed_out)) = output.event else continue
        check(
          deadline == start + 1h - Int(connection.local_port()) * 360ms,
          "each ends at its limit",
        )
        timeouts += 1
      }
    }
  })

  check(timeouts == count, "every connect times out")
}

fn renew_note(edit server: Table) {
  note = server.take_note()
  server.report_stored(note)
}

fn fill_and_flood(edit server: Table) {
  server.listen(server_end.port)

  // Peers below `kept` stay connected, and the next `closed` come and go.
  (kept, closed) = (settings.max_connections - 1, settings.max_quiet)
  var tags = List<u64>(), connections = List<Connection>()
  timed("opens into an empty table", closed, () => {
    for peer in 0..closed { tags.push(open(edit server, peer)) }
  })

  check(server.counts().half_open == 100_000, "a hundred thousand half-open connections fit")
  for peer in 0..kept { connections.push(confirm(edit server, peer, tags[peer])) }
  for peer in closed..closed + kept { tags.push(open(edit server, peer)) }
  timed("connections confirmed, accepted and closed", closed, () => {
    for peer in kept..kept + closed {
      close(edit server, peer, tags[peer], confirm(edit server, peer, tags[peer]))
    }
  })

  has_note = server.handshakes_left() is not none
  if has_note { renew_note(edit server) }
  flood_end = tags.size + flood_size
  timed("opens in a flood", flood_size, () => {
    for peer in tags.size..flood_end { _ = open(edit server, peer) }
  })

  if has_note {
    timed("opens past the allowance", flood_size, () => {
      for peer in flood_end..flood_end + flood_size {
        check(server.receive(from_peer(peer, :open, 0)) == Output {}, "the note is used up")
      }
    })
  }

  full = Counts { connections: kept, awaiting_accept: 0, half_open: 100_000, quiet: 100_000 }
  check(server.counts() == full, "the flood evicts only half-open connections")
  timed("data packets", flood_size, () => {
    for n in 0..flood_size {
      peer = n * 7919 % kept
      output = server.receive(from_peer(peer, :data, tags[peer]))
      check(output.deliver_to == connections[peer], "data reaches its own connection")
    }
  })

  timed("late closes", closed, () => {
    for peer in kept..kept + closed {
      output = server.receive(from_peer(peer, :close, tags[peer]))
      check(output.send?.kind == :close_ack, "every closed connection is remembered")
    }
  })

  var timeouts = 0
  timed("records and connections expired", 200_000 + kept, () => {
    while server.next_deadline() is some(deadline) {
      server.tick(deadline)
      while server.next_due() is some(output) { timeouts += Int(output.event is not none) }
    }
  })

  check(timeouts == kept, "every silent connection times out")
  check(
    server.counts() == Counts { ..full, connections: 0, half_open: 0, quiet: kept },
    "all expire",
  )
}
