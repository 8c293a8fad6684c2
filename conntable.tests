// Tests that need to see inside the table, and a view of its stores for those in tests/.

import sim
import ./tests/helpers { usual }

pub type Holding = nothing | half_open | connection

pub fn holding(table: Table, local_port: u16, peer: Endpoint) -> Holding {
  flow = Flow { peer_host: peer.host, peer_port: peer.port, local_port }
  if table.links.find(flow) is not none { return :connection }
  if table.half_open.find(flow) is not none { :half_open } else { :nothing }
}

test "each store's hash is seeded from the secret" (secret: [u8; 16]) {
  settings = Settings {
    max_packet_lifetime: 1s,
    max_connections: 1,
    max_half_open: 1,
    max_quiet: 1,
  }

  table = Table(1, secret, settings)
  seed = tags.hash_seed(secret)
  expect flow_map.seed_of(table.links) == seed
  expect tiny.seed_of(table.half_open) == seed and tiny.seed_of(table.quiet) == seed
}

test "the default table takes no more than 12 MB" {
  bytes = sim.bytes_allocated(() => { _ = Table(1, [1; 16], usual).counts() })
  expect bytes <= 12_000_000
}

test "a note that leaves no room to count is refused, and the last that does works" {
  settings = Settings { max_packet_lifetime: 1s }
  last = Note { secret: [1; 16], host: 1, first_limit: 1, limit: 1 << 62 }
  made_up = Note { ..last, limit: each(last.limit + 1, Int.max_value()) }
  expect Table.from_note(made_up.encode(), 1, settings) fails :damaged

  var table = Table.from_note(last.encode(), 1, settings)
  own = table.take_note()
  table.report_stored(own)
  expect table.handshakes_left() == 1_000_000_000
}
