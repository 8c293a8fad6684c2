// Tests that need to see inside the table, and a view of its stores for those in tests/.

pub type Holding = nothing | half_open | connection

pub fn holding(table: Table, local_port: u16, peer: Endpoint) -> Holding {
  flow = Flow { peer_host: peer.host, peer_port: peer.port, local_port }
  if table.links.find(flow) is not none { return :connection }
  if table.half_open.find(flow) is not none { :half_open } else { :nothing }
}

// Empty stores have nothing to differ in but their seeds.
test "each store's hash is seeded from the secret" {
  settings = Settings {
    max_packet_lifetime: 1s,
    max_connections: 1,
    max_half_open: 1,
    max_quiet: 1,
  }

  (table, twin) = (Table(1, [1; 16], settings), Table(1, [1; 16], settings))
  other = Table(1, [2; 16], settings)
  expect table.links == twin.links and table.links != other.links
  expect table.half_open == twin.half_open and table.half_open != other.half_open
  expect table.quiet == twin.quiet and table.quiet != other.quiet
}
