// A view of the table's stores, for the tests in tests/.

pub type Holding = nothing | half_open | connection

pub fn holding(table: Table, local_port: u16, peer: Endpoint) -> Holding {
  flow = Flow { peer_host: peer.host, peer_port: peer.port, local_port }
  if table.links.find(flow) is not none { return :connection }
  if table.half_open.find(flow) is not none { :half_open } else { :nothing }
}
