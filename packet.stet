// The packets that two tables exchange, and their bytes on the wire.

must not panic

// A host's address, which can be any number that the wire can route, and a port on that host.
pub data Endpoint { host: u32, port: u16 }

// Each end of a connection has a tag, which no other connection between the same endpoints shares.
pub type Tag = u64

// Stands for a tag that the sender doesn't know. No end is ever given this one.
pub const no_tag: Tag = 0

// A kind's position in this list is its code on the wire.
pub type Kind =
  | open       // Asks for a connection.
  | offer      // Answers an open with the tag that the connection would have.
  | confirm    // Takes up an offer.
  | ack        // Answers a confirm or a probe.
  | refuse     // Answers an open for a port where nobody listens.
  | reset      // Says that the sender has no such connection.
  | probe      // Asks whether the peer still has the connection.
  | close      // Says that the sender has no more data.
  | close_ack  // Answers a close.
  | data       // Heads the transport's own data.
  | receipt    // Heads the transport's answer to data, which still flows after its sender's close.

pub data Packet { kind: Kind, from: Endpoint, to: Endpoint, from_tag: Tag, to_tag: Tag }

pub const packet_size = 29

// Returns a packet that goes back the way that this one came.
internal fn Packet.reply(self, kind: Kind) -> Packet {
  Packet { kind, from: @to, to: @from, from_tag: @to_tag, to_tag: @from_tag }
}

// Writes the fields in the order of their declaration, each big-endian.
pub fn Packet.encode(self) -> [u8; packet_size] {
  var bytes = [u8(0); packet_size]
  bytes[0] = u8(Int(@kind))
  bytes.store_be32(1, @from.host)
  bytes.store_be16(5, @from.port)
  bytes.store_be32(7, @to.host)
  bytes.store_be16(11, @to.port)
  bytes.store_be64(13, @from_tag)
  bytes.store_be64(21, @to_tag)
  bytes
}

// Reads the packet at the start of a datagram. Whatever follows it belongs to the transport.
pub fn Packet.decode(bytes: [u8]) -> Packet? {
  claim (result is not none) == (bytes.size >= packet_size and bytes[0] < Kind.all.size)

  if bytes.size < packet_size { return none }

  Packet {
    kind: try Kind.all.get(bytes[0]),
    from: Endpoint { host: bytes.load_be32(1), port: bytes.load_be16(5) },
    to: Endpoint { host: bytes.load_be32(7), port: bytes.load_be16(11) },
    from_tag: bytes.load_be64(13),
    to_tag: bytes.load_be64(21),
  }
}

pub proof fn reads_back(packet: Packet) { claim Packet.decode(packet.encode()) == packet }
