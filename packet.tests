import codec

test "a packet's bytes are as documented" {
  packet = Packet {
    kind: :close,
    from: Endpoint { host: 0x0a00_0001, port: 0x1234 },
    to: Endpoint { host: 0x0a00_0002, port: 80 },
    from_tag: 0x1122_3344_5566_7788,
    to_tag: 9,
  }

  expect codec.hex(packet.encode()) == "070a00000112340a000002005011223344556677880000000000000009"
}

test "each kind keeps its code on the wire" {
  expect Kind.all.map(kind => kind.name).join(" ")
    == "open offer confirm ack refuse reset probe close close_ack data receipt"
}

test "a packet reads back, whatever follows it" (packet: Packet, payload: List<u8>) {
  expect Packet.decode(concat([packet.encode(), payload])) == packet
}

expect Packet.decode([u8(0); packet_size - 1]) is none
expect Packet.decode([u8(11); packet_size]) is none
