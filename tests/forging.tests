// A blind forger can learn the tags of its own flows, and has to guess another's.

import conntable { Endpoint, Packet, Table }
import ./helpers { answer, small }

// Returns the first tag that a table offers, or opens with. A flow is packed into 64 bits.
fn first_tag(secret: [u8; 16], flow: u64, is_offer: Bool) -> u64 {
  peer = Endpoint { host: u32(flow >> 32), port: u16.wrap(flow >> 16) }
  local = Endpoint { host: 1, port: u16.wrap(flow) }
  var table = Table(local.host, secret, conntable.Settings { ..small, max_quiet: 1 })
  table.tick(small.quiet_period())
  if not is_offer { return table.connect(local.port, peer).1.from_tag }

  table.listen(local.port)
  answer(edit table, Packet { kind: :open, from: peer, to: local, from_tag: 1, to_tag: 0 }).from_tag
}

// Two random tags fail this about once in 10^15 tries.
fn look_unrelated(a: u64, b: u64) -> Bool { (a ^ b).count_ones() >= 4 }

test "every bit of the secret changes a tag throughout" (
  secret: [u8; 16],
  flow: u64,
  is_offer: Bool,
) {
  tag = first_tag(secret, flow, is_offer)
  for bit in 0..128 {
    var other = secret
    other[bit / 8] ^= u8(1) << (bit % 8)
    expect look_unrelated(first_tag(other, flow, is_offer), tag)
  }
}

test "every bit of the flow changes a tag throughout" (
  secret: [u8; 16],
  flow: u64,
  is_offer: Bool,
) {
  tag = first_tag(secret, flow, is_offer)
  for bit in 0..64 {
    expect look_unrelated(first_tag(secret, flow ^ (u64(1) << bit), is_offer), tag)
  }
}

test "a forger can't learn on a table of its own how two flows' tags differ" (
  flow: u64,
  is_offer: Bool,
) {
  tags = [u8(1), 2].map(byte => {
    (first_tag([byte; 16], flow, is_offer), first_tag([byte; 16], flow ^ (1 << 32), is_offer))
  })

  expect look_unrelated(tags[0].0 -% tags[0].1, tags[1].0 -% tags[1].1)
  expect look_unrelated(tags[0].0 ^ tags[0].1, tags[1].0 ^ tags[1].1)
}
