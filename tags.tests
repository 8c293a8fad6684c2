// The tags were worked out with another implementation of SipHash-1-3.
test "a tag is a counter plus the keyed hash of its flow" {
  var source = TagSource([0, 1, 2, 3, 4, 5, 6, 7, 8, 9, 10, 11, 12, 13, 14, 15])
  flow = Flow { peer_host: 0x0a00_0001, peer_port: 0x1234, local_port: 80 }
  expect source.issue(flow) == 0x7aff7d9cd3e2e661
  expect source.issue(flow) == 0x7aff7d9cd3e2e663
}

test "each word of the hash seed depends on every byte of the secret" (secret: [u8; 16]) {
  seed = hash_seed(secret)
  expect seed[0] != seed[1]
  for at in 0..16 {
    var other = secret
    other[at] ^= 1
    expect hash_seed(other)[0] != seed[0] and hash_seed(other)[1] != seed[1]
  }
}
