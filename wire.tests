fn Wire.drain(edit self, now: Duration) -> List<Item> {
  var items = List<Item>()
  while @next(now) is some(item) { items.push(item) }
  items
}

test "a clean wire carries everything in order, after its delay" {
  var wire = Wire<Int>.new(Conditions { delay: 5ms, max_delay: 1s }, 1)
  for n in 0..5 { wire.send(0s, n) }
  expect wire.drain(4ms) == [] and wire.drain(5ms) == [0, 1, 2, 3, 4]
}

test "a rough wire loses, repeats and reorders, but keeps nothing past max_delay" (seed: Int) {
  conditions = Conditions {
    delay: 5ms,
    max_delay: 1s,
    straggler_chance: 0.5,
    loss_chance: 0.3,
    repeat_chance: 0.5,
  }

  var wire = Wire<Int>.new(conditions, seed)
  for n in 0..300 { wire.send(0s, n) }
  arrived = wire.drain(1s)
  distinct = Set.of(arrived).size
  expect distinct < 300 and distinct < arrived.size and not arrived.is_sorted()
  expect wire.drain(1h) == []
}
