import random

// The hashes have few values in their high and low bits, so groups spill and marks collide.
test "it finds exactly the slots that it holds, however they collide" (seed: u32) {
  var rng = random.new(seed), index = HashIndex(29), held = Set<u32>()
  homes = 1 + rng.below(4)
  hashes = List.filled_by(40, _ => ~(u64(rng.below(homes)) << 62) ^ u64(rng.below(3)))
  for _ in 0..300 {
    slot = u32(rng.below(hashes.size))
    if held.has(slot) and rng.chance(0.4) {
      index.remove(hashes[slot], slot)
      _ = held.swap_remove(slot)
    } else if not held.has(slot) and held.size < 29 {
      index.add(hashes[slot], slot)
      held.add(slot)
    }

    for other in u32(0)..40 {
      found = index.find(hashes[other], candidate => candidate == other)
      expect found == if held.has(other) { other } else { none }
    }
  }

  for slot in held { index.remove(hashes[slot], slot) }
  expect index.marks.all(word => word == 0) and index.spills.all(count => count == 0)
}

test "a search ends even if every group has spilled" {
  var index = HashIndex(9)
  index.spills.fill(1)
  expect index.find(0, _ => true) is none
}
