// The terms and the facts about bits that the index's proofs use.

part of hash_index

// What a cell holds: a key's hash, the group where its search starts, and the group that it's in.
type Key { hash: u64, home: Int, group: Int }

spec fn no_keys(cells: Int) -> [Key?] { range_list(0, cells).map(_ => no_key()) }

spec fn no_key() -> Key? { none }

spec fn home_of(hash: u64, groups: Int) -> Int {
  opaque
  hash * groups / (1 << 64)
}

// Whether a search that goes from `start` to `end`, and may wrap around, leaves `group` behind.
spec fn is_between(start: Int, group: Int, end: Int) -> Bool {
  if start <= end { start <= group < end } else { start <= group or group < end }
}

spec fn distance(start: Int, end: Int, groups: Int) -> Int {
  if start <= end { end - start } else { end - start + groups }
}

spec fn has_passed(held: Key?, group: Int) -> Bool {
  held is some(key) and is_between(key.home, group, key.group)
}

spec fn spilled_past(keys: [Key?], group: Int) -> Int { keys.count(key => has_passed(key, group)) }

spec fn lane_of(word: u64, lane: Int) -> u64 {
  opaque

  require 0 <= lane < 8

  (word >> (8 * lane)) & 0xff
}

spec fn mark_of(held: Key?) -> u64 {
  claim if held is none { result == 0 } else { 0x80 <= result <= 0xff }

  if held is some(key) { mark(key.hash) } else { 0 }
}

proof fn fills_vacant_lane(word: u64, lane: Int, hash: u64) {
  require (~word & high_bits) != 0, lane == (~word & high_bits).trailing_zeros() / 8

  claim 0 <= lane < 8 and lane_of(word, lane) < 0x80
  claim every other in 0..8 {
    lane_of(word | (mark(hash) <<% (8 * lane)), other)
      == if other == lane { lane_of(word, lane) | mark(hash) } else { lane_of(word, other) }
  }
}

proof fn clears_lane(word: u64, lane: Int) {
  require 0 <= lane < 8

  claim every other in 0..8 {
    lane_of(word & ~(u64(0xff) <<% (8 * lane)), other)
      == if other == lane { 0 } else { lane_of(word, other) }
  }
}

proof fn flags_matches(word: u64, hash: u64, flags: u64) {
  spec differences = word ^ (mark(hash) *% low_bits)

  require flags == ((differences -% low_bits) & ~differences & high_bits)

  claim (flags & ~(word & high_bits)) == 0
  claim every lane in 0..8 {
    if lane_of(word, lane) == mark(hash) { lane_of(flags, lane) != 0 }
  }
}

proof fn takes_first_flag(word: u64, flags: u64) {
  spec first = flags.trailing_zeros() / 8

  require flags != 0, (flags & ~(word & high_bits)) == 0

  claim 0 <= first < 8 and lane_of(word, first) != 0
  claim (flags & (flags -% 1) & ~(word & high_bits)) == 0
  claim every lane in 0..8 {
    lane == first or lane_of(flags & (flags -% 1), lane) == lane_of(flags, lane)
  }
}
