// Finds a slot by the hash of its key, which the caller keeps. Its capacity is fixed.
//
// Nearly every lookup in a flood is for a key that isn't there, so those mustn't wait for memory.
// Cells are in groups of eight, and one word for each group has a byte of each cell's hash. Those
// words are small enough to stay in the cache, and usually rule a key out by themselves.

part proofs/hash_index

const group_size = 8
const average_load = 5  // When the index is full, about one group in ten then spills over.
const low_bits: u64 = 0x0101_0101_0101_0101
const high_bits: u64 = 0x8080_8080_8080_8080

pub type HashIndex {
  marks: List<u64>,   // A byte for each cell, which is 0 if it's vacant.
  spills: List<u32>,  // How many keys found each group full, and went on to the next.
  cells: List<u32>,
  keys: ProofOnly<List<Key?>>,           // For each cell.
  places: ProofOnly<SpecMap<u32, Int>>,  // The cell that each slot is in.
}
  claim @marks.size > 0 and @spills.size == @marks.size
  claim @cells.size == @marks.size * group_size and @keys.size == @cells.size
  // A cell's mark is that of its key.
  claim every cell in 0..@keys.size {
    lane_of(@marks[cell / group_size], cell % group_size) == mark_of(@keys[cell])
  }
  // Each slot is in one cell.
  claim every cell in 0..@keys.size {
    if @keys[cell] is some(key) {
      @places.get(@cells[cell]) == cell
        and key.group == cell / group_size
        and key.home == home_of(key.hash, @marks.size)
    }
  }
  claim every slot: u32 {
    if @places.get(slot) is some(cell) {
      0 <= cell < @keys.size and @keys[cell] is not none and @cells[cell] == slot
    }
  }
  // A search never stops short of a key that has spilled.
  claim every group in 0..@spills.size { @spills[group] >= spilled_past(@keys, group) }

// The hash that a slot was added with, or none if it isn't in the index.
pub spec fn HashIndex.hash_of(self, slot: u32) -> u64? {
  if @places.get(slot) is some(cell) { @keys[cell]?.hash } else { none }
}

pub fn HashIndex.new(capacity: Size) -> HashIndex {
  claim every slot: u32 { result.hash_of(slot) is none }

  groups = capacity / average_load + 1
  HashIndex {
    marks: List.filled(groups, u64(0)),
    spills: List.filled(groups, u32(0)),
    cells: List.filled(groups * group_size, u32(0)),
    keys: proof_only(no_keys(groups * group_size)),
    places: proof_only(SpecMap<u32, Int>()),
  }
}

pub fn HashIndex.find(self, hash: u64, is_wanted: fn(u32) -> Bool) -> u32? {
  claim if result is some(slot) { @hash_of(slot) is not none and is_wanted(slot) }
  claim every slot: u32 {
    if result is none and @hash_of(slot) == hash { not is_wanted(slot) }
  }

  @cells[try @find_cell(hash, is_wanted)]
}

// Starts to load the group that a later call with this hash will look in first.
pub fn HashIndex.prefetch(self, hash: u64) {
  group = @home(hash)
  @marks.prefetch(group)
  @spills.prefetch(group)
  @cells.prefetch(group * group_size)
}

// The caller has to keep within the capacity.
pub fn HashIndex.add(edit self, hash: u64, slot: u32) {
  proved require @hash_of(slot) is none

  claim every other: u32 {
    @hash_of(other) == if other == slot { some(hash) } else { (old self).hash_of(other) }
  }

  spec home = home_of(hash, @marks.size)
  var group = @home(hash)
  while (~@marks[group] & high_bits) == 0 {
    invariant 0 <= group < @marks.size and @spills.size == @marks.size
    invariant every other in 0..@spills.size {
      @spills[other] >= spilled_past(@keys, other) + Int(is_between(home, other, group))
    }

    @spills[group] += 1
    group = @next(group)
  }

  lane = (~@marks[group] & high_bits).trailing_zeros() / 8
  proof fills_vacant_lane(@marks[group], lane, hash)
  @marks[group] |= mark(hash) << (8 * lane)
  cell = group * group_size + lane
  @cells[cell] = slot
  spec keys = @keys
  prove keys[cell] is none
  @keys = proof_only(@keys.with_item_at(cell, Key { hash, home, group }))
  @places = proof_only(@places.with_entry(slot, cell))
}

// Each open in a flood removes a record, so this is inlined.
pub inline fn HashIndex.remove(edit self, hash: u64, slot: u32) {
  proved require @hash_of(slot) == hash

  claim every other: u32 {
    @hash_of(other) == if other == slot { none } else { (old self).hash_of(other) }
  }

  cell = @find_cell(hash, other => other == slot) else panic("the slot was added with this hash")
  var group = @home(hash)
  proof clears_lane(@marks[cell / group_size], cell % group_size)
  @marks[cell / group_size] &= ~(u64(0xff) << (8 * (cell % group_size)))
  @keys = proof_only(@keys.with_item_at(cell, none))
  @places = proof_only(@places.without(slot))

  while group != cell / group_size {
    invariant every other in 0..@spills.size {
      @spills[other]
        >= spilled_past(@keys, other) + Int(is_between(group, other, cell / group_size))
    }

    @spills[group] -= 1
    group = @next(group)
  }
}

fn HashIndex.find_cell(self, hash: u64, is_wanted: fn(u32) -> Bool) -> Int? {
  claim if result is some(cell) {
    0 <= cell < @keys.size and @keys[cell] is not none and is_wanted(@cells[cell])
  }

  claim every cell in 0..@keys.size {
    if result is none and @keys[cell]?.hash == hash { not is_wanted(@cells[cell]) }
  }

  spec home = home_of(hash, @marks.size)
  var group = @home(hash)

  // In a small index every group may have spilled, so that alone wouldn't end the search.
  for _searched in 0..@marks.size {
    invariant 0 <= group < @marks.size
    invariant group == home + _searched or group == home + _searched - @marks.size
    invariant every cell in 0..@keys.size {
      if @keys[cell]?.hash == hash and distance(home, cell / group_size, @marks.size) < _searched {
        not is_wanted(@cells[cell])
      }
    }

    // This flags each byte that equals the mark. It may flag another cell too, but no vacant one.
    differences = @marks[group] ^ (mark(hash) * low_bits)
    var candidates = (differences -% low_bits) & ~differences & high_bits
    proof flags_matches(@marks[group], hash, candidates)
    while candidates != 0 {
      invariant (candidates & ~(@marks[group] & high_bits)) == 0
      invariant every cell in group * group_size..(group + 1) * group_size {
        if @keys[cell]?.hash == hash and lane_of(candidates, cell % group_size) == 0 {
          not is_wanted(@cells[cell])
        }
      }

      proof takes_first_flag(@marks[group], candidates)
      cell = group * group_size + candidates.trailing_zeros() / 8
      if is_wanted(@cells[cell]) { return cell }
      candidates &= candidates - 1
    }

    proof count_range(@keys, key => has_passed(key, group))
    if @spills[group] == 0 { break }
    group = @next(group)
  }

  none
}

// The group comes from a hash's high bits, and the mark from its low ones.
fn HashIndex.home(self, hash: u64) -> Int {
  claim result == home_of(hash, @marks.size) and 0 <= result < @marks.size

  Int(hash.mul_high(u64(@marks.size)))
}

fn mark(hash: u64) -> u64 { (hash & 0x7f) | 0x80 }

fn HashIndex.next(self, group: Int) -> Int {
  if group + 1 < @marks.size { group + 1 } else { 0 }
}
