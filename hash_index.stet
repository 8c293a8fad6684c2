// Finds a slot by the hash of its key, which the caller keeps. Its capacity is fixed.
//
// Nearly every lookup in a flood is for a key that isn't there, so those mustn't wait for memory.
// Cells are in groups of eight, and one word for each group has a byte of each cell's hash. Those
// words are small enough to stay in the cache, and usually rule a key out by themselves.

const group_size = 8
const average_load = 5  // When the index is full, about one group in ten then spills over.
const low_bits: u64 = 0x0101_0101_0101_0101
const high_bits: u64 = 0x8080_8080_8080_8080

pub type HashIndex {
  marks: List<u64>,   // A byte for each cell, which is 0 if it's vacant.
  spills: List<u32>,  // How many keys found each group full, and went on to the next.
  cells: List<u32>,
}

pub fn HashIndex.new(capacity: Size) -> HashIndex {
  groups = capacity / average_load + 1
  HashIndex {
    marks: List.filled(groups, u64(0)),
    spills: List.filled(groups, u32(0)),
    cells: List.filled(groups * group_size, u32(0)),
  }
}

pub fn HashIndex.find(self, hash: u64, is_wanted: fn(u32) -> Bool) -> u32? {
  @cells[try @find_cell(hash, is_wanted)]
}

// The caller has to keep within the capacity.
pub fn HashIndex.add(edit self, hash: u64, slot: u32) {
  var group = @home(hash)
  while (~@marks[group] & high_bits) == 0 {
    @spills[group] += 1
    group = @next(group)
  }

  lane = (~@marks[group] & high_bits).trailing_zeros() / 8
  @marks[group] |= mark(hash) << (8 * lane)
  @cells[group * group_size + lane] = slot
}

pub fn HashIndex.remove(edit self, hash: u64, slot: u32) {
  cell = @find_cell(hash, other => other == slot) else panic("the slot was added with this hash")
  @marks[cell / group_size] &= ~(u64(0xff) << (8 * (cell % group_size)))

  var group = @home(hash)
  while group != cell / group_size {
    @spills[group] -= 1
    group = @next(group)
  }
}

fn HashIndex.find_cell(self, hash: u64, is_wanted: fn(u32) -> Bool) -> Int? {
  var group = @home(hash)

  // In a small index every group may have spilled, so that alone wouldn't end the search.
  for _ in 0..@marks.size {
    // This flags each byte that equals the mark. It may flag another cell too, but no vacant one.
    differences = @marks[group] ^ (mark(hash) * low_bits)
    var candidates = (differences -% low_bits) & ~differences & high_bits
    while candidates != 0 {
      cell = group * group_size + candidates.trailing_zeros() / 8
      if is_wanted(@cells[cell]) { return cell }
      candidates &= candidates - 1
    }

    if @spills[group] == 0 { break }
    group = @next(group)
  }

  none
}

// The group comes from a hash's high bits, and the mark from its low ones.
fn HashIndex.home(self, hash: u64) -> Int { Int(hash.mul_high(u64(@marks.size))) }

fn mark(hash: u64) -> u64 { (hash & 0x7f) | 0x80 }

fn HashIndex.next(self, group: Int) -> Int {
  if group + 1 < @marks.size { group + 1 } else { 0 }
}
