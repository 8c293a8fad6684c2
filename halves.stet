// A u64 that's kept as two u32s. A whole one's alignment would pad every tiny record, and take the
// default table past 12 MB in some builds.

pub data Halves { low: u32, high: u32 }

pub fn Halves.new(whole: u64) -> Halves {
  claim result.whole() == whole

  Halves { low: u32.wrap(whole), high: u32(whole >> 32) }
}

pub fn Halves.whole(self) -> u64 { u64(@high) * (1 << 32) + @low }
