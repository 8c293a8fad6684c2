// Tiny records, for connections that are half-open or recently closed. A record holds only a flow
// and a tag, and is forgotten after a fixed time. It takes 28 bytes, and 9 more in the index.
//
// All records last equally long, so a queue in order of age is the only timer that they need.

import ./flow_map { Flow, FlowMap, Slot }
import ./packet { Tag }

// A record's age is kept in 32 bits of milliseconds, which is a little over 49 days.
pub const longest_lifetime = 49 * 24h

// The tag is in halves, since a u64's alignment would add 4 bytes of padding to each entry.
type Record { tag_high: u32, tag_low: u32, born_ms: u32 }

pub type TinyRecords { records: FlowMap<Record>, lifetime_ms: Int, now_ms: Int = 0 }

pub fn TinyRecords.new(capacity: Size, lifetime: Duration, seed: [u64; 2]) -> TinyRecords {
  require 0s < lifetime <= longest_lifetime

  blank = Record { tag_high: 0, tag_low: 0, born_ms: 0 }
  TinyRecords {
    records: FlowMap.new(capacity, seed, blank),
    lifetime_ms: lifetime.round_up(1ms).ms(),
  }
}

pub fn TinyRecords.count(self) -> Size { @records.size }

pub fn TinyRecords.is_full(self) -> Bool { @records.is_full() }

pub fn TinyRecords.find(self, flow: Flow) -> Slot? { @records.find(flow) }

pub fn TinyRecords.tag_at(self, slot: Slot) -> Tag {
  record = @records.at(slot)
  (u64(record.tag_high) << 32) | u64(record.tag_low)
}

// Adds a record for a flow that has none.
pub fn TinyRecords.add(edit self, flow: Flow, tag: Tag) {
  require not @is_full()

  record = Record { tag_high: u32(tag >> 32), tag_low: u32.wrap(tag), born_ms: u32.wrap(@now_ms) }
  @records.enqueue(@records.add(flow, record))
}

// Starts a record's lifetime again, which also makes it the newest.
pub fn TinyRecords.renew(edit self, slot: Slot) {
  @records.at(slot).born_ms = u32.wrap(@now_ms)
  @records.dequeue(slot)
  @records.enqueue(slot)
}

pub fn TinyRecords.remove(edit self, slot: Slot) {
  @records.dequeue(slot)
  @records.remove(slot)
}

pub fn TinyRecords.remove_oldest(edit self) {
  require @count() > 0

  @remove(@records.first_queued() else panic("every record is in the queue"))
}

// Moves the clock forward, and forgets the records that are older than their lifetime.
pub fn TinyRecords.advance(edit self, now: Duration) {
  elapsed_ms = now.ms() - @now_ms
  while @records.first_queued() is some(oldest) {
    // Every record was within its lifetime before this call, so its age then fits in 32 bits,
    // however far the clock has jumped since.
    age_before = u32.wrap(@now_ms) -% @records.at(oldest).born_ms
    if Int(age_before) + elapsed_ms <= @lifetime_ms { break }
    @remove(oldest)
  }

  @now_ms = now.ms()
}
