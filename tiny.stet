// Tiny records, for connections that are half-open or recently closed. A record holds only a flow
// and a small value, and is forgotten after a fixed time. It takes 20 bytes more than its value,
// and 9 more in the index.
//
// All records last equally long, so a queue in order of age is the only timer that they need.

import ./flow_map { Flow, FlowMap, Slot }

// A record's age is kept in 32 bits of milliseconds, which is a little over 49 days.
pub const longest_lifetime = 49 * 24h

type Record<T: Plain> { value: T, born_ms: u32, born: ProofOnly<Duration> }

pub type TinyRecords<T: Plain> {
  records: FlowMap<Record<T>>,
  lifetime_ms: Int,
  now_ms: Int = 0,
  // The exact times, which the claims are about.
  pub readonly lifetime: ProofOnly<Duration>,
  pub readonly now: ProofOnly<Duration> = proof_only(0s),
}
  claim @lifetime_ms * 1000 >= @lifetime.micros() and @now >= 0s and @now_ms == @now.ms()
  claim every flow: Flow {
    if @records.get(flow) is some(held) {
      held.is_queued
        and 0s <= held.value.born <= @now
        and held.value.born_ms == u32.wrap(held.value.born.ms())
    }
  }
  claim every pub method except [at] { @lifetime == old @lifetime }
  claim every pub method except [advance, at] { @now == old @now }

// What a record stands for.
pub data Kept<T: Plain> { slot: Slot, value: T, since: Duration }

pub spec fn TinyRecords.get(self, flow: Flow) -> Kept<T>? {
  held = try @records.get(flow)
  record = held.value
  Kept { slot: held.slot, value: record.value, since: record.born }
}

// The flow whose record is in a slot, if any is.
pub spec fn TinyRecords.flow_in(self, slot: Slot) -> Flow? {
  if @records.is_live(slot) { @records.flow_at(slot) } else { none }
}

pub spec fn TinyRecords.differs_only_at(self, other: TinyRecords<T>, changed: Flow) -> Bool {
  every flow: Flow { flow == changed or identical(@get(flow), other.get(flow)) }
}

// `blank` fills the slots that have never been used.
pub fn TinyRecords.new(
  capacity: Size,
  lifetime: Duration,
  seed: [u64; 2],
  blank: T,
) -> TinyRecords<T> {
  require 0s < lifetime <= longest_lifetime

  claim result.lifetime == lifetime and result.now == 0s
  claim every flow: Flow { result.get(flow) is none }

  TinyRecords {
    records: FlowMap.new(capacity, seed, Record { value: blank, born_ms: 0, born: proof_only(0s) }),
    lifetime_ms: lifetime.round_up(1ms).ms(),
    lifetime: proof_only(lifetime),
  }
}

pub fn TinyRecords.count(self) -> Size { @records.size }

pub fn TinyRecords.is_full(self) -> Bool { @records.is_full() }

pub fn TinyRecords.prefetch(self, flow: Flow) { @records.prefetch(flow) }

// An open looks in both stores, and the calls alone cost a flood several percent.
pub inline fn TinyRecords.find(self, flow: Flow) -> Slot? {
  claim result == @get(flow)?.slot
  claim if result is some(slot) {
    @flow_in(slot) == flow and identical(@get(flow)?.value, some(@at(slot)))
  }

  @records.find(flow)
}

pub fn TinyRecords.at(self, slot: Slot) -> edit T { @records.at(slot).value }

// Adds a record for a flow that has none. It keeps its slot, which is less than the capacity.
pub fn TinyRecords.add(edit self, flow: Flow, value: T) -> Slot {
  require not @is_full()
  proved require @get(flow) is none

  claim every other: Flow { (old self).get(other)?.slot != result }
  claim identical(@get(flow), some(Kept { slot: result, value, since: @now }))
  claim @differs_only_at(old self, flow)

  slot = @records.add(flow, Record { value, born_ms: u32.wrap(@now_ms), born: @now })
  @records.enqueue(slot)
  slot
}

// Starts a record's lifetime again, which also makes it the newest.
pub fn TinyRecords.renew(edit self, slot: Slot) {
  proved require @flow_in(slot) is not none

  claim @flow_in(slot) == (old self).flow_in(slot)
  claim if @flow_in(slot) is some(flow) {
    identical(@get(flow)?.value, (old self).get(flow)?.value)
      and @get(flow)?.slot == slot
      and @get(flow)?.since == @now
      and @differs_only_at(old self, flow)
  }

  @records.at(slot).born_ms = u32.wrap(@now_ms)
  @records.at(slot).born = @now
  @records.dequeue(slot)
  @records.enqueue(slot)
}

// One tick may expire every record, so this is inlined.
pub inline fn TinyRecords.remove(edit self, slot: Slot) {
  proved require @flow_in(slot) is not none

  claim if (old self).flow_in(slot) is some(flow) {
    @get(flow) is none and @differs_only_at(old self, flow)
  }

  @records.dequeue(slot)
  @records.remove(slot)
}

pub fn TinyRecords.remove_oldest(edit self) {
  require @count() > 0

  claim every flow: Flow {
    @get(flow) is none or identical(@get(flow), (old self).get(flow))
  }

  @remove(@records.first_queued() else panic("every record is in the queue"))

  // In a flood, the next open will push out another.
  @records.prefetch_front()
}

// Moves the clock forward, and forgets the records that are older than their lifetime.
pub fn TinyRecords.advance(edit self, now: Duration) {
  proved require now >= @now

  claim @now == now
  claim @has_only_expired(old self, now)

  elapsed_ms = now.ms() - @now_ms
  while @records.first_queued() is some(oldest) {
    invariant @has_only_expired(old self, now)

    // Every record was within its lifetime before this call, so its age then fits in 32 bits,
    // however far the clock has jumped since.
    age_before = u32.wrap(@now_ms) -% @records.at(oldest).born_ms
    if Int(age_before) + elapsed_ms <= @lifetime_ms { break }
    @remove(oldest)
  }

  @now_ms = now.ms()
  @now = proof_only(now)
}

// Every record is as it was before, unless it's gone because its whole lifetime has passed.
pub spec fn TinyRecords.has_only_expired(self, before: TinyRecords<T>, now: Duration) -> Bool {
  every flow: Flow {
    identical(@get(flow), before.get(flow))
      or (@get(flow) is none
        and before.get(flow) is some(kept)
        and now.micros() - kept.since.micros() > before.lifetime.micros())
  }
}
