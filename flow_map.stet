// A hash table of fixed capacity, keyed by flow, with a queue threaded through its entries.
//
// An entry stays in one numbered slot until it's removed, and can leave the queue from any
// position. Every operation takes constant time on average, and only `new` allocates.

import ./hash_index { HashIndex }

// The endpoints of a connection, without our own host, which is the same for all of them.
pub data Flow { peer_host: u32, peer_port: u16, local_port: u16 }

pub fn Flow.bits(self) -> u64 {
  (u64(@peer_host) << 32) | (u64(@peer_port) << 16) | u64(@local_port)
}

pub type Slot = u32

// Ends a list of slots. A Slot? would be twice as large, twice in each entry.
const no_slot: Slot = 0xffff_ffff

// `ahead` and `behind` are an entry's neighbors while it's in the queue. The vacant entries form a
// list of their own, through `behind`.
type Entry<T: Plain> { flow: Flow, ahead: Slot, behind: Slot, value: T }

pub type FlowMap<T: Plain> {
  seed: [u64; 2],
  index: HashIndex,
  entries: List<Entry<T>>,
  vacant: Slot,
  front: Slot = no_slot,
  back: Slot = no_slot,
  pub readonly size: Size = 0,
  pub readonly queue_size: Size = 0,
}

// The seed has to be secret, or a peer could choose flows that all collide. `blank` fills
// the slots that have never been used.
pub fn FlowMap.new(capacity: Size, seed: [u64; 2], blank: T) -> FlowMap<T> {
  require 1 <= capacity <= no_slot

  flow = Flow { peer_host: 0, peer_port: 0, local_port: 0 }
  entries = List.filled_by(capacity, slot => {
    behind = if slot + 1 < capacity { Slot(slot + 1) } else { no_slot }
    Entry { flow, ahead: no_slot, behind, value: blank }
  })

  FlowMap { seed, index: HashIndex(capacity), entries, vacant: 0 }
}

pub fn FlowMap.is_full(self) -> Bool { @size == @entries.size }

pub fn FlowMap.find(self, flow: Flow) -> Slot? {
  @index.find(@hash(flow), slot => @entries[slot].flow == flow)
}

pub fn FlowMap.flow_at(self, slot: Slot) -> Flow { @entries[slot].flow }

pub fn FlowMap.at(self, slot: Slot) -> edit T { @entries[slot].value }

// Adds a flow that isn't in the map. Its entry starts outside the queue.
pub fn FlowMap.add(edit self, flow: Flow, value: T) -> Slot {
  require not @is_full()

  slot = @vacant
  @vacant = @entries[slot].behind
  @entries[slot] = Entry { flow, ahead: no_slot, behind: no_slot, value }
  @index.add(@hash(flow), slot)
  @size += 1
  slot
}

// Removes an entry that isn't in the queue.
pub fn FlowMap.remove(edit self, slot: Slot) {
  @index.remove(@hash(@entries[slot].flow), slot)
  @entries[slot].behind = @vacant
  @vacant = slot
  @size -= 1
}

pub fn FlowMap.first_queued(self) -> Slot? {
  if @front == no_slot { none } else { @front }
}

// Puts an entry that isn't in the queue at its back.
pub fn FlowMap.enqueue(edit self, slot: Slot) {
  @entries[slot].ahead = @back
  @entries[slot].behind = no_slot
  if @back == no_slot { @front = slot } else { @entries[@back].behind = slot }
  @back = slot
  @queue_size += 1
}

// Takes an entry out of the queue, wherever in it that is, and leaves it in the map.
pub fn FlowMap.dequeue(edit self, slot: Slot) {
  ahead = @entries[slot].ahead
  behind = @entries[slot].behind
  if ahead == no_slot { @front = behind } else { @entries[ahead].behind = behind }
  if behind == no_slot { @back = ahead } else { @entries[behind].ahead = ahead }
  @queue_size -= 1
}

// The second round keeps the runs of neighboring hosts and ports that real traffic has from
// bunching up under an unlucky seed. No peer ever sees this hash, so it needn't be cryptographic.
fn FlowMap.hash(self, flow: Flow) -> u64 {
  mixed = folded_product(flow.bits() ^ @seed[0], 0x9e37_79b9_7f4a_7c15)
  folded_product(mixed ^ @seed[1], 0xd6e8_feb8_6659_fd93)
}

fn folded_product(a: u64, b: u64) -> u64 { (a *% b) ^ a.mul_high(b) }
