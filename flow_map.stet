// A hash table of fixed capacity, keyed by flow, with a queue threaded through its entries.
//
// An entry stays in one numbered slot until it's removed, and can leave the queue from any
// position. Every operation takes constant time on average, and only `new` allocates.

import ./hash_index { HashIndex }

// The endpoints of a connection, without our own host, which is the same for all of them.
pub data Flow { peer_host: u32, peer_port: u16, local_port: u16 }

pub fn Flow.bits(self) -> u64 {
  (u64(@peer_host) << 32) | (u64(@peer_port) << 16) | u64(@local_port)
}

pub type Slot = u32

// Ends a list of slots. A Slot? would be twice as large, twice in each entry.
const no_slot: Slot = 0xffff_ffff

// `ahead` and `behind` are an entry's neighbors while it's in the queue. The vacant entries form a
// list of their own, through `behind`.
type Entry<T: Plain> { flow: Flow, ahead: Slot, behind: Slot, value: T }

pub type FlowMap<T: Plain> {
  seed: [u64; 2],
  index: HashIndex,
  entries: List<Entry<T>>,
  vacant: Slot,
  front: Slot = no_slot,
  back: Slot = no_slot,
  pub readonly size: Size = 0,
  pub readonly queue_size: Size = 0,
  roles: ProofOnly<List<Role>>,  // For each slot.
  slots: ProofOnly<SpecMap<Flow, Slot>>,
}
  claim @roles.size == @entries.size and @entries.size <= no_slot
  // Each flow has one slot, and the index has just those.
  claim every flow: Flow {
    if @slots.get(flow) is some(slot) { is_in_use(@roles, slot) and @entries[slot].flow == flow }
  }
  claim every slot: Slot {
    if is_in_use(@roles, slot) {
      @slots.get(@entries[slot].flow) == slot
        and @index.hash_of(slot) == hash_of(@seed, @entries[slot].flow)
    } else {
      @index.hash_of(slot) is none
    }
  }
  // The vacant list has only vacant slots, and none twice.
  claim @vacant == no_slot or @roles.get(@vacant) == :vacant(no_slot)
  claim every slot in 0..@roles.size {
    if @roles[slot] is :vacant(_) and @entries[slot].behind != no_slot {
      @roles.get(@entries[slot].behind) == :vacant(Slot(slot))
    }
  }
  // The queue has only queued slots, and its links agree in both directions.
  claim @front == no_slot or (@roles.get(@front) == :queued and @entries[@front].ahead == no_slot)
  claim @back == no_slot or (@roles.get(@back) == :queued and @entries[@back].behind == no_slot)
  claim (@front == no_slot) == (@back == no_slot)
  claim every slot in 0..@roles.size {
    if @roles[slot] is :queued {
      ahead = @entries[slot].ahead
      if ahead == no_slot {
        @front == slot
      } else {
        @roles.get(ahead) == :queued and @entries[ahead].behind == slot
      }
    }
  }
  claim every slot in 0..@roles.size {
    if @roles[slot] is :queued {
      behind = @entries[slot].behind
      if behind == no_slot {
        @back == slot
      } else {
        @roles.get(behind) == :queued and @entries[behind].ahead == slot
      }
    }
  }

// A vacant slot names the one that leads to it in the vacant list.
type Role = vacant(Slot) | unqueued | queued

spec fn is_in_use(roles: [Role], slot: Int) -> Bool {
  0 <= slot < roles.size and roles[slot] is not :vacant(_)
}

spec fn with_role(roles: [Role], slot: Slot, role: Role) -> [Role] {
  if slot < roles.size { roles.with_item_at(slot, role) } else { roles }
}

spec fn all_vacant(capacity: Int) -> [Role] {
  require capacity <= no_slot

  range_list(0, capacity).map(slot => Role.vacant(if slot == 0 { no_slot } else { Slot(slot - 1) }))
}

// All that the map holds for one flow.
pub data Held<T: Plain> { slot: Slot, is_queued: Bool, value: T }

pub spec fn FlowMap.get(self, flow: Flow) -> Held<T>? {
  slot = try @slots.get(flow)
  Held { slot, is_queued: @roles[slot] is :queued, value: @entries[slot].value }
}

pub spec fn FlowMap.is_live(self, slot: Slot) -> Bool { is_in_use(@roles, slot) }

pub spec fn FlowMap.is_queued(self, slot: Slot) -> Bool { @roles.get(slot) == :queued }

// Whether two maps hold the same for every flow but one.
pub spec fn FlowMap.differs_only_at(self, other: FlowMap<T>, changed: Flow) -> Bool {
  every flow: Flow { flow == changed or identical(@get(flow), other.get(flow)) }
}

// Whether a slot's joining or leaving the queue is all that has happened since `before`.
pub spec fn FlowMap.only_requeued(self, before: FlowMap<T>, slot: Slot) -> Bool {
  before.is_live(slot)
    and @is_live(slot)
    and @flow_at(slot) == before.flow_at(slot)
    and identical(@at(slot), before.at(slot))
    and @differs_only_at(before, before.flow_at(slot))
}

// The seed has to be secret, or a peer could choose flows that all collide. `blank` fills
// the slots that have never been used.
pub fn FlowMap.new(capacity: Size, seed: [u64; 2], blank: T) -> FlowMap<T> {
  require 1 <= capacity <= no_slot

  claim every flow: Flow { result.get(flow) is none }

  flow = Flow { peer_host: 0, peer_port: 0, local_port: 0 }
  entries = List.filled_by(capacity, slot => {
    behind = if slot + 1 < capacity { Slot(slot + 1) } else { no_slot }
    Entry { flow, ahead: no_slot, behind, value: blank }
  })

  FlowMap {
    seed,
    index: HashIndex(capacity),
    entries,
    vacant: 0,
    roles: proof_only(all_vacant(capacity)),
    slots: proof_only(SpecMap<Flow, Slot>()),
  }
}

pub fn FlowMap.is_full(self) -> Bool { @size == @entries.size }

// Every packet comes through here, and the call alone cost data and floods several percent.
pub inline fn FlowMap.find(self, flow: Flow) -> Slot? {
  claim result == @get(flow)?.slot
  claim if result is some(slot) { @is_live(slot) and @flow_at(slot) == flow }

  @index.find(@hash(flow), slot => @entries[slot].flow == flow)
}

pub fn FlowMap.flow_at(self, slot: Slot) -> Flow { @entries[slot].flow }

pub fn FlowMap.at(self, slot: Slot) -> edit T { @entries[slot].value }

// Adds a flow that isn't in the map. Its entry starts outside the queue.
pub fn FlowMap.add(edit self, flow: Flow, value: T) -> Slot {
  require not @is_full()
  proved require @get(flow) is none

  claim not (old self).is_live(result) and @is_live(result) and @flow_at(result) == flow
  claim identical(@get(flow), some(Held { slot: result, is_queued: false, value }))
  claim @differs_only_at(old self, flow)

  slot = @vacant
  @index.add(@hash(flow), slot)
  @vacant = @entries[slot].behind
  @entries[slot] = Entry { flow, ahead: no_slot, behind: no_slot, value }
  @size += 1
  @roles = proof_only(with_role(with_role(@roles, slot, :unqueued), @vacant, :vacant(no_slot)))
  @slots = proof_only(@slots.with_entry(flow, slot))
  slot
}

// Removes an entry that isn't in the queue.
pub fn FlowMap.remove(edit self, slot: Slot) {
  spec flow = (old self).flow_at(slot)
  proved require @is_live(slot) and not @is_queued(slot)

  claim @get(flow) is none and @differs_only_at(old self, flow)

  @index.remove(@hash(@entries[slot].flow), slot)
  @roles = proof_only(with_role(with_role(@roles, @vacant, :vacant(slot)), slot, :vacant(no_slot)))
  @slots = proof_only(@slots.without(flow))
  @entries[slot].behind = @vacant
  @vacant = slot
  @size -= 1
}

// Starts to load the part of the index that finding, adding or removing a flow will need.
pub fn FlowMap.prefetch(self, flow: Flow) { @index.prefetch(@hash(flow)) }

// Starts to load what removing the front of the queue will need, including the entry behind it.
pub fn FlowMap.prefetch_front(self) {
  if @front == no_slot { return }
  @prefetch(@entries[@front].flow)
  @entries.prefetch(@entries[@front].behind)
}

pub fn FlowMap.first_queued(self) -> Slot? {
  claim if result is some(slot) { @is_live(slot) and @is_queued(slot) }

  if @front == no_slot { none } else { @front }
}

// Puts an entry that isn't in the queue at its back.
pub fn FlowMap.enqueue(edit self, slot: Slot) {
  proved require @is_live(slot) and not @is_queued(slot)

  claim @only_requeued(old self, slot) and @is_queued(slot)

  @entries[slot].ahead = @back
  @entries[slot].behind = no_slot
  if @back == no_slot { @front = slot } else { @entries[@back].behind = slot }
  @back = slot
  @queue_size += 1
  @roles = proof_only(@roles.with_item_at(slot, :queued))
}

// Takes an entry out of the queue, wherever in it that is, and leaves it in the map.
pub fn FlowMap.dequeue(edit self, slot: Slot) {
  proved require @is_queued(slot)

  claim @only_requeued(old self, slot) and not @is_queued(slot)

  ahead = @entries[slot].ahead
  behind = @entries[slot].behind
  if ahead == no_slot { @front = behind } else { @entries[ahead].behind = behind }
  if behind == no_slot { @back = ahead } else { @entries[behind].ahead = ahead }
  @queue_size -= 1
  @roles = proof_only(@roles.with_item_at(slot, :unqueued))
}

fn FlowMap.hash(self, flow: Flow) -> u64 {
  claim result == hash_of(@seed, flow)

  mix(@seed, flow)
}

// The second round keeps the runs of neighboring hosts and ports that real traffic has from
// bunching up under an unlucky seed. No peer ever sees this hash, so it needn't be cryptographic.
fn mix(seed: [u64; 2], flow: Flow) -> u64 {
  mixed = folded_product(flow.bits() ^ seed[0], 0x9e37_79b9_7f4a_7c15)
  folded_product(mixed ^ seed[1], 0xd6e8_feb8_6659_fd93)
}

// The proofs only need a flow's hash to be the same each time.
spec fn hash_of(seed: [u64; 2], flow: Flow) -> u64 {
  opaque
  mix(seed, flow)
}

fn folded_product(a: u64, b: u64) -> u64 { (a *% b) ^ a.mul_high(b) }
