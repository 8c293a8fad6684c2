// A simulated wire, for tests and demos. It loses, repeats, delays and reorders what it carries,
// and the same seed makes it do so in the same way.

pub module

import random

pub data Conditions {
  delay: Duration,      // What most copies take.
  max_delay: Duration,  // What the slowest stragglers take. None is ever later.
  straggler_chance: F64 = 0.0,
  loss_chance: F64 = 0.0,
  repeat_chance: F64 = 0.0,
} where 0s <= delay <= max_delay

// `order` keeps items that arrive together in the order that they were sent.
type InFlight<Item: Plain> { arrives: Duration, order: Int, item: Item }

// An Item is a Packet, or a record of your own that has one.
pub type Wire<Item: Plain> {
  pub conditions: Conditions,
  rng: random.Rng,
  in_flight: Heap<InFlight<Item>>,
  copies: Int = 0,
}

pub fn Wire.new(conditions: Conditions, seed: Int) -> Wire<Item> {
  Wire { conditions, rng: random.new(seed), in_flight: Heap() }
}

pub fn Wire.send(edit self, now: Duration, item: Item) {
  for _ in 0..1 + Int(@rng.chance(@conditions.repeat_chance)) {
    if @rng.chance(@conditions.loss_chance) { continue }
    @copies += 1
    @in_flight.push(InFlight { arrives: now + @draw_delay(), order: @copies, item }, arrives_before)
  }
}

// Returns the next item that has arrived by now.
pub fn Wire.next(edit self, now: Duration) -> Item? {
  if (try @in_flight.peek()).arrives > now { return none }
  @in_flight.pop(arrives_before)?.item
}

// A quarter of the stragglers take the very longest time, since that's where protocols break.
fn Wire.draw_delay(edit self) -> Duration {
  Conditions { delay, max_delay, straggler_chance, .. } = @conditions
  if not @rng.chance(straggler_chance) { return delay }
  if @rng.chance(0.25) { return max_delay }
  @rng.between(delay.micros(), max_delay.micros()) * 1us
}

fn arrives_before<Item: Plain>(a: InFlight<Item>, b: InFlight<Item>) -> Bool {
  (a.arrives, a.order) < (b.arrives, b.order)
}
