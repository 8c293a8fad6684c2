import random

test "the earliest timer is the one that a search finds" (seed: u32) {
  var rng = random.new(seed), timers = Timers.new(20), model = Map<Slot, Duration>()
  for _ in 0..300 {
    slot = Slot(rng.below(20))
    due = rng.below(30) * 1ms
    if not model.has(slot) {
      timers.add(slot, due)
      model[slot] = due
    } else if rng.chance(0.3) {
      timers.bring_forward(slot, due)
      model[slot] = min(model.get(slot) else due, due)
    } else if rng.chance(0.5) {
      timers.move(slot, due)
      model[slot] = due
    } else {
      timers.remove(slot)
      _ = model.swap_remove(slot)
    }

    expect timers.earliest()?.due == model.values().min()
    if timers.earliest() is some(timer) { expect model.get(timer.slot) == timer.due }
  }
}
