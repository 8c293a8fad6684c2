// Scenarios for the two hosts of world.tests. The referee in referee.tests judges each as it runs.

import ../wire { Conditions }
import ./world { Habits, World, port_pairs, step }

test "the rules hold through loss, stragglers, reboots and floods" (seed: Int) {
  set_time_limit(120s)

  play(seed, 1)
}

test "they hold too when three pairs of ports compete for room" (seed: Int) {
  set_time_limit(120s)

  play(seed, port_pairs.size)
}

test "they hold when one host or both restart from notes" (seed: Int, has_peer_notes: Bool) {
  set_time_limit(120s)

  play(seed, 1, [true, has_peer_notes])
}

test "they hold when three pairs of ports compete for a note's allowance" (seed: Int) {
  set_time_limit(120s)

  play(seed, port_pairs.size, [true, true])
}

test "they hold when a host aborts and restarts whenever it has found a peer" (seed: Int) {
  set_time_limit(120s)

  var world = World.new(seed, 1)
  calm = Habits {
    connect: 1.0,
    accept: 1.0,
    close: 0.0,
    abort: 0.0,
    reboot: 0.0,
    flood: 0.0,
    note: 1.0,
  }

  world.run(1s, [calm, calm])
  for _ in 0..2000 {
    world.run(step, [calm, calm])
    if world.state_at(1) is none | some(:opening) { continue }
    world.act(1, Habits { ..calm, abort: 1.0 })
    world.maybe_reboot(1, Habits { ..calm, reboot: 1.0 })
  }
}

test "they hold when connects have limits of their own" (seed: Int, keeps_notes: [Bool; 2]) {
  set_time_limit(120s)

  play(seed, 1, keeps_notes, [1ms, 50ms, 300ms, 1s, 3s, 3s])
}

test "they hold when the wire is cut in a long handshake, and the peer may reboot" (seed: Int) {
  set_time_limit(120s)

  var world = World { ..World.new(seed, 1), limits: [3s] }
  rough = world.wire.conditions
  period = world.tables[0].settings.quiet_period()
  for _ in 0..1000 {
    habits = [world.draw_habits(false), world.draw_habits(false)].map(drawn => {
      Habits { ..drawn, reboot: 0.0 }
    })

    world.run(step, habits)
    if world.state_at(0) != :confirming or world.rng.chance(0.5) { continue }
    world.wire.conditions.loss_chance = 1.0
    world.run(world.rng.below(3) * step, habits)
    world.maybe_reboot(1, Habits { ..habits[1], reboot: 0.8 })
    world.run(period - world.rng.below(20) * step, habits.map(drawn => Habits {
      ..drawn,
      abort: 0.0,
    }))

    world.wire.conditions = rough
  }
}

test "they hold when a connect stalls, and receives before it asks what's due" (seed: Int) {
  set_time_limit(120s)

  var world = World { ..World.new(seed, 1), receives_first: true, limits: [300ms, 3s] }
  if world.rng.chance(0.5) { world.limits.clear() }
  period = world.tables[0].settings.quiet_period()
  for _ in 0..1000 {
    habits = [world.draw_habits(false), world.draw_habits(false)].map(drawn => {
      Habits { ..drawn, reboot: 0.0 }
    })

    world.run(step, habits)
    if world.state_at(0) is not some(:opening | :confirming) or world.rng.chance(0.9) { continue }
    stall = world.rng.below(2 * (period / step)) * step
    world.hosts[0].wakes_at = world.now + stall
    world.run(world.rng.below(3) * step, habits)
    world.maybe_reboot(1, Habits { ..habits[1], reboot: 0.8 })
    world.run(stall, habits)
  }
}

test "they hold when a connection outlasts its peer's reboot, and then ends" (seed: Int) {
  set_time_limit(120s)

  var world = World.new(seed, 1)
  rough = world.wire.conditions
  period = world.tables[0].settings.quiet_period()
  for _ in 0..1000 {
    habits = [world.draw_habits(true), world.draw_habits(false)].map(drawn => {
      Habits { ..drawn, reboot: 0.0, flood: 0.0 }
    })

    // Strays on other ports would move the peer's count on, and its tags would seldom repeat.
    if world.rng.chance(0.1) { world.send_stray(1, from: world.referee.seats[1].peer) }
    world.run(step, habits)
    if world.state_at(0) != :established { continue }

    // Host 0 only stays unaware of the reboot if nothing reaches it.
    world.wire.conditions.loss_chance = 1.0
    world.maybe_reboot(1, Habits { ..habits[1], reboot: 1.0 })
    world.run(period, habits.map(drawn => Habits { ..drawn, close: 0.0, abort: 0.0 }))
    world.wire.conditions = rough
    world.act(0, Habits { ..habits[0], abort: 1.0 })
    world.maybe_reboot(0, Habits { ..habits[0], reboot: 1.0 })
  }
}

fn play(
  seed: Int,
  pairs: Int,
  keeps_notes: [Bool; 2] = [false, false],
  take limits: List<Duration> = [],
) {
  var world = World { ..World.new(seed, pairs), limits }
  for _ in 0..3 {
    world.run(10s, [world.draw_habits(keeps_notes[0]), world.draw_habits(keeps_notes[1])])
  }

  // Rule 7: once the wire is mended and the applications close, nothing is left behind.
  world.wire.conditions = Conditions { delay: step, max_delay: step }
  tidy = keeps_notes.map(has_notes => {
    note = if has_notes { 1.0 } else { 0.0 }
    Habits { connect: 0.0, accept: 1.0, close: 1.0, abort: 0.0, reboot: 0.0, flood: 0.0, note }
  })

  world.run(6s, tidy)
  for table in world.tables {
    counts = table.counts()
    expect counts.connections == 0 and counts.half_open == 0 and counts.quiet == 0
  }

  // Rule 5: both then open at once on one pair, and get one connection, which closes cleanly.
  world.referee.seats.truncate(2)
  world.limits.retain(limit => limit > 200ms)
  (ends, clean_closes) = (world.referee.ends_begun(), world.referee.clean_closes)
  world.run(200ms, tidy.map(habits => Habits { ..habits, connect: 1.0 }))
  expect world.referee.ends_begun() == ends + 2 and world.referee.clean_closes == clean_closes + 2
}
