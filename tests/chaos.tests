// Scenarios for the two hosts of world.tests. The referee in referee.tests judges each as it runs.

import ../wire { Conditions }
import ./world { Habits, World, port_pairs, step }

test "the rules hold through loss, stragglers, reboots and floods" (seed: Int) {
  set_time_limit(120s)

  play(seed, 1)
}

test "they hold too when three pairs of ports compete for room" (seed: Int) {
  set_time_limit(120s)

  play(seed, port_pairs.size)
}

test "they hold when one host or both restart from notes" (seed: Int, has_peer_notes: Bool) {
  set_time_limit(120s)

  play(seed, 1, [true, has_peer_notes])
}

test "they hold when three pairs of ports compete for a note's allowance" (seed: Int) {
  set_time_limit(120s)

  play(seed, port_pairs.size, [true, true])
}

test "they hold when a host aborts and restarts whenever it has found a peer" (seed: Int) {
  set_time_limit(120s)

  var world = World.new(seed, 1)
  calm = Habits {
    connect: 1.0,
    accept: 1.0,
    close: 0.0,
    abort: 0.0,
    reboot: 0.0,
    flood: 0.0,
    note: 1.0,
  }

  world.run(1s, [calm, calm])
  for _ in 0..2000 {
    world.run(step, [calm, calm])
    if world.state_at(1) is none | some(:opening) { continue }
    world.act(1, Habits { ..calm, abort: 1.0 })
    world.maybe_reboot(1, 1.0)
  }
}

test "they hold when connects have limits of their own" (seed: Int, keeps_notes: [Bool; 2]) {
  set_time_limit(120s)

  play(seed, 1, keeps_notes, [1ms, 50ms, 300ms, 1s, 3s, 3s])
}

test "they hold when the wire is cut in a long handshake, and the peer may reboot" (seed: Int) {
  set_time_limit(120s)

  interrupt(World { ..World.new(seed, 1), limits: [3s] }, Backdrop {}, (edit world, habits) => {
    if world.state_at(0) != :confirming or world.rng.chance(0.5) { return }
    rough = cut_wire(edit world)
    reboot_peer_soon(edit world, habits)
    outage = world.quiet_period() - world.rng.below(20) * step
    world.run(outage, habits.map(drawn => Habits { ..drawn, abort: 0.0 }))
    world.wire.conditions = rough
  })
}

test "they hold when a connect stalls, and receives before it asks what's due" (seed: Int) {
  set_time_limit(120s)

  var start = World { ..World.new(seed, 1), receives_first: true, limits: [300ms, 3s] }
  if start.rng.chance(0.5) { start.limits.clear() }
  interrupt(start, Backdrop {}, (edit world, habits) => {
    if world.state_at(0) is not some(:opening | :confirming) or world.rng.chance(0.9) { return }
    stall = world.rng.below(2 * (world.quiet_period() / step)) * step
    world.hosts[0].wakes_at = world.now + stall
    reboot_peer_soon(edit world, habits)
    world.run(stall, habits)
  })
}

test "they hold when a connection outlasts its peer's reboot, and then ends" (seed: Int) {
  set_time_limit(120s)

  // A flood on other ports would move the peer's count on, and its tags would seldom repeat.
  backdrop = Backdrop { keeps_notes: [true, false], has_floods: false }
  interrupt(World.new(seed, 1), backdrop, (edit world, habits) => {
    if world.state_at(0) != :established { return }

    // Host 0 only stays unaware of the reboot if nothing reaches it.
    rough = cut_wire(edit world)
    world.maybe_reboot(1, 1.0)
    world.run(world.quiet_period(), habits.map(drawn => Habits { ..drawn, close: 0.0, abort: 0.0 }))
    world.wire.conditions = rough
    world.act(0, Habits { ..habits[0], abort: 1.0 })
    world.maybe_reboot(0, 1.0)
  })
}

// What goes on between interruptions. Without floods, host 1 still gets strays on its own ports.
data Backdrop { keeps_notes: [Bool; 2] = [false, false], has_floods: Bool = true }

// Runs a thousand steps, each with new habits and followed by the interruption. Nothing else
// reboots a host.
fn interrupt(take world: World, backdrop: Backdrop, interruption: fn(edit World, [Habits])) {
  Backdrop { keeps_notes, has_floods } = backdrop
  for _ in 0..1000 {
    habits = [world.draw_habits(keeps_notes[0]), world.draw_habits(keeps_notes[1])].map(drawn => {
      Habits { ..drawn, reboot: 0.0, flood: if has_floods { drawn.flood } else { 0.0 } }
    })

    if not has_floods and world.rng.chance(0.1) {
      world.send_stray(1, from: world.referee.seats[1].peer)
    }

    world.run(step, habits)
    interruption(edit world, habits)
  }
}

// Has the wire lose everything, and returns its conditions from before.
fn cut_wire(edit world: World) -> Conditions {
  rough = world.wire.conditions
  world.wire.conditions.loss_chance = 1.0
  rough
}

// Runs for up to two steps, and then most likely reboots host 1.
fn reboot_peer_soon(edit world: World, habits: [Habits]) {
  world.run(world.rng.below(3) * step, habits)
  world.maybe_reboot(1, 0.8)
}

// Runs for half a minute with changing habits, and then checks that both hosts recover.
fn play(
  seed: Int,
  pairs: Int,
  keeps_notes: [Bool; 2] = [false, false],
  take limits: List<Duration> = [],
) {
  var world = World { ..World.new(seed, pairs), limits }
  for _ in 0..3 {
    world.run(10s, [world.draw_habits(keeps_notes[0]), world.draw_habits(keeps_notes[1])])
  }

  // Rule 7: once the wire is mended and the applications close, nothing is left behind.
  world.wire.conditions = Conditions { delay: step, max_delay: step }
  tidy = keeps_notes.map(has_notes => {
    note = if has_notes { 1.0 } else { 0.0 }
    Habits { connect: 0.0, accept: 1.0, close: 1.0, abort: 0.0, reboot: 0.0, flood: 0.0, note }
  })

  world.run(6s, tidy)
  for table in world.tables {
    counts = table.counts()
    expect counts.connections == 0 and counts.half_open == 0 and counts.quiet == 0
  }

  // Rule 5: both then open at once on one pair, and get one connection, which closes cleanly.
  world.referee.seats.truncate(2)
  world.limits.retain(limit => limit > 200ms)
  (ends, clean_closes) = (world.referee.ends_begun(), world.referee.clean_closes)
  world.run(200ms, tidy.map(habits => Habits { ..habits, connect: 1.0 }))
  expect world.referee.ends_begun() == ends + 2 and world.referee.clean_closes == clean_closes + 2
}
