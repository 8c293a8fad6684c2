// Resets that reach a handshake from an attempt or a connection that's over: first at a half-open
// record, and then at a connect.
//
// A server that reboots with the same secret offers its old tags again. So a reset for a
// handshake's tag may be its opener's, or may be from a connection that outlasted the reboot.

import conntable { Kind, Output, Packet, Settings, Table }
import random
import ./helpers {
  accept_all, accepted, answer, begin, client_end, establish, first_note, new_server, new_table,
  open_from, pass, reset_from, restart, run_alone, sent, server_end, store_note, usual,
}
import ./run { Run }

// The generated tests make many tables, and these are quick to make.
const compact = Settings { ..usual, max_half_open: 4, max_quiet: 4 }

// A client that has aborted a connection from before the server's reboot, and then restarted.
type Scene { client: Table, server: Table, disk: [u8; conntable.note_size], old_reset: Packet }

fn Scene.new() -> Scene {
  var client = new_table(1, compact), server = new_server(compact), disk = store_note(edit client)
  (earlier, _) = establish(edit client, edit server)
  server = new_server(compact)
  pass(edit server, 1s)
  pass(edit client, 15s)
  old_reset = reset_from(edit client, earlier)
  client = restart(edit disk, 1, compact)
  Scene { client, server, disk, old_reset }
}

test "a reset that overtakes its confirm ends the half-open connection" {
  var client = new_table(1), server = new_server()
  (ours, confirm) = begin(edit client, edit server)
  expect server.receive(reset_from(edit client, ours)) == Output {}
  expect server.counts().half_open == 0
  expect answer(edit server, confirm).kind == :reset and server.accept() is none
}

test "a connection whose opener's reset was lost is accepted, and then reset" {
  var client = new_table(1), server = new_server()
  (ours, confirm) = begin(edit client, edit server)
  _ = client.abort(ours)
  ack = answer(edit server, confirm)
  theirs = accepted(edit server)
  expect server.receive(answer(edit client, ack)) == Output { event: :ended(theirs, :reset) }
  expect answer(edit server, confirm).kind == :reset and server.accept() is none
}

test "an old connection's reset doesn't end a later handshake" {
  var scene = Scene()
  (wait, has_stray) = each((0s, false), (1900ms, false), (0s, true))
  pass(edit scene.server, wait)
  (ours, open) = scene.client.connect(5000, server_end)
  if has_stray { _ = scene.server.receive(open_from(5000, tag: 1)) }
  offer = answer(edit scene.server, open)
  expect offer.from_tag == scene.old_reset.to_tag
  expect scene.server.receive(scene.old_reset) == Output {}

  ack = answer(edit scene.server, answer(edit scene.client, offer))
  expect scene.client.receive(ack).event == :connected(ours)
  expect scene.server.accept() is not none and scene.server.accept() is none
}

test "an opener's own reset stops its confirm, with a stray open before or after its own" {
  var client = new_table(1, compact), server = new_server(compact)
  (is_before, is_after) = each((false, false), (true, false), (false, true))
  (connection, open) = client.connect(5000, server_end)
  if is_before { _ = server.receive(open_from(5000, tag: 1)) }
  confirm = answer(edit client, answer(edit server, open))
  if is_after { _ = server.receive(open_from(5000, tag: 1)) }
  _ = server.receive(reset_from(edit client, connection))
  expect server.counts().half_open == 0
  expect answer(edit server, confirm).kind == :reset and server.accept() is none
}

test "after several strays, a record that two tags have reset is gone, whoever has met it" {
  var scene = Scene()
  for tag in u64(1)..=2 { _ = scene.server.receive(open_from(5000, tag: tag)) }
  (first, _) = begin(edit scene.client, edit scene.server)
  _ = scene.server.receive(reset_from(edit scene.client, first))
  scene.client = restart(edit scene.disk, 1, compact)
  (second, confirm) = begin(edit scene.client, edit scene.server)
  expect confirm.to_tag == scene.old_reset.to_tag
  _ = scene.server.receive(scene.old_reset)
  expect scene.client.receive(answer(edit scene.server, confirm)).event == :ended(second, :reset)
  _ = establish(edit scene.client, edit scene.server)
}

// Opens from tags 1, 3 and 5 reach a server on the same ports, and tag 3 resets. Returns the one
// tag that they were all offered.
fn crowd_and_reset(edit server: Table) -> u64 {
  offered = answer(edit server, open_from(5000, tag: 1)).from_tag
  for tag in [u64(3), 5] {
    expect answer(edit server, open_from(5000, tag)).from_tag == offered
  }

  expect server.receive(to_server(:reset, 3, offered)) == Output {}
  offered
}

fn to_server(kind: Kind, from_tag: u64, to_tag: u64, port: u16 = 5000) -> Packet {
  Packet { ..open_from(port, from_tag), kind, to_tag }
}

test "after three opens, a reset stops only its sender's confirm, for one packet lifetime" {
  (tag, wait, gets_in) = each((u64(1), 0s, true), (u64(3), 2s, false), (u64(3), 2001ms, true))
  var server = new_server(usual)
  offered = crowd_and_reset(edit server)
  pass(edit server, wait)
  reply = answer(edit server, to_server(:confirm, tag, offered))
  expect reply.kind == if gets_in { :ack } else { :reset }
  expect accept_all(edit server) == Int(gets_in)
}

test "after three opens, a second sender's reset within a packet lifetime ends the record" {
  (wait, is_kept) = each((2s, false), (2001ms, true))
  var server = new_server(usual)
  offered = crowd_and_reset(edit server)
  pass(edit server, wait)
  _ = server.receive(to_server(:reset, 5, offered))
  expect server.counts().half_open == Int(is_kept)
  reply = answer(edit server, to_server(:confirm, 1, offered))
  expect reply.kind == if is_kept { :ack } else { :reset }
  expect accept_all(edit server) == Int(is_kept)
}

test "a half-open record knows nothing of the openers and resets of the one it pushed out" {
  var server = new_server(Settings { ..usual, max_half_open: 1 })
  _ = crowd_and_reset(edit server)
  offered = answer(edit server, open_from(5001, tag: 3)).from_tag
  has_reset = each(false, true)
  if has_reset {
    _ = server.receive(to_server(:reset, 3, offered, port: 5001))
  }

  expect server.counts().half_open == Int(not has_reset)
  reply = answer(edit server, to_server(:confirm, 3, offered, port: 5001))
  expect reply.kind == if has_reset { :reset } else { :ack }
  expect accept_all(edit server) == Int(not has_reset)
}

// Gives the server a few packets, each a stray open or one of those that are still on the wire.
fn disturb(edit server: Table, edit rng: random.Rng, on_wire: [Packet]) {
  for _ in 0..rng.below(4) {
    packet = if rng.chance(0.5) { rng.choice(on_wire) } else { none }
    _ = server.receive(packet else open_from(5000, tag: u64(rng.below(5))))
  }
}

// Runs a handshake up to its confirm, and then aborts it. Returns all that the client sent.
fn give_up(
  edit client: Table,
  edit server: Table,
  edit rng: random.Rng,
  old_packets: [Packet],
) -> List<Packet> {
  (ours, open) = client.connect(5000, server_end)
  disturb(edit server, edit rng, old_packets)
  confirm = answer(edit client, answer(edit server, open))
  disturb(edit server, edit rng, old_packets + [open])
  reset = reset_from(edit client, ours)
  _ = server.receive(reset)

  pass(edit server, if rng.chance(0.5) { 0s } else { compact.max_packet_lifetime })
  disturb(edit server, edit rng, old_packets + [open, reset])
  expect answer(edit server, confirm).kind == :reset and server.accept() is none
  [open, confirm, reset]
}

fn expect_to_connect(
  edit client: Table,
  edit server: Table,
  edit rng: random.Rng,
  old_packets: [Packet],
) {
  (ours, open) = client.connect(5000, server_end)
  var next = open
  for _ in 0..2 {
    disturb(edit server, edit rng, old_packets)
    output = client.receive(answer(edit server, next))
    if output.send is some(confirm) { next = confirm }
  }

  expect client.state(ours) == :established
  expect server.accept() is not none and server.accept() is none
}

test "a reset only stops its own attempt, among any strays and old packets" (seed: Int) {
  var scene = Scene(), rng = random.new(seed), old_packets: List<Packet> = [scene.old_reset]
  if rng.chance(0.5) {
    // The next attempt may meet this one's record, and is then only safe from this one's packets.
    old_packets = give_up(edit scene.client, edit scene.server, edit rng, old_packets)
    scene.client = restart(edit scene.disk, 1, compact)
  }

  expect_to_connect(edit scene.client, edit scene.server, edit rng, old_packets)
}

test "a reset doesn't stop the attempt that has its tag after the client's reboot" (seed: Int) {
  var client = new_table(1, compact), server = new_server(compact), rng = random.new(seed)
  ready_at = server.now + compact.quiet_period()
  _ = give_up(edit client, edit server, edit rng, [])
  while server.now < ready_at {
    disturb(edit server, edit rng, [])
    pass(edit server, 2s)
  }

  client = new_table(1, compact)
  expect_to_connect(edit client, edit server, edit rng, [])
}

test "an aborted connection's confirm doesn't complete a later connect on its ports" {
  var client = new_table(1), server = new_server()
  (ours, confirm) = begin(edit client, edit server)
  _ = server.receive(reset_from(edit client, ours))
  pass(edit server, 1s)
  (later, open) = server.connect(80, client_end)
  expect open.from_tag != confirm.to_tag
  expect server.receive(confirm).event is none and server.state(later) == :opening
}

test "an aborted connection's confirm doesn't complete a later connect if the reset is lost" {
  var client = new_table(1), server = new_server()
  (ours, confirm) = begin(edit client, edit server)
  _ = client.abort(ours)
  pass(edit server, 1s)
  (later, _) = server.connect(80, client_end)
  expect server.receive(confirm).event is none and server.state(later) == :opening
}

test "a connect that has heard a reset doesn't pair with its sender" {
  var client = new_table(1), server = new_server()
  (ours, confirm) = begin(edit client, edit server)
  reset = reset_from(edit client, ours)
  (later, _) = server.connect(80, client_end)
  expect server.receive(reset) == Output {}
  expect server.receive(confirm).event is none and server.state(later) == :opening
}

test "a reset for a connection from before a reboot doesn't end a connect that has its tag" {
  var client = new_table(1), server = new_server()
  (ours, _) = establish(edit client, edit server)
  reset = reset_from(edit client, ours)

  server = new_server()
  (later, open) = server.connect(80, client_end)
  expect open.from_tag == reset.to_tag
  expect server.receive(reset) == Output {} and server.state(later) == :opening
}

fn answer_to(open: Packet, kind: Kind, from_tag: u64) -> Packet {
  Packet { kind, from: open.to, to: open.from, from_tag, to_tag: open.from_tag }
}

test "a connect takes no offer from the tag that reset it, for one packet lifetime" {
  (tag, wait, is_taken) = each((u64(5), 0s, true), (u64(3), 2s, false), (u64(3), 2001ms, true))
  var client = new_table(1, usual)
  (_, open) = client.connect_within(5000, server_end, 1m)
  expect client.receive(answer_to(open, :reset, 3)) == Output {}
  _ = run_alone(edit client, wait)
  output = client.receive(answer_to(open, :offer, tag))
  expect output
    == if is_taken {
      Output { send: Packet { ..open, kind: :confirm, to_tag: tag } }
    } else {
      Output {}
    }
}

test "after a second tag's reset it takes no offer for that long, and then has a whole timeout" {
  var client = new_table(1, usual)
  (_, open) = client.connect_within(5000, server_end, 1m)
  _ = client.receive(answer_to(open, :reset, 3))
  _ = run_alone(edit client, 1s)
  _ = client.receive(answer_to(open, :reset, 5))
  _ = run_alone(edit client, 2s)
  offer = answer_to(open, :offer, 7)
  expect client.receive(offer) == Output {}
  _ = run_alone(edit client, 1ms)
  expect answer(edit client, offer).kind == :confirm

  retries = run_alone(edit client, 12_600ms).map(((at, output)) => (at.ms(), sent(output).kind))
  confirms = [200, 600, 1400, 3000, 4600, 6200, 7800, 9400].map(at => (at, Kind.confirm))
  expect retries == confirms + [(12_600, Kind.probe)]
}

test "a connect pairs with none of the attempts that a restarting peer has reset" {
  var server = new_table(2, usual), disk = first_note(1), late_offers = List<Packet>()
  (ours, open) = server.connect(80, client_end)
  for _ in 0..each(2, 3) {
    var client = restart(edit disk, 1, usual)
    (attempt, _) = begin(edit client, edit server)
    late_offers.push(answer(edit client, open))
    expect server.receive(reset_from(edit client, attempt)) == Output {}
  }

  pass(edit server, each(0s, usual.max_packet_lifetime))
  for offer in late_offers { expect server.receive(offer).send?.kind != :confirm }

  // Once those are gone, it pairs with a peer that's still there.
  pass(edit server, usual.max_packet_lifetime + 1us - (server.now - usual.quiet_period()))
  var client = restart(edit disk, 1, usual)
  (theirs, confirm) = begin(edit client, edit server)
  expect client.receive(answer(edit server, answer(edit client, open))).event == :connected(theirs)
  expect server.receive(confirm).event == :connected(ours)
}

test "a connect that the peer has reset connects once that has rebooted, with any secret" {
  var client = new_table(1, usual), server = new_server(usual)
  (attempt, _) = begin(edit client, edit server)
  (ours, _) = server.connect_within(80, client_end, 1h)
  expect server.receive(reset_from(edit client, attempt)) == Output {}

  var run = Run { client: Table(1, [u8(each(1, 9)); 16], usual), server }
  run.client.listen(5000)
  run.until(20s)
  expect run.server_events == [(14_200, :connected(ours))] and accept_all(edit run.client) == 1
}

// The client's attempts each find the server's connect, answer an open of its, and are aborted.
test "a connect pairs with no attempt that has reset it, and then with any live peer" (seed: Int) {
  var server = new_table(2, compact), client = new_table(1, compact), rng = random.new(seed)
  var disk = store_note(edit client)
  (ours, open) = server.connect_within(80, client_end, 1h)
  for _ in 0..1 + rng.below(4) {
    (attempt, confirm) = begin(edit client, edit server)
    offer = answer(edit client, open)
    reset = reset_from(edit client, attempt)
    _ = server.receive(reset)
    on_wire = [reset, confirm, offer]
    for wait in [0s, compact.max_packet_lifetime] {
      pass(edit server, wait)
      for _ in 0..3 { _ = server.receive(on_wire[rng.below(on_wire.size)]) }
      expect server.state(ours) == :opening
    }

    // The client is back just when one that had rebooted at its abort would be ready.
    pass(edit server, compact.quiet_period() - compact.max_packet_lifetime)
    client = match rng.below(3) {
      0 => restart(edit disk, 1, compact)
      1 => new_table(1, compact)
      else => Table(1, [9; 16], compact)
    }

    client.tick(compact.quiet_period())
  }

  client.listen(5000)
  ack = answer(edit client, answer(edit server, answer(edit client, open)))
  expect server.receive(ack).event == :connected(ours) and client.accept() is not none
}
