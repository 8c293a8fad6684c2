// Hosts that reboot with no note, and issue the same tags again.

import conntable { Output }
import ./helpers {
  accept_all, accepted, answer, begin, boot, client_end, establish, new_server, new_table, pass,
  run_alone, sent, server_end, small, usual,
}
import ./run { Run }

test "a new table begins nothing until a quiet period has passed" {
  var client = new_table(1), server = boot(2)
  server.listen(80)
  (_, open) = client.connect(5000, server_end)
  server.tick(small.quiet_period() - 1us)
  expect server.connect(80, client_end) fails :starting
  expect not server.is_ready() and server.receive(open) == Output {}
  server.tick(small.quiet_period())
  expect server.is_ready() and answer(edit server, open).kind == :offer
}

test "a peer that has rebooted resets the first probe, even before it's ready" {
  var client = new_table(1), server = new_server()
  (ours, _) = establish(edit client, edit server)
  server = boot(2)
  probe = sent(run_alone(edit client, 30s)[0].1)
  expect client.receive(answer(edit server, probe)).event == :ended(ours, :reset)
}

test "a peer that reboots and reuses its ports and its tag gets a new connection" {
  var client = new_table(1), server = new_server()
  (_, old_open) = client.connect(5000, server_end)
  _ = server.receive(answer(edit client, answer(edit server, old_open)))
  earlier = accepted(edit server)

  client = new_table(1)
  (ours, open) = client.connect(5000, server_end)
  expect open == old_open
  probe = answer(edit server, open)
  expect probe.kind == :probe and server.state(earlier) == :established
  expect server.receive(answer(edit client, probe)).event == :ended(earlier, :reset)

  ack = answer(edit server, answer(edit client, answer(edit server, open)))
  expect client.receive(ack).event == :connected(ours)
  later = accepted(edit server)
  expect later != earlier and server.state(earlier) is none and server.abort(earlier) is none
}

test "a stray open doesn't harm a connection whose peer is alive" {
  var client = new_table(1), server = new_server()
  (_, theirs) = establish(edit client, edit server)
  (_, stray) = new_table(1).connect(5000, server_end)
  expect server.receive(answer(edit client, answer(edit server, stray))) == Output {}
  expect server.state(theirs) == :established
}

test "a connection isn't handed over again by a server that rebooted before its ack arrived" {
  var client = new_table(1), server = new_server()
  (_, confirm) = begin(edit client, edit server)
  _ = server.receive(confirm)
  _ = accepted(edit server)

  // The client retries for as long as it may, and each retry takes as long as it can to arrive.
  server = boot(2)
  server.listen(80)
  (_, open) = new_table(1).connect(5000, server_end)
  for (at, output) in run_alone(edit client, 1h) {
    server.tick(at + small.max_packet_lifetime)
    _ = server.receive(open)  // If this were answered, it would be with the old tag.
    _ = server.receive(sent(output))
    expect server.accept() is none
  }
}

test "a connect with no limit doesn't outlast a new server's wait" {
  var run = Run { ..Run(), server: boot(2, usual) }
  run.server.listen(80)
  ours = run.connect(none)
  run.until(31s)
  expect run.client_events == [(10_000, :ended(ours, :timed_out))]
    and accept_all(edit run.server) == 0
}

test "a long limit doesn't let a server that rebooted hand a connection over again" {
  var client = new_table(1, usual), server = new_server(usual)
  (_, open) = client.connect_within(5000, server_end, 1m)
  offer = answer(edit server, open)

  // The server reboots just after its offer, which takes as long as it can, as does each retry.
  server = boot(2, usual)
  server.listen(80)
  pass(edit client, usual.max_packet_lifetime)
  _ = answer(edit client, offer)
  for (at, output) in run_alone(edit client, 1h) {
    server.tick(at + 2 * usual.max_packet_lifetime)
    _ = server.receive(open)  // Once this is answered, it's with the old tag.
    _ = server.receive(sent(output))
    expect server.accept() is none
  }
}

test "a long limit doesn't pair a connect with a rebooted peer's, which has the old tag" {
  var client = new_table(1, usual), server = new_server(usual)
  (ours, open) = client.connect_within(5000, server_end, 1m)
  confirm = answer(edit client, answer(edit server, open))
  _ = server.receive(confirm)
  _ = accepted(edit server)

  server = new_table(2, usual)
  _ = run_alone(edit client, usual.quiet_period())
  (_, later_open) = server.connect(80, client_end)
  expect later_open.from_tag == confirm.to_tag
  expect client.receive(later_open) == Output {} and client.state(ours) == :confirming
}

test "a stalled connect with no limit doesn't make a second connection at a rebooted peer" {
  var client = new_table(1, usual), server = new_server(usual)
  (ours, confirm) = begin(edit client, edit server)
  _ = server.receive(confirm)
  _ = accepted(edit server)

  server = new_table(2, usual)
  (theirs, open) = server.connect(80, client_end)
  pass(edit client, 14s)
  expect open.from_tag == confirm.to_tag and client.receive(open) == Output {}

  last = client.next_due() else panic("it's due")
  expect last.event == :ended(ours, :timed_out) and server.receive(sent(last)) == Output {}
  var run = Run { client, server }
  run.until(20s)
  expect run.server_events == [(10_000, :ended(theirs, :timed_out))]
}
