// Closing a connection, one direction at a time.

import conntable { Output }
import ./helpers {
  accepted, answer, begin, establish, new_server, new_table, run_alone, sent, server_end, small,
}

test "each direction closes by itself, and both ends then go quiet" {
  var client = new_table(1), server = new_server()
  (ours, theirs) = establish(edit client, edit server)
  first = server.receive(client.close(ours))
  expect first.event == :peer_closed(theirs) and client.receive(sent(first)) == Output {}
  expect client.state(ours) == :half_closed and server.state(theirs) == :peer_closed

  second = client.receive(server.close(theirs))
  expect second.event == :ended(ours, :closed)
  expect server.receive(sent(second)) == Output { event: :ended(theirs, :closed) }
  expect client.counts().quiet == 1 and server.counts().quiet == 1
  expect client.connect(5000, server_end) fails :quiet
}

test "closes that cross end both ends cleanly" {
  var client = new_table(1), server = new_server()
  (ours, theirs) = establish(edit client, edit server)
  (our_close, their_close) = (client.close(ours), server.close(theirs))
  (at_client, at_server) = (client.receive(their_close), server.receive(our_close))
  expect at_client.event == :peer_closed(ours) and at_server.event == :peer_closed(theirs)
  expect client.receive(sent(at_server)).event == :ended(ours, :closed)
  expect server.receive(sent(at_client)).event == :ended(theirs, :closed)
}

test "a quiet record acknowledges the peer's last retry, and never resets it" {
  var client = new_table(1), server = new_server()
  (ours, theirs) = establish(edit client, edit server)
  _ = client.receive(answer(edit server, client.close(ours)))
  probe = sent(run_alone(edit server, 30s)[0].1)
  _ = client.receive(server.close(theirs))  // Its close_ack is lost, and so are most retries.
  retries = run_alone(edit server, small.timeout - 1ms)
  (at, last) = retries.last() else panic("it should have retried")

  _ = run_alone(edit client, at + small.max_packet_lifetime)
  expect client.receive(probe) == Output {}
  expect server.receive(answer(edit client, sent(last))).event == :ended(theirs, :closed)
}

test "a repeated close is acknowledged again, but reported once" {
  var client = new_table(1), server = new_server()
  (ours, _) = establish(edit client, edit server)
  close = client.close(ours)
  close_ack = answer(edit server, close)
  expect server.receive(close) == Output { send: close_ack }
}

test "only an open direction can be closed" {
  var client = new_table(1), server = new_server()
  (ours, confirm) = begin(edit client, edit server)
  expect client.close(ours) fails :connecting
  _ = client.receive(answer(edit server, confirm))
  _ = client.close(ours)
  expect client.close(ours) fails :already_closed
  _ = client.abort(ours)
  expect client.close(ours) fails :ended
}

test "a close that overtakes the ack counts as one, and is heeded when it's sent again" {
  var client = new_table(1), server = new_server()
  (ours, confirm) = begin(edit client, edit server)
  _ = server.receive(confirm)
  close = server.close(accepted(edit server))
  expect client.receive(close) == Output { event: :connected(ours) }
  expect client.receive(close).event == :peer_closed(ours)
}

test "a close that arrives before accept is reported after it" {
  var client = new_table(1), server = new_server()
  (ours, confirm) = begin(edit client, edit server)
  _ = client.receive(answer(edit server, confirm))
  expect server.receive(client.close(ours)).event is none and server.next_due() is none
  theirs = accepted(edit server)
  expect server.next_deadline() == server.now
  expect server.next_due() == Output { event: :peer_closed(theirs) } and server.next_due() is none
}

test "a closing or half-closed connection gives up on a peer that has gone" {
  var client = new_table(1), server = new_server()
  (ours, _) = establish(edit client, edit server)
  close = client.close(ours)
  is_acknowledged = each(false, true)
  if is_acknowledged { _ = client.receive(answer(edit server, close)) }
  (at, last) = run_alone(edit client, 1h).last() else panic("it should have asked")
  expect last.event == :ended(ours, :timed_out) and at == if is_acknowledged { 40s } else { 10s }
}
