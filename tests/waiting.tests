// Retries, probes and timeouts.

import conntable { Kind, Output, Packet, Settings }
import ./helpers {
  answer, begin, connect_by, establish, new_server, new_table, pass, run_alone, sent, server_end,
  small, usual,
}

test "an open is retried ever more slowly, and then times out" {
  var client = new_table(1)
  (ours, open) = client.connect(5000, server_end)
  outputs = run_alone(edit client, 1h)
  expect outputs.map(timed => timed.0.ms())
    == [200, 600, 1400, 3000, 4600, 6200, 7800, 9400, 10_000]
  expect outputs[..8].all(timed => timed.1 == Output { send: open })
  expect outputs[8].1 == Output { event: :ended(ours, :timed_out) }
  expect client.next_deadline() is none
}

test "the next deadline is a time on the table's clock" {
  var client = new_table(1, usual)
  _ = client.connect(5000, server_end)
  expect client.now == 14s and client.next_deadline() == 14_200ms
}

test "a late offer is confirmed promptly, but only until the open's deadline" {
  var client = new_table(1), server = new_server()
  (ours, open) = client.connect(5000, server_end)
  _ = run_alone(edit client, 9500ms)
  confirm = answer(edit client, answer(edit server, open))
  outputs = run_alone(edit client, 1s)
  expect outputs.size == 2 and outputs[0] == (200ms, Output { send: confirm })
  expect outputs[1].0 == 500ms and outputs[1].1.event == :ended(ours, :timed_out)
  expect sent(outputs[1].1).kind == :reset and client.counts().quiet == 1
}

test "a half-open connection sends nothing by itself" {
  var client = new_table(1), server = new_server()
  _ = begin(edit client, edit server)
  expect run_alone(edit server, 1h) == [] and server.counts().half_open == 0
}

test "an idle connection lasts as long as its probes are answered" {
  var client = new_table(1), server = new_server()
  (ours, theirs) = establish(edit client, edit server)
  for _ in 0..5 {
    outputs = run_alone(edit client, 30s)
    expect outputs.size == 1 and outputs[0].0 == 30s and sent(outputs[0].1).kind == :probe
    _ = client.receive(answer(edit server, sent(outputs[0].1)))
  }

  outputs = run_alone(edit client, 1h)
  (at, last) = outputs.last() else panic("it should have probed")
  expect at == 40s and last.event == :ended(ours, :timed_out)
  expect server.receive(sent(last)).event == :ended(theirs, :reset)
}

test "a clock that jumps far ahead probes before it gives up" {
  var client = new_table(1), server = new_server()
  (ours, _) = establish(edit client, edit server)
  pass(edit client, 100 * 365 * 24h)
  expect client.next_due()?.send?.kind == :probe and client.next_due() is none
  expect client.state(ours) == :established
}

test "a keepalive that's shorter than a retry still comes on time" {
  var client = new_table(1, Settings { ..small, keepalive: 50ms }), server = new_server()
  _ = establish(edit client, edit server)
  expect run_alone(edit client, 100ms).map(timed => timed.0) == [50ms]
}

test "a connection that times out in the queue is dropped without an event" {
  var client = new_table(1), server = new_server()
  _ = server.receive(begin(edit client, edit server).1)
  expect run_alone(edit server, 40s).all(timed => timed.1.event is none)
  expect server.accept() is none and server.counts().quiet == 1
}

test "a packet at the limit is too late, even if it's received before next_due" {
  var client = new_table(1, usual), server = new_server(usual)
  limit: Duration? = each(some(1s), none)
  (ours, open) = connect_by(edit client, limit)
  var next = answer(edit server, open)
  has_peer = each(false, true)
  if has_peer { next = answer(edit server, answer(edit client, next)) }
  pass(edit client, limit else usual.timeout)
  for kind in Kind.all { expect client.receive(Packet { ..next, kind }) == Output {} }

  last = client.next_due() else panic("it's due")
  expect last.event == :ended(ours, :timed_out) and (last.send is not none) == has_peer
}

test "an ack just before the limit is in time" {
  var client = new_table(1, usual), server = new_server(usual)
  limit: Duration? = each(some(1s), none)
  (ours, open) = connect_by(edit client, limit)
  ack = answer(edit server, answer(edit client, answer(edit server, open)))
  pass(edit client, (limit else usual.timeout) - 1us)
  expect client.receive(ack).event == :connected(ours)
}

test "with no limit, an ack is too late once a tick has reached the timeout" {
  var client = new_table(1, usual), server = new_server(usual)
  (ours, _) = begin(edit client, edit server)
  (at, retry) = run_alone(edit client, 9400ms).last() else panic("it retries")
  ack = answer(edit server, sent(retry))
  is_late = each(false, true)
  pass(edit client, if is_late { 10s - at } else { 9999ms - at })
  output = client.receive(ack)
  if is_late {
    last = client.next_due() else panic("it's due")
    expect output == Output {} and last.event == :ended(ours, :timed_out)
    expect sent(last).kind == :reset
  } else {
    expect output.event == :connected(ours) and client.next_due() is none
  }
}
