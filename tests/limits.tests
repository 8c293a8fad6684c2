// Connects that have a time limit of their own.

import conntable { BadLimit, Counts, Output }
import ./helpers {
  accept_all, accepted, answer, boot, close_both, establish, new_server, new_table, restart,
  run_alone, server_end, short_notes, store_note, usual,
}
import ./run { Run }

test "an unanswered connect ends at its limit, and its ports are free at once" {
  var run = Run { ..Run(), is_cut: true }
  ours = run.connect(1s)
  run.until(999ms)
  expect run.client.state(ours) == :opening
  run.until(1s)
  expect run.client_events == [(1000, :ended(ours, :timed_out))]
  expect run.client_sent == [(0, :open), (200, :open), (600, :open)]
  expect run.client.state(run.connect(none)) == :opening
}

test "a long limit outlasts a new server's wait, and a lost confirm too" {
  (confirms_to_lose, connected_at) = each((0, 14_200), (1, 14_400))
  var run = Run { ..Run(), server: boot(2, usual), confirms_to_lose }
  run.server.listen(80)
  ours = run.connect(30s)
  run.until(31s)
  expect run.client_events == [(connected_at, :connected(ours))]
    and accept_all(edit run.server) == 1
}

test "a restarted client waits out the server's resting ports, for one handshake" {
  var client = new_table(1, short_notes), server = new_server(usual), disk = store_note(edit client)
  (earlier, theirs) = establish(edit client, edit server)
  close_ack = close_both(edit client, edit server, earlier, theirs)
  expect server.receive(close_ack).event == :ended(theirs, :closed)

  var run = Run { client: restart(edit disk, 1, short_notes), server }
  ours = run.connect(30s)
  run.until(31s)
  expect run.client_events == [(14_200, :connected(ours))] and accept_all(edit run.server) == 1
  expect run.client.handshakes_left() == 3
}

test "connects that are made together each keep their own time" {
  set_time_limit(120s)

  var run = Run { ..Run(), is_cut: true }
  (short, plain, long) = (run.connect(50ms, 1), run.connect(none, 2), run.connect(1h, 3))
  run.until(200ms)
  expect run.client_sent == [(0, :open), (0, :open), (0, :open), (200, :open), (200, :open)]
  run.until(1h)
  expect run.client_events == [
    (50, :ended(short, :timed_out)),
    (10_000, :ended(plain, :timed_out)),
    (3_600_000, :ended(long, :timed_out)),
  ]
}

test "a connect that has taken an offer ends at its limit with a reset, and its ports rest" {
  var run = Run { ..Run(), confirms_to_lose: 99 }
  ours = run.connect(1s)
  run.until(14s)
  expect run.client_events == [(1000, :ended(ours, :timed_out))]
  expect run.client_sent
    == [(0, :open), (0, :confirm), (200, :confirm), (600, :confirm), (1000, :reset)]
  expect run.client.connect(5000, server_end) fails :quiet
}

test "once it's connected, a close goes by the table's timeout" {
  var run = Run()
  ours = run.connect(each(1s, 1h))
  run.until(5s)
  expect run.client.state(ours) == :established
  run.is_cut = true
  run.from_client(Output { send: run.client.close(ours) })
  run.until(16s)
  expect run.client_events == [(0, :connected(ours)), (15_000, :ended(ours, :timed_out))]
}

test "once it's connected, a probe goes by the table's timeout" {
  var run = Run()
  ours = run.connect(each(1s, 1h))
  run.is_cut = true
  run.until(41s)
  expect run.client_events == [(0, :connected(ours)), (40_000, :ended(ours, :timed_out))]
}

test "a refusal ends a connect at once, whatever its limit" {
  var run = Run()
  run.server.stop_listening(80)
  ours = run.connect(1h)
  expect run.client_events == [(0, :ended(ours, :refused))]
}

test "a limit that's out of range is refused first, and changes nothing" {
  var unready = boot(1, short_notes), ready = new_table(1, short_notes)
  _ = store_note(edit ready)
  _ = ready.connect(1, server_end)
  limit = each(0s, -1s, 1h + 1ms, 999us, 1h + 1us, Duration.from_ms(Int.max_value()))
  expect unready.connect_within(1, server_end, limit) fails BadLimit {}
  for port in u16(1)..=2 {
    expect ready.connect_within(port, server_end, limit) fails BadLimit {}
  }

  empty = Counts { connections: 0, awaiting_accept: 0, half_open: 0, quiet: 0 }
  expect unready.counts() == empty and unready.handshakes_left() is none
  expect ready.counts() == Counts { ..empty, connections: 1 } and ready.handshakes_left() == 3
}

test "a limit that's in range is kept exactly, and meets the usual errors" {
  var unready = boot(1, usual), client = new_table(1, usual)
  limit = each(1ms, 1500us, 200ms, 1h)
  expect unready.connect_within(1, server_end, limit) fails conntable.ConnectError.starting
  (ours, _) = client.connect_within(1, server_end, limit)
  expect client.connect_within(1, server_end, limit) fails conntable.ConnectError.in_use
  outputs = run_alone(edit client, 2h)
  expect outputs.last() == (limit, Output { event: :ended(ours, :timed_out) })
  expect outputs.count(timed => timed.0 >= limit) == 1
}

test "a long limit confirms for one timeout, lets those confirms arrive, and then probes" {
  var run = Run { ..Run(), confirms_to_lose: 99 }
  ours = run.connect(16s)
  run.is_cut = true
  run.until(20s)
  expect run.client_sent.filter(timed => timed.0 > 7000) == [
    (7800, :confirm),
    (9400, :confirm),
    (12_600, :probe),
    (14_200, :probe),
    (15_800, :probe),
    (16_000, :reset),
  ]
  expect run.client_events == [(16_000, :ended(ours, :timed_out))]
}

test "that timeout counts from the offer" {
  var run = Run { ..Run(), server: boot(2, usual), confirms_to_lose: 8 }
  run.server.listen(80)
  ours = run.connect(30s)
  run.until(31s)
  expect run.client_events == [(14_200 + 9400, :connected(ours))]
    and accept_all(edit run.server) == 1
}

test "after a long outage, it's connected if a confirm got through, and reset if none did" {
  var run = Run(), is_confirmed = each(true, false)
  (ours, open) = run.client.connect_within(5000, server_end, 1m)
  confirm = answer(edit run.client, answer(edit run.server, open))
  if is_confirmed { _ = run.server.receive(confirm) }
  run.is_cut = true
  run.until(20s)
  run.is_cut = false
  run.until(1m)
  expect run.client_events
    == [(20_600, if is_confirmed { :connected(ours) } else { :ended(ours, :reset) })]
  expect accept_all(edit run.server) == Int(is_confirmed)
}

test "a full server has to make room while a connect still confirms, whatever its limit" {
  (room_at, is_in_time) = each((9300ms, true), (9500ms, false))
  var run = Run()
  for port in 0..usual.backlog { _ = run.connect(none, u16(port)) }

  run.client_events.clear()
  ours = run.connect(1m)
  run.until(room_at)
  _ = accepted(edit run.server)
  run.until(12_600ms)
  if is_in_time {
    expect run.client_events == [(9400, :connected(ours))]
  } else {
    again = run.connect(1m)
    expect run.client_events == [(12_600, :ended(ours, :reset)), (12_600, :connected(again))]
  }
}
