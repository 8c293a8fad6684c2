import conntable { Output, Packet, Settings }
import ./helpers {
  accepted, answer, begin, client_end, establish, new_server, new_table, pass, reset_from,
  server_end, small,
}

test "an abort resets the peer, and so does the peer's next packet" {
  var client = new_table(1), server = new_server()
  (ours, confirm) = begin(edit client, edit server)
  ack = answer(edit server, confirm)
  theirs = accepted(edit server)
  reset = reset_from(edit client, ours)
  expect client.state(ours) is none and client.abort(ours) is none
  expect answer(edit client, ack) == reset
  expect server.receive(reset) == Output { event: :ended(theirs, :reset) }
  expect server.receive(reset) == Output {} and server.counts().quiet == 0
}

test "an attempt that never found a peer can be made again at once" {
  var client = new_table(1)
  (first, _) = client.connect(5000, server_end)
  expect client.abort(first) is none
  (second, _) = client.connect(5000, server_end)
  expect client.state(first) is none and client.state(second) == :opening
}

test "a connection that's reset in the queue is never handed over" {
  var client = new_table(1), server = new_server()
  (ours, confirm) = begin(edit client, edit server)
  _ = server.receive(confirm)
  expect server.receive(reset_from(edit client, ours)) == Output {}
  expect server.accept() is none and answer(edit server, confirm).kind == :reset
}

test "a reset needs both tags" {
  var client = new_table(1), server = new_server()
  (ours, theirs) = establish(edit client, edit server)
  reset = reset_from(edit client, ours)
  expect server.receive(Packet { ..reset, from_tag: reset.from_tag +% 2 }) == Output {}
  expect server.receive(Packet { ..reset, to_tag: reset.to_tag +% 2 }) == Output {}
  expect server.state(theirs) == :established
}

test "a confirm is reset once its half-open record has expired" {
  var client = new_table(1), server = new_server()
  (ours, confirm) = begin(edit client, edit server)
  pass(edit server, small.quiet_period())
  expect server.counts().half_open == 1
  pass(edit server, 1ms)
  expect client.receive(answer(edit server, confirm)).event == :ended(ours, :reset)
}

test "a confirm that was reset for lack of a listener can't succeed later" {
  var client = new_table(1), server = new_server()
  (_, confirm) = begin(edit client, edit server)
  server.stop_listening(80)
  expect answer(edit server, confirm).kind == :reset
  server.listen(80)
  expect answer(edit server, confirm).kind == :reset and server.accept() is none
}

test "neither end can reuse the ports until the quiet period is over" {
  var client = new_table(1), server = new_server()
  (_, theirs) = establish(edit client, edit server)
  _ = client.receive(reset_from(edit server, theirs))
  (_, open) = client.connect(5000, server_end)
  pass(edit server, small.quiet_period())
  expect server.connect(80, client_end) fails :quiet
  expect server.receive(open) == Output {}
  pass(edit server, 1ms)
  expect answer(edit server, open).kind == :offer
}

test "a quiet period that isn't a whole number of milliseconds is served in full" {
  settings = Settings { ..small, max_packet_lifetime: 1_000_250us }
  var client = new_table(1, settings), server = new_server(settings)
  pass(edit client, each(0us, 499us, 500us))
  _ = client.abort(establish(edit client, edit server).0)
  pass(edit client, settings.quiet_period())
  expect client.connect(5000, server_end) fails :quiet
}

test "with max_quiet reached, connections can still end but can't begin" {
  var client = new_table(1, Settings { ..small, max_quiet: 1 }), server = new_server()
  var connections = [u16(1), 2, 3, 4].map(port => establish(edit client, edit server, port).0)
  for connection in connections { _ = client.abort(connection) }
  expect client.counts().quiet == 4
  expect client.connect(5, server_end) fails :full
  pass(edit client, small.quiet_period() + 1ms)
  _ = client.connect(5, server_end)
}

test "a reset that guesses the tag leaves a half-open connection alone" {
  var client = new_table(1), server = new_server()
  (_, confirm) = begin(edit client, edit server)
  expect server.receive(Packet { ..confirm, kind: :reset, to_tag: confirm.to_tag +% 2 })
    == Output {}
  expect answer(edit server, confirm).kind == :ack
}
