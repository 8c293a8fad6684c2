// The quiet period, in which the ports of a connection that has ended rest.

import conntable { Output, Packet, Settings }
import ./helpers {
  answer, client_end, close_both, establish, new_server, new_table, open_from, pass, reset_from,
  sent, server_end, small, usual,
}

test "an attempt that never found a peer can be made again at once" {
  var client = new_table(1)
  (first, _) = client.connect(5000, server_end)
  expect client.abort(first) is none
  (second, _) = client.connect(5000, server_end)
  expect client.state(first) is none and client.state(second) == :opening
}

test "neither end can reuse the ports until the quiet period is over" {
  var client = new_table(1), server = new_server()
  (_, theirs) = establish(edit client, edit server)
  _ = client.receive(reset_from(edit server, theirs))
  (_, open) = client.connect(5000, server_end)
  pass(edit server, small.quiet_period())
  expect server.connect(80, client_end) fails :quiet
  expect server.receive(open) == Output {}
  pass(edit server, 1ms)
  expect answer(edit server, open).kind == :offer
}

test "a quiet period that isn't a whole number of milliseconds is served in full" {
  settings = Settings { ..small, max_packet_lifetime: 1_000_250us }
  var client = new_table(1, settings), server = new_server(settings)
  pass(edit client, each(0us, 499us, 500us))
  _ = client.abort(establish(edit client, edit server).0)
  pass(edit client, settings.quiet_period())
  expect client.connect(5000, server_end) fails :quiet
}

test "with max_quiet reached, connections can still end but can't begin" {
  var client = new_table(1, Settings { ..small, max_quiet: 1 }), server = new_server()
  var connections = [u16(1), 2, 3, 4].map(port => establish(edit client, edit server, port).0)
  for connection in connections { _ = client.abort(connection) }
  expect client.counts().quiet == 4
  expect client.connect(5, server_end) fails :full
  pass(edit client, small.quiet_period() + 1ms)
  _ = client.connect(5, server_end)
}

test "at max_quiet, a server makes offers but begins nothing until a quiet period is over" {
  settings = Settings { ..usual, max_quiet: 2 }
  var client = new_table(1, settings), server = new_server(settings)
  for port in u16(5000)..=5001 {
    (ours, theirs) = establish(edit client, edit server, port)
    _ = server.receive(close_both(edit client, edit server, ours, theirs))
  }

  (wait, has_room) = each((14s, false), (14_001ms, true))
  pass(edit server, wait)
  open = open_from(5002)
  offer = answer(edit server, open)
  output = server.receive(Packet { ..open, kind: :confirm, to_tag: offer.from_tag })
  expect offer.kind == :offer
  if has_room {
    expect sent(output).kind == :ack and server.connect(81, client_end).1.kind == :open
  } else {
    expect output == Output {}
    expect server.connect(81, client_end) fails :full
  }
}
