// Handshakes, crossed opens, the acceptance queue and floods.

import conntable { Endpoint, Output, Packet }
import ./helpers {
  accepted, answer, begin, boot, client_end, establish, new_server, new_table, sent, server_end,
  usual,
}

test "a handshake is open, offer, confirm and ack" {
  var client = new_table(1), server = new_server()
  (ours, open) = client.connect(5000, server_end)
  offer = answer(edit server, open)
  expect server.counts().half_open == 1 and server.accept() is none
  confirm = answer(edit client, offer)
  ack = answer(edit server, confirm)
  expect [open.kind, offer.kind, confirm.kind, ack.kind] == [:open, :offer, :confirm, :ack]
  expect client.receive(ack) == Output { event: :connected(ours) }

  theirs = accepted(edit server)
  expect theirs.peer() == client_end and theirs.local_port() == 80
  expect client.state(ours) == :established and server.state(theirs) == :established
  expect server.counts().half_open == 0
}

test "a repeated handshake is handed over once" {
  var client = new_table(1), server = new_server()
  (_, open) = client.connect(5000, server_end)
  offer = answer(edit server, open)
  expect answer(edit server, open) == offer
  confirm = answer(edit client, offer)
  ack = answer(edit server, confirm)
  _ = client.receive(ack)
  _ = accepted(edit server)

  _ = server.receive(open)
  expect answer(edit server, confirm) == ack and server.accept() is none
  expect client.receive(offer) == Output {} and client.receive(ack) == Output {}
}

test "only a port that's listening takes connections" (port: u16, other: u16) {
  var client = new_table(1), server = new_table(2)
  server.listen(port)
  expect server.is_listening(other) == (other == port)
  server.stop_listening(port)
  (ours, open) = client.connect(5000, Endpoint { host: 2, port })
  expect client.receive(answer(edit server, open)) == Output { event: :ended(ours, :refused) }
  expect client.state(ours) is none and server.counts().half_open == 0
}

test "listening on a port, or stopping, leaves every other port as it was" {
  var server = new_table(2)
  for port in 0..65_536 by 3 { server.listen(u16(port)) }
  for port in 0..65_536 by 5 { server.stop_listening(u16(port)) }
  for port in 0..65_536 {
    expect server.is_listening(u16(port)) == (port % 3 == 0 and port % 5 != 0)
  }
}

test "a packet for another host is ignored" {
  var client = new_table(1), server = new_server()
  (_, open) = client.connect(5000, Endpoint { host: 3, port: 80 })
  expect server.receive(open) == Output {}
}

test "a confirm that guesses the tag opens nothing" {
  var client = new_table(1), server = new_server()
  (_, confirm) = begin(edit client, edit server)
  _ = server.receive(Packet { ..confirm, to_tag: confirm.to_tag +% 2 })
  expect server.accept() is none and answer(edit server, confirm).kind == :ack
}

test "connections are accepted in order, and a full queue holds the next one back" {
  var client = new_table(1), server = new_server()
  for port in u16(1)..=2 { _ = server.receive(begin(edit client, edit server, port).1) }
  (_, third) = begin(edit client, edit server, 3)
  expect server.receive(third) == Output {}
  expect accepted(edit server).peer().port == 1
  expect answer(edit server, third).kind == :ack
  expect accepted(edit server).peer().port == 2 and accepted(edit server).peer().port == 3
}

test "a full table takes no more connections, from either side" {
  var client = new_table(1), other = new_table(3), server = new_server()
  for port in u16(1)..=4 { _ = establish(edit client, edit server, port) }
  expect client.connect(4, server_end) fails :in_use
  expect client.connect(5, server_end) fails :full
  expect server.receive(begin(edit other, edit server).1) == Output {}
}

test "a flood pushes out only the oldest half-open connections" {
  var client = new_table(1), server = new_server()
  (_, theirs) = establish(edit client, edit server)
  _ = server.receive(begin(edit client, edit server, 5001).1)
  (_, open) = client.connect(5002, server_end)
  for host in u32(100)..200 {
    _ = server.receive(Packet { ..open, from: Endpoint { host, port: 1 } })
  }

  confirm = answer(edit client, answer(edit server, open))
  for host in u32(200)..203 {
    _ = server.receive(Packet { ..open, from: Endpoint { host, port: 1 } })
  }

  expect answer(edit server, confirm).kind == :ack and server.state(theirs) == :established
  expect server.counts().awaiting_accept == 2 and server.counts().half_open == 3
}

test "a hundred thousand opens push out a real handshake, whatever its limit" {
  (flood_size, is_kept) = each((99_999, true), (100_000, false))
  var client = new_table(1, usual), server = new_server(usual)
  (ours, open) = client.connect_within(5000, server_end, 1h)
  confirm = answer(edit client, answer(edit server, open))
  for stranger in 0..flood_size {
    _ = server.receive(Packet { ..open, from: Endpoint { host: u32(3 + stranger), port: 1 } })
  }

  expect client.receive(answer(edit server, confirm)).event
    == if is_kept { :connected(ours) } else { :ended(ours, :reset) }
}

test "opens that cross make one connection, in whatever order packets arrive" (picks: [u8; 12]) {
  var tables = [new_table(1), new_server()]
  (left, left_open) = tables[0].connect(5000, server_end)
  (right, right_open) = tables[1].connect(80, client_end)
  var in_flight: List<Packet> = [left_open, right_open], connected = [0, 0]
  for pick in picks {
    if in_flight.is_empty() { break }
    packet = in_flight.remove(Int(pick) % in_flight.size)
    output = tables[packet.to.host - 1].receive(packet)
    if output.send is some(reply) { in_flight.push(reply) }
    if output.event is some(:connected(_)) { connected[packet.to.host - 1] += 1 }
  }

  expect in_flight.is_empty() and connected == [1, 1] and tables[1].accept() is none
  expect tables[0].state(left) == :established and tables[1].state(right) == :established
}

test "connecting to a peer that's halfway in joins its handshake" {
  var client = new_table(1), server = new_server()
  (ours, confirm) = begin(edit client, edit server)
  (theirs, first_open) = server.connect(80, client_end)

  // The confirm is older than the connect, so the server asks again. Either open will do.
  second_open = answer(edit server, confirm)
  expect second_open.kind == :open and server.state(theirs) == :opening
  offer = answer(edit client, each(first_open, second_open))
  at_client = client.receive(answer(edit server, offer))
  expect at_client.event == :connected(ours)
  expect server.receive(sent(at_client)).event == :connected(theirs) and server.accept() is none
}

test "a connect at any point in the peer's handshake makes one connection, with no retry" (
  picks: [u8; 16],
) {
  var tables = [new_table(1), new_server()], handed_over = [0, 0]
  var in_flight: List<Packet> = [tables[0].connect(5000, server_end).1]
  connect_at = each(0..4)
  for turn, pick in picks {
    if turn == connect_at and tables[1].counts().connections == 0 {
      in_flight.push(tables[1].connect(80, client_end).1)
    }

    if in_flight.is_empty() { break }
    packet = in_flight.remove(Int(pick) % in_flight.size)
    output = tables[packet.to.host - 1].receive(packet)
    if output.send is some(reply) { in_flight.push(reply) }
    if output.event is some(event) {
      expect event is :connected(_)
      handed_over[packet.to.host - 1] += 1
    }
  }

  handed_over[1] += Int(tables[1].accept() is not none)
  expect in_flight.is_empty() and handed_over == [1, 1]
}

// This only builds while `connect` has just these ways to fail.
test "a caller of connect can still match all of its errors" {
  var table = boot(1, usual)
  _ = table.connect(1, server_end) catch e {
    expect match e {
      :starting => true
      :in_use | :quiet | :full | :needs_note => false
    }

    return
  }

  panic("a new table doesn't connect")
}
