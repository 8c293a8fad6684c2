// Hosts that restart from a note.

import conntable { Counts, Endpoint, Output, Settings, Table, note_size }
import ./helpers {
  accepted, answer, begin, client_end, close_both, establish, first_note, new_server, new_table,
  open_from, restart, run_alone, sent, server_end, short_notes, store_note, usual,
}
import ./run { Run }

test "a table from a note waits until its own note is reported, and no longer" {
  var table = Table.from_note(first_note(2), 2, usual), peer = new_table(1, usual)
  table.listen(80)
  peer.listen(5000)
  own = table.take_note()
  for now in [0s, 60s] {
    table.tick(now)
    expect not table.is_ready() and table.handshakes_left() == 0 and table.wants_note()
    expect table.connect(80, client_end) fails :starting
    expect table.receive(open_from(5000)) == Output {}
  }

  table.report_stored(own)
  (ours, open) = table.connect(80, client_end)
  ack = answer(edit peer, answer(edit table, answer(edit peer, open)))
  expect table.receive(ack).event == :connected(ours)
}

test "a restart keeps no connection, listener, resting port or time" {
  var client = new_table(1, usual), server = new_server(usual)
  _ = establish(edit client, edit server, 1)
  _ = server.abort(establish(edit client, edit server, 2).1)
  _ = server.receive(open_from(3))
  server = Table.from_note(store_note(edit server), 2, usual)
  expect server.counts() == Counts { connections: 0, awaiting_accept: 0, half_open: 0, quiet: 0 }
  expect server.now == 0s and not server.is_listening(80)
}

test "a restarted server takes the same ports at once, and no old packet gets in" {
  var client = new_table(1, usual), server = new_server(usual), disk = store_note(edit server)
  (first, open) = client.connect(5000, server_end)
  offer = answer(edit server, open)
  confirm = answer(edit client, offer)
  ack = answer(edit server, confirm)
  _ = client.receive(ack)
  greeting = server.data_header(accepted(edit server))

  server = restart(edit disk, 2, usual)
  server.listen(80)
  request = client.data_header(first)
  reset = answer(edit server, request)
  expect reset.kind == :reset and client.receive(reset).event == :ended(first, :reset)

  (ours, theirs) = establish(edit client, edit server)
  for stale in [open, offer, confirm, ack, greeting, request, reset] {
    var next = some(stale)
    while next is some(packet) {
      output = if packet.to.host == 1 { client.receive(packet) } else { server.receive(packet) }
      expect output.event is none and output.deliver_to is none
      next = output.send
    }
  }

  expect server.accept() is none
  expect client.state(ours) == :established and server.state(theirs) == :established
}

test "a restarted client ends its old connection, and has a new one at its first retry" {
  var client = new_table(1, usual), server = new_server(usual), disk = store_note(edit client)
  (_, earlier) = establish(edit client, edit server)
  client = restart(edit disk, 1, usual)
  (ours, open) = client.connect(5000, server_end)
  reset = answer(edit client, answer(edit server, open))
  expect server.receive(reset).event == :ended(earlier, :reset)

  (at, retry) = run_alone(edit client, 200ms)[0]
  ack = answer(edit server, answer(edit client, answer(edit server, sent(retry))))
  expect at == 200ms and client.receive(ack).event == :connected(ours)
  expect accepted(edit server) != earlier
}

test "no tag repeats in a thousand restarts, wherever the crashes fall" {
  set_time_limit(120s)

  var disk = first_note(1), tags = Set<u64>()
  for turn in 0..1000 {
    var table = Table.from_note(disk, 1, usual)
    own = table.take_note()
    if turn % 3 >= 1 { disk = own }
    if turn % 3 == 2 {
      table.report_stored(own)
      tags.add(table.connect(5000, server_end).1.from_tag)
    }

    expect table.is_ready() == (turn % 3 == 2)
  }

  expect tags.size == 333
}

test "opens use up a note, and are offered again once a new one is reported" {
  var disk = first_note(2)
  var server = restart(edit disk, 2, short_notes)
  var client = new_table(1, usual)
  server.listen(80)
  (_, open) = client.connect(1, server_end)
  offer = answer(edit server, open)
  expect server.handshakes_left() == 3 and not server.wants_note()
  _ = answer(edit server, open_from(2))
  expect server.handshakes_left() == 2 and server.wants_note()
  for port in u16(3)..=4 { _ = answer(edit server, open_from(port)) }
  expect server.receive(open_from(5)) == Output {}
  expect server.connect(80, Endpoint { host: 3, port: 1 }) fails :needs_note

  (_, unwanted) = client.connect(6, Endpoint { ..server_end, port: 81 })
  expect answer(edit server, unwanted).kind == :refuse
  expect answer(edit server, open) == offer
  _ = server.receive(answer(edit client, offer))
  expect accepted(edit server).peer().port == 1

  next = server.take_note()
  expect server.receive(open_from(5)) == Output {}
  server.report_stored(next)
  expect answer(edit server, open_from(5)).kind == :offer and server.handshakes_left() == 3
}

test "a note's allowance counts from when it was taken, and an older note can't replace it" {
  var disk = first_note(1), table = restart(edit disk, 1, short_notes)
  _ = table.connect(1, server_end)
  a = table.take_note()
  for port in u16(2)..=3 { _ = table.connect(port, server_end) }
  table.report_stored(a)
  expect table.handshakes_left() == 2
  b = table.take_note()
  for _ in 0..2 { table.report_stored(b) }
  expect table.handshakes_left() == 4
  expect table.report_stored(a) fails :outdated
  expect table.report_stored(first_note(2)) fails :other_table
  expect table.handshakes_left() == 4
}

test "the notes of a host's earlier and later tables don't make this one ready" {
  made_from = first_note(1)
  var table = Table.from_note(made_from, 1, short_notes), disk = table.take_note()
  var twin = Table.from_note(made_from, 1, short_notes)
  expect twin.report_stored(disk) fails :other_table
  _ = store_note(edit twin)
  _ = twin.connect(1, server_end)
  smaller = Table.from_note(made_from, 1, Settings { ..short_notes, allowance: 3 }).take_note()
  _ = restart(edit disk, 1, short_notes)
  for other in [made_from, twin.take_note(), smaller, disk] {
    expect table.report_stored(other) fails :other_table
  }

  expect not table.is_ready()
}

test "no table is made from a note that's damaged or another host's" {
  good = first_note(1)
  for bit in 0..8 * note_size {
    var flipped = copy good
    flipped[bit / 8] ^= u8(1) << (bit % 8)
    expect Table.from_note(flipped, 1, usual) fails :damaged
  }

  expect Table.from_note(good[..note_size - 1], 1, usual) fails :damaged
  expect Table.from_note(concat([good, [0]]), 1, usual) fails :damaged
  expect Table.from_note([], 1, usual) fails :damaged
  expect Table.from_note(good, 2, usual) fails :other_host
}

test "a confirm from before a restart doesn't connect the next attempt" {
  var client = new_table(1, usual), server = new_server(usual), disk = store_note(edit client)
  (_, old_confirm) = begin(edit client, edit server)
  client = restart(edit disk, 1, usual)
  (ours, confirm) = begin(edit client, edit server)
  old_ack = answer(edit server, old_confirm)
  theirs = accepted(edit server)
  for packet in [old_ack, server.data_header(theirs)] {
    output = client.receive(packet)
    expect output.event is none and output.deliver_to is none
  }

  expect client.data_header(ours) fails :connecting
  expect client.receive(answer(edit server, confirm)).event == :ended(ours, :reset)
  expect server.receive(answer(edit client, old_ack)).event == :ended(theirs, :reset)
}

test "a clean close ends as reset at the server if the client restarts and its close_ack is lost" {
  var client = new_table(1, usual), server = new_server(usual), disk = store_note(edit client)
  (ours, theirs) = establish(edit client, edit server)
  _ = close_both(edit client, edit server, ours, theirs)
  var run = Run { client: restart(edit disk, 1, usual), server }
  run.until(1s)
  expect run.server_events == [(200, :ended(theirs, :reset))]
}

test "a peer's ports still rest after we restart" {
  var client = new_table(1, usual), server = new_server(usual), disk = store_note(edit client)
  _ = server.abort(establish(edit client, edit server).1)
  client = restart(edit disk, 1, usual)
  expect server.receive(client.connect(5000, server_end).1) == Output {}
}

test "a restart repeats no tag of an ordinary table that had the same secret since the note" {
  var earlier = new_table(1, short_notes)
  var disk = store_note(edit earlier)
  var between = new_table(1, short_notes)
  used = List.filled_by(9, _ => {
    (connection, open) = between.connect(5000, server_end) catch _ { panic("the ports are free") }
    _ = between.abort(connection)
    open.from_tag
  })

  expect not used.has(restart(edit disk, 1, short_notes).connect(5000, server_end).1.from_tag)
}
