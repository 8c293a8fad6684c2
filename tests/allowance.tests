// Taking and reporting notes, and counting the handshakes that they cover.

import conntable { NotReady, Output, Settings, Table }
import ./helpers {
  answer, boot, client_end, establish, new_server, new_table, open_from, server_end, short_notes,
  small, usual,
}

test "an ordinary table gives no note until it's ready, and asking early changes nothing" {
  var table = boot(1, short_notes)
  table.tick(13_999ms)
  expect table.take_note() fails NotReady {}
  table.tick(14s)
  for port in u16(1)..=5 { _ = table.connect(port, server_end) }
  expect table.handshakes_left() is none and not table.wants_note()
}

test "an ordinary table is held to its first note at once, and to a later one when it's reported" {
  var table = new_table(1, short_notes)
  _ = table.connect(9, server_end)
  first = table.take_note()
  expect table.handshakes_left() == 4
  for port in u16(1)..=4 { _ = table.connect(port, server_end) }
  second = table.take_note()
  table.report_stored(first)
  expect table.is_ready() and table.handshakes_left() == 0
  expect table.connect(5, server_end) fails :needs_note
  table.report_stored(second)
  expect table.handshakes_left() == 4
}

test "a note is wanted when half the allowance or less is left" {
  allowance = each(1..=5)
  var server = new_server(Settings { ..usual, allowance, max_half_open: 4 })
  _ = server.take_note()
  for left in reverse 0..=allowance {
    expect server.handshakes_left() == left and server.wants_note() == (2 * left <= allowance)
    _ = server.receive(open_from(u16(left)))
  }
}

test "the allowance is from one to a billion, which is the default" {
  expect small.allowance == 1_000_000_000
  expect conntable.Allowance.of(each(0, 1_000_000_001)) is none
}

test "with none left, a connect can take over a half-open record, and the old errors come first" {
  var server = new_server(Settings { ..usual, allowance: 2, max_connections: 1 })
  var client = new_table(1, short_notes)
  _ = server.take_note()
  _ = server.abort(establish(edit client, edit server, 1).1)
  offer = answer(edit server, open_from(5000))
  expect server.connect(81, client_end) fails :needs_note
  expect server.connect(80, client_end).1.from_tag == offer.from_tag
  expect server.handshakes_left() == 0
  expect server.connect(80, client_end) fails :in_use
  expect server.connect(80, open_from(1).from) fails :quiet
  expect server.connect(81, client_end) fails :full
}

test "with none left, an open pushes out no half-open record" {
  var server = new_server(Settings { ..usual, allowance: 1, max_half_open: 1 })
  _ = server.take_note()
  offer = answer(edit server, open_from(1))
  expect server.receive(open_from(2)) == Output {}
  expect answer(edit server, open_from(1)) == offer
}

test "a report is refused if the note is damaged, or has another host or secret" {
  (host, secret) = each((u32(2), [u8(1); 16]), (u32(1), [u8(2); 16]))
  var table = new_table(1, short_notes), other = Table(host, secret, short_notes)
  other.tick(14s)
  (ours, theirs) = (table.take_note(), other.take_note())
  expect table.report_stored(ours[1..]) fails :damaged
  expect table.report_stored(theirs) fails :other_table
}
