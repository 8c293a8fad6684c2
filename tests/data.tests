// Which data and receipts are delivered.

import conntable { Output }
import ./helpers {
  accepted, answer, begin, establish, new_server, new_table, pass, reset_from, run_alone, small,
}

test "after a half close, data flows one way and receipts flow back" {
  var client = new_table(1), server = new_server()
  (ours, theirs) = establish(edit client, edit server)
  request = client.data_header(ours)
  expect server.receive(request) == Output { deliver_to: theirs }
  _ = client.receive(answer(edit server, client.close(ours)))

  expect client.data_header(ours) fails :already_closed
  expect server.receive(request) == Output {}
  expect client.receive(server.data_header(theirs)) == Output { deliver_to: ours }
  expect server.receive(client.receipt_header(ours)) == Output { deliver_to: theirs }
}

test "data from an earlier connection isn't delivered to its successor" {
  var client = new_table(1), server = new_server()
  (earlier, theirs) = establish(edit client, edit server)
  (request, response) = (client.data_header(earlier), server.data_header(theirs))
  _ = server.receive(reset_from(edit client, earlier))
  pass(edit client, small.quiet_period() + 1ms)

  (later, _) = establish(edit client, edit server)
  expect server.receive(request).deliver_to is none
  expect client.receive(answer(edit server, request)) == Output {}
  expect client.receive(response).deliver_to is none and client.state(later) == :established
  expect client.data_header(earlier) fails :ended
}

test "data that overtakes the ack both connects and is delivered" {
  var client = new_table(1), server = new_server()
  (ours, confirm) = begin(edit client, edit server)
  expect client.receipt_header(ours) fails :connecting
  _ = server.receive(confirm)
  greeting = server.data_header(accepted(edit server))
  expect client.receive(greeting) == Output { event: :connected(ours), deliver_to: ours }
}

test "data doesn't reveal a connection before accept does" {
  var client = new_table(1), server = new_server()
  (ours, confirm) = begin(edit client, edit server)
  _ = client.receive(answer(edit server, confirm))
  expect server.receive(client.data_header(ours)) == Output {}
}

test "a connection that hears data isn't probed" {
  var client = new_table(1), server = new_server()
  (ours, _) = establish(edit client, edit server)
  for _ in 0..5 {
    expect run_alone(edit server, 29s) == []
    _ = server.receive(client.data_header(ours))
  }
}
