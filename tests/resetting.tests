// Aborts, and the resets that end a connection. Late ones are in stale_resets.tests.

import conntable { Output, Packet }
import ./helpers {
  accepted, answer, begin, establish, new_server, new_table, pass, reset_from, small,
}

test "an abort resets the peer, and so does the peer's next packet" {
  var client = new_table(1), server = new_server()
  (ours, confirm) = begin(edit client, edit server)
  ack = answer(edit server, confirm)
  theirs = accepted(edit server)
  reset = reset_from(edit client, ours)
  expect client.state(ours) is none and client.abort(ours) is none
  expect answer(edit client, ack) == reset
  expect server.receive(reset) == Output { event: :ended(theirs, :reset) }
  expect server.receive(reset) == Output {} and server.counts().quiet == 0
}

test "a connection that's reset in the queue is never handed over" {
  var client = new_table(1), server = new_server()
  (ours, confirm) = begin(edit client, edit server)
  _ = server.receive(confirm)
  expect server.receive(reset_from(edit client, ours)) == Output {}
  expect server.accept() is none and answer(edit server, confirm).kind == :reset
}

test "a reset needs both tags" {
  var client = new_table(1), server = new_server()
  (ours, theirs) = establish(edit client, edit server)
  reset = reset_from(edit client, ours)
  expect server.receive(Packet { ..reset, from_tag: reset.from_tag +% 2 }) == Output {}
  expect server.receive(Packet { ..reset, to_tag: reset.to_tag +% 2 }) == Output {}
  expect server.state(theirs) == :established
}

test "a confirm is reset once its half-open record has expired" {
  var client = new_table(1), server = new_server()
  (ours, confirm) = begin(edit client, edit server)
  pass(edit server, small.quiet_period())
  expect server.counts().half_open == 1
  pass(edit server, 1ms)
  expect client.receive(answer(edit server, confirm)).event == :ended(ours, :reset)
}

test "a confirm that was reset for lack of a listener can't succeed later" {
  var client = new_table(1), server = new_server()
  (_, confirm) = begin(edit client, edit server)
  server.stop_listening(80)
  expect answer(edit server, confirm).kind == :reset
  server.listen(80)
  expect answer(edit server, confirm).kind == :reset and server.accept() is none
}

test "a reset that guesses the tag leaves a half-open connection alone" {
  var client = new_table(1), server = new_server()
  (_, confirm) = begin(edit client, edit server)
  expect server.receive(Packet { ..confirm, kind: :reset, to_tag: confirm.to_tag +% 2 })
    == Output {}
  expect answer(edit server, confirm).kind == :ack
}
