// A server that reboots with the same secret offers its old tags again. So a reset for a half-open
// record's tag may be its opener's, or may be from a connection that outlasted the reboot.

import conntable { Output, Packet, Settings, Table }
import ./helpers {
  answer, establish, new_server, new_table, open_from, pass, restart, server_end, store_note,
}

const usual = Settings { max_packet_lifetime: 2s, max_half_open: 4, max_quiet: 4 }

// A client that has aborted a connection from before the server's reboot, and then restarted.
type Scene { client: Table, server: Table, disk: [u8; conntable.note_size], old_reset: Packet }

fn Scene.new() -> Scene {
  var client = new_table(1, usual), server = new_server(usual), disk = store_note(edit client)
  (earlier, _) = establish(edit client, edit server)
  server = new_server(usual)
  pass(edit server, 1s)
  pass(edit client, 15s)
  old_reset = client.abort(earlier) else panic("there was a peer")
  client = restart(edit disk, 1, usual)
  Scene { client, server, disk, old_reset }
}

fn stray(tag: u64) -> Packet { Packet { ..open_from(5000), from_tag: tag } }

test "an old connection's reset doesn't end a later handshake" {
  var scene = Scene()
  (wait, has_stray) = each((0s, false), (1900ms, false), (0s, true))
  pass(edit scene.server, wait)
  (ours, open) = scene.client.connect(5000, server_end)
  if has_stray { _ = scene.server.receive(stray(1)) }
  offer = answer(edit scene.server, open)
  expect offer.from_tag == scene.old_reset.to_tag
  expect scene.server.receive(scene.old_reset) == Output {}

  ack = answer(edit scene.server, answer(edit scene.client, offer))
  expect scene.client.receive(ack).event == :connected(ours)
  expect scene.server.accept() is not none and scene.server.accept() is none
}

test "an opener's own reset stops its confirm, with a stray open before or after its own" {
  var client = new_table(1, usual), server = new_server(usual)
  (is_before, is_after) = each((false, false), (true, false), (false, true))
  (connection, open) = client.connect(5000, server_end)
  if is_before { _ = server.receive(stray(1)) }
  confirm = answer(edit client, answer(edit server, open))
  if is_after { _ = server.receive(stray(1)) }
  _ = server.receive(client.abort(connection) else panic("there was a peer"))
  expect server.counts().half_open == 0
  expect answer(edit server, confirm).kind == :reset and server.accept() is none
}
