# conntable

A connection table for homemade transports. It runs each connection through its handshake,
acceptance queue, shutdown and quiet period, and copes with crossed opens, half closes, reboots and
floods. It does no I/O: give it packets and the time, and send the packets that it returns.

Add it with `stet add DIR net/conntable`, where DIR is this folder.

```stet
import net/conntable { Endpoint, Settings, Table }

fn new_table(host: u32, settings: Settings) -> Table {
  var secret = [u8(0); 16]
  secret.copy_from(Random.bytes(16))
  Table(host, secret, settings)
}

fn main() {
  settings = Settings { max_packet_lifetime: 2s }
  var client = new_table(1, settings), server = new_table(2, settings)
  server.listen(80)

  // A new table waits out one quiet period. Here the time is simulated, so we can skip ahead.
  client.tick(settings.quiet_period())
  server.tick(settings.quiet_period())

  // This wire is perfect, so nothing has to be retried. demo/main.stet has a whole event loop.
  (ours, open) = client.connect(5000, Endpoint { host: 2, port: 80 })
  var next = some(open)
  while next is some(packet) {
    output = if packet.to.host == 1 { client.receive(packet) } else { server.receive(packet) }
    next = output.send
  }

  theirs = server.accept() else panic("the handshake has finished")
  if server.receive(client.data_header(ours)).deliver_to == theirs {
    Console.print("data from port {theirs.peer().port}")
  }
}
```

To see it on a lossy wire, build the demo: `stet build demo/main.stet -o tmp/demo && tmp/demo`.
That wire is the module `net/conntable/wire`, which your own tests can use too.

## Calls

| Call | What it does |
|-|-|
| `receive(packet)` | Returns an `Output`: a packet to `send`, an `event`, and for data, the connection to `deliver_to`. Each is optional. |
| `tick(now)` | Sets the time since the table was made. It mustn't go back. |
| `next_due()` | Returns the next retry, probe or event. Call it after each tick, until it returns none. |
| `next_deadline()` | Says how late the next tick can be. |
| `listen(port)`, `stop_listening(port)`, `accept()` | Take connections from peers. Try `accept` after packets arrive. |
| `connect(local_port, peer)` | Returns a connection and its first packet. |
| `data_header(c)`, `receipt_header(c)` | Return the packet to put in front of your data, or of your acknowledgment of data. |
| `close(c)`, `abort(c)` | Close our direction, or end the connection at once. Both return the packet to send. |
| `state(c)`, `counts()`, `is_ready()` | Say how things stand. |
| `packet.encode()`, `Packet.decode(bytes)` | Convert to and from 29 bytes. |

The events are `connected` (for `connect` only), `peer_closed`, and `ended` as `closed`, `refused`,
`reset` or `timed_out`. If the peer closes last, `ended` may come in place of `peer_closed`.
settings.stet lists the timeouts and capacities.

## What it needs from you
- No packet may outlive `max_packet_lifetime`. Add the longest gap between your ticks to it.
- All tables on a wire need the same `max_packet_lifetime` and `timeout`.
- Ordering and resending data is your job. Close only when all of yours has been acknowledged.
- So is dropping corrupted packets. Tags stop blind forgery, but not someone who can read the wire.

## How it works
Each end of a connection has a 64-bit tag that's never used again between those ports. The handshake
is open, offer, confirm and ack, and after it every packet has to carry both tags. A reboot forgets
which tags were used, so a new table begins nothing for one quiet period: `timeout` plus twice
`max_packet_lifetime`. By then the old packets are gone, and so are the handshakes that could still
send more. Ports rest for the same time after a close, so that a lost last packet can be sent again.

Established, half-open and quiet connections each have their own room, which is all taken when the
table is made. A half-open or quiet one costs 37 bytes. The default of 100,000 of each, with 10,000
established, takes 8.8 MB. When half-open room runs out, the oldest is dropped.

With every store full, one core of a Xeon takes 100 to 150 ns for an open in a flood, and 30 to
80 ns for data. To time yours: `stet build test/full_size.stet -o tmp/full_size && tmp/full_size`.

## What's proved
- No open, and no packet without the tags of the connection or handshake on its ports, changes any
  established connection, causes an event or is delivered. So a flood of them evicts none. Nor does
  the expiry of half-open records. Finding a record by its ports is only tested.
- An event or a delivery that a packet causes is for the connection whose tag it was sent to.
- The tag generator never issues the same tag twice for the same ports, until a reboot replaces it.
- A connection's state machine never changes its tag or its peer, or goes back to being unaccepted.
  While our direction is open, no packet makes it close that direction or end, short of a reset.
  That the table uses the generator and the state machine rightly is only tested.
- `connect`, `accept`, `close`, `abort`, `tick`, `next_due` and `receive` never allocate.
- A packet reads back as it was written, and decoding never panics.

## What's checked at run time
- `accept` checks on every call that its connection hasn't been handed over already.
- Indexes, counts and the settings' ranges are checked, and a fault panics.

## What's only tested
- That old packets stay out across reboots, that one `connect` leads to at most one connection at
  the peer, that crossed opens make one connection, that a clean close takes both ends, and that
  nothing waits forever. tests/chaos.tests has a referee watch two hosts through loss, repeats,
  stragglers, floods and reboots that reuse their tags.
- The rest of the protocol, its timers and its limits, against a plain version (tests/plain.tests).
- The hash table, the queues and the timer heap, against simple models.
- The full size, under a flood of ten million opens (test/full_size.stet).
