# conntable

This package opens and closes connections for a transport of your own, such as one that's built on
UDP. It takes each connection through its handshake, acceptance queue, shutdown and quiet period,
and keeps an old connection's late packets out of the next one. It copes with ends that open at
once, half closes, reboots and floods.

It does no I/O. You give a `Table` the packets that arrive and the time, and you send the packets
that it returns. Its protocol is its own, so both ends have to use it.

## A first connection
Add the package with `stet add DIR net/conntable`, where DIR is this folder. This program then opens
a connection between two tables, sends data over it, and closes it.

```stet
import net/conntable { Endpoint, Packet, Settings, Table }

const settings = Settings { max_packet_lifetime: 2s }

fn ready_table(host: u32) -> Table {
  var secret = [u8(0); 16]
  secret.copy_from(Random.bytes(16))
  var table = Table(host, secret, settings)

  // A new table waits out one quiet period. Here the time is simulated, so we can skip ahead.
  table.tick(settings.quiet_period())
  table
}

// Delivers a packet, and each answer in turn. This wire is perfect, so nothing has to be retried.
fn carry(edit client: Table, edit server: Table, first: Packet) {
  var next = some(first)
  while next is some(packet) {
    is_for_client = packet.to.host == client.host
    name = if is_for_client { "client" } else { "server" }
    output = if is_for_client { client.receive(packet) } else { server.receive(packet) }
    match output.event {
      some(:connected(_)) => Console.print("{name}: connected")
      some(:peer_closed(_)) => Console.print("{name}: the peer has closed")
      some(:ended(_, ending)) => Console.print("{name}: ended as {ending}")
      none => {}
    }

    if output.deliver_to is some(connection) {
      Console.print("{name}: data from port {connection.peer().port}")
    }

    next = output.send
  }
}

fn main() {
  var client = ready_table(1), server = ready_table(2)
  server.listen(80)

  (ours, open) = client.connect(5000, Endpoint { host: 2, port: 80 })
  carry(edit client, edit server, open)
  theirs = server.accept() else panic("the handshake has finished")

  // On a real wire, your own bytes would follow this header.
  header = client.data_header(ours)
  carry(edit client, edit server, header)

  // Each end closes its own direction.
  our_close = client.close(ours)
  carry(edit client, edit server, our_close)
  their_close = server.close(theirs)
  carry(edit client, edit server, their_close)
}
```

It prints:

```text
client: connected
server: data from port 5000
server: the peer has closed
client: ended as closed
server: ended as closed
```

demo/main.stet has a whole event loop on a lossy wire. Run it with
`stet build demo/main.stet -o tmp/demo && tmp/demo`. That wire is the module `net/conntable/wire`,
which your own tests can use too.

## Opening, using and closing
**Run the table.** Whenever you wake, call `tick` with the time, and then `next_due` until it
returns none. Give `receive` each packet that arrives. Both return an `Output`, which may hold a
packet to `send` and an `event`.

**Open a connection.** A server calls `listen`, and tries `accept` after packets arrive. A client
calls `connect`, and sends the packet that it returns. The client then gets the event `connected`,
or `ended` if the handshake fails.

**Use it.** Put the packet from `data_header` in front of your data, and the one from
`receipt_header` in front of your acknowledgments. `encode` turns a packet into 29 bytes, and
`Packet.decode` reads them back. When `receive` sets `deliver_to`, the bytes after the header belong
to that connection. Otherwise, drop them.

**Close it.** `close` ends your direction, and the peer gets the event `peer_closed`. It can go on
sending until it closes too, and then both ends get `ended` as `closed`. For the end that closed
first, that may come in place of `peer_closed`. A connection can also end as `refused`, `reset` or
`timed_out`. `abort` ends one at once, and gives you no event.

**The ports then rest** for a quiet period, which is 14 seconds with a 2-second packet lifetime.
They rest after a clean close, an abort or a timeout. They don't after a refusal or a reset from the
peer, or after an attempt that never got an offer. While they rest, `connect` fails and the peer's
opens are ignored. So reconnecting from the same port just after the peer aborted can time out, but
another port works at once.

## What it needs from you
- No packet may outlive `max_packet_lifetime`.
- Tick whenever you wake, before any other call, since those take the time from the last tick. Add
  the most that it can be behind to `max_packet_lifetime`.
- All tables on a wire need the same `max_packet_lifetime` and `timeout`.
- Ordering and resending data is your job. Close only when all of yours has been acknowledged.
- Dropping corrupted packets is your job too. Each packet carries tags, which stop blind forgery,
  but not someone who can read the wire.

## Sleeping until something is due
`next_deadline()` returns a time on the table's clock, like the one that you give `tick`. So sleep
until then, and not for that long. Here nobody answers, so the connect retries and times out.

```stet
import net/conntable { Endpoint, Settings, Table }

fn main() {
  settings = Settings { max_packet_lifetime: 2s }
  var secret = [u8(0); 16]
  secret.copy_from(Random.bytes(16))
  var table = Table(1, secret, settings)

  // The table's clock counts from here. This pretends that it was made a quiet period ago. On a
  // real wire, use the true time, and wait until the table is ready.
  made_at = Clock.monotonic() - settings.quiet_period()
  table.tick(Clock.monotonic() - made_at)
  _ = table.connect(5000, Endpoint { host: 2, port: 80 })

  while table.next_deadline() is some(deadline) {
    // A real loop also wakes when a packet arrives, and then ticks before it calls `receive`.
    _ = Timer.sleep(made_at + deadline - Clock.monotonic())
    table.tick(Clock.monotonic() - made_at)
    while table.next_due() is some(output) {
      if output.send is some(packet) { Console.print("{table.now}: send {packet.kind}") }
      if output.event is some(:ended(_, ending)) { Console.print("{table.now}: {ending}") }
    }
  }
}
```

## Giving a connect its own time limit
`connect` gives up after the table's `timeout`, which is 10 seconds by default. `connect_within`
takes a limit for that one handshake, from 1 millisecond to 1 hour.

```stet
// There's another server to try, so move on after a second.
(hasty, first_open) = client.connect_within(5000, Endpoint { host: 2, port: 80 }, 1s)

// This server may have just booted, or its ports may be resting, so outlast its quiet period.
(patient, second_open) = client.connect_within(5001, Endpoint { host: 3, port: 80 }, 30s)
```

Any other limit fails with `BadLimit`, ahead of `connect`'s errors. The limit counts from the call,
and a connect that isn't connected by then ends as `timed_out`. Once it's connected, closes and
probes go by `timeout`.

Once a tick has reached a connect's limit, or a plain one's `timeout`, packets for its ports are
ignored until `next_due` ends it. So it times out even if you receive its ack before that call.

However long its limit, a connect only confirms an offer for one `timeout`, since that's all that a
rebooted peer waits out. It's then silent for one packet lifetime, and probes until its limit. If
the peer answers, it's connected when the peer has the connection, and `reset` when it hasn't.

**So a full server, or an outage, that lasts about one `timeout` can end a connect early,** as
`reset`, with most of its limit left. Connect again when that happens. The same ports are free at
once.

## Restarting without the wait
A new table begins no connection for one quiet period. A host that keeps a restart note on its disk
only waits on its first run.

```stet
import io
import net/conntable { Endpoint, Settings, Table }

const host: u32 = 1
const settings = Settings { max_packet_lifetime: 2s }

fn start() -> Table {
  stored = io.read("restart.note") catch e {
    if e.reason is not :missing { fail e }
    return start_slowly()
  }

  Table.from_note(stored, host, settings) catch e {
    Log.line("{e}")  // It's damaged, or another host's.
    start_slowly()
  }
}

fn start_slowly() -> Table {
  var secret = [u8(0); 16]
  secret.copy_from(Random.bytes(16))
  var table = Table(host, secret, settings)
  _ = Timer.sleep(settings.quiet_period())
  table.tick(settings.quiet_period())
  table
}

// Only report a note once it would survive a power cut, as it does when this save returns.
fn renew_note(edit table: Table) {
  note = table.take_note()
  io.save_private("restart.note", note)
  table.report_stored(note)
}

fn main() {
  // A second run waits here until this one has ended or been killed, so they never share a note.
  // Keep the lock for as long as the table. It has its own file, since a save replaces the note's.
  _lock = io.lock("restart.lock")

  var table = start()
  renew_note(edit table)
  (_, open) = table.connect(5000, Endpoint { host: 2, port: 80 })
  Console.print("opening with tag {open.from_tag}")

  // Do this on each turn of the event loop.
  if table.wants_note() { renew_note(edit table) }
}
```

The program needs access to those two files. Add this line to its `limits` block in package.stet:

```text
  may edit restart.note, restart.lock
```

Nothing but the note survives a reboot. A restarted table has no connections, listeners or resting
ports, and its clock starts at zero. It isn't ready until a note of its own is reported, however
long that takes. The peer needs no note, and its own resting ports still rest, which a connect with
a long enough limit waits out.

**The rules for notes**
- A note is 44 bytes, and is as private as the secret, which it holds. The secret lasts until the
  host next makes an ordinary table.
- Only the host's last reported note, or one taken after it, may be used, and by one table at a
  time, which the example's lock sees to. The package can't detect an old copy, so never restore one
  from a backup or a snapshot.
- A note covers `allowance` new handshakes from when it's taken. That's from 1 to 1,000,000,000,
  which is the default. Each successful `connect` and each new half-open record uses one, but not a
  repeated open, or a `connect` that takes over a half-open record.
- An ordinary table is held to its first note from when that's taken. Any other note counts once
  it's reported.
- With none left, a `connect` that needs one fails with `needs_note`, and an open that needs one is
  ignored. Everything that has begun carries on. A flood uses the allowance too, so a small one
  means frequent writes to the disk.

## Calls

| Call | What it does |
|-|-|
| `receive(packet)` | Returns an `Output`: a packet to `send`, an `event`, and for data, the connection to `deliver_to`. Each is optional. |
| `tick(now)` | Sets the time since the table was made. It mustn't go back. |
| `next_due()` | Returns the next retry, probe or event. Call it after each tick, until it returns none. |
| `next_deadline()` | Returns the time on the table's clock to sleep until, if no packet comes. It leaves out when a new table is ready, and when resting ports are free. |
| `listen(port)`, `stop_listening(port)`, `accept()` | Take connections from peers. Try `accept` after packets arrive. |
| `connect(local_port, peer)` | Returns a connection and its first packet. |
| `connect_within(local_port, peer, limit)` | The same, with its own time limit. What this page says of `connect` goes for it too. |
| `data_header(c)`, `receipt_header(c)` | Return the packet to put in front of your data, or of your acknowledgment of data. |
| `close(c)`, `abort(c)` | Close our direction, or end the connection at once. Both return the packet to send. |
| `state(c)`, `counts()`, `is_ready()` | Say how things stand. |
| `take_note()` | Returns a restart note to store. An ordinary table fails with `NotReady` until it's ready. |
| `report_stored(note)` | Says that a note is stored. Twice is harmless. It's refused as `damaged`, `other_table` or `outdated`, and then changes nothing. |
| `Table.from_note(note, host, settings)` | Restarts, or fails as `damaged` or `other_host`. |
| `handshakes_left()`, `wants_note()` | Say how much of the allowance is left, and whether that's half or less. An ordinary table that has given no note returns none and false. |
| `packet.encode()`, `Packet.decode(bytes)` | Convert to and from 29 bytes. |

settings.stet lists the timeouts and capacities.

## Known limits
- Someone who sees one tag can forge packets for those ports for as long as the secret lasts, even
  through restarts from notes.
- With the defaults and a 2-second lifetime, quiet room allows about 7,100 closes a second. Past
  that, the table reaches `max_quiet`, and begins no connection for seconds at a time.
- 100,000 opens within one round trip push out a real handshake, which ends as `reset` whatever its
  limit.
- A restarted client that meets its last attempt's half-open record can be reset, and the dead
  attempt can be accepted. It should connect again.
- A clean close ends as `reset` at the server if the last close_ack is lost and the client restarts.

## How it works
Each end of a connection has a 64-bit tag that's never used again between those ports. The handshake
is open, offer, confirm and ack, and after it every packet has to carry both tags. When opens cross,
each end waits for an offer of its own.

A reboot forgets which tags were used, so a new table begins nothing for one quiet period: `timeout`
plus twice `max_packet_lifetime`. By then the old packets are gone, and no handshake that had its
offer can still confirm it. Ports rest for the same time after a close, so that a lost last packet
can be sent again.

A connection can outlast its peer's reboot, and a peer that reuses its secret offers the same tags
again. So a half-open record also keeps its openers' tags, to tell their resets from an old one.

A tag comes from the secret and a count of handshakes. A note has the secret, and a count that its
table won't pass until a later note is stored. A restarted table counts on from there, so it repeats
no tag and has nothing to wait for.

Established, half-open and quiet connections each have their own room, which is all taken when the
table is made. A half-open one costs 57 bytes, and a quiet one 37. The default of 100,000 of each,
with 10,000 established, takes 10.9 MB. When half-open room runs out, the oldest is dropped.

With every store full, one core of a Xeon takes 100 to 150 ns for an open in a flood, and 30 to
80 ns for data. To time yours: `stet build test/full_size.stet -o tmp/full_size && tmp/full_size`.

## What's proved
These hold for one table, from its making to its next reboot, whatever calls and packets it's given.
Those under "Restarts" go on through crashes. The claims are in conntable.stet, restart.stet and
proved.stet, and rules.stet and receive_rules.stet define their terms.

They don't say that no call panics. Indexes, counts, capacities, the settings' ranges and that the
clock doesn't go back are checked as the program runs, and a fault there panics.

**Old packets**
- No two connections on the same ports have the same tag. A packet sent to one that's over is never
  delivered and causes no event. Unless it's an open, it changes nothing at all.
- A packet only causes an event or a delivery for the connection whose ports and tags it has. A
  connection's peer never changes, and an ended one's handle can't reach a later one.
- A `connect` only gets its peer from an offer that has its tag, and a table only makes an offer or
  a refusal in answer to an open.
- Once an opener's reset has reached a half-open record, its confirm isn't queued for a packet
  lifetime. A reset from any other tag doesn't end the record, if it directly follows the opens.
- A table holds no connection until it's ready. Ports start to rest when `receive` reports `closed`
  or `abort` returns a reset, and none begins on resting ports for the whole quiet period.

**Handing over, sending and closing**
- `connect` and `accept` never hand over the same connection twice, and events and deliveries are
  only for those that they've handed over. Each keeps its own `slot`.
- If a ready table finds that it has room, it queues a good confirm to a listening port. `connect`
  then succeeds on free ports too, unless it needs allowance and has none.
- Good data reaches an established connection that has been handed over, until its peer closes.
- `data_header` and `close` succeed just while our direction is open, and no packet but a reset
  closes that. `close` leaves the peer's direction as it was.
- `receive` only reports `closed` for the peer's close in the state `half_closed`, or for its
  acknowledgment of ours in `finishing`.

**Floods and timers**
- No open changes an established connection, and nor does a packet that lacks its tags.
- A packet, `connect`, `accept`, `close` and `abort` leave the connections on other ports as they
  were, timers included, unless those are half-open. None of them allocates, nor does `tick` or
  `next_due`.
- `next_due` only ends a connection that's due, and passes over none that is. `next_deadline` is no
  later than any is due.
- `next_due` doesn't end a connect before its limit, which for a plain one is the `timeout`. If it's
  still trying at the tick that reaches the limit, no packet changes it, and it has stopped trying
  once `next_due` returns none.

**Restarts**
- Say that a host keeps one note on its disk, only replaces it with the latest, and only reports and
  restarts from that one. Then wherever its crashes fall, no two connections that it's handed have
  the same ports and tag, and a packet sent to a tag from before a restart is never delivered and
  causes no event.
- A table never begins more handshakes than its note covers. A note that's just been taken can be
  reported, and a report that's refused changes nothing.
- Notes and packets read back as they were written, and decoding them never panics.

## What's only tested
tests/chaos.tests runs two hosts through loss, repeats, stragglers, outages, stalls, floods, reboots
and restarts, while a referee watches. tests/model.tests compares the table with a plain version of
it. The other files in tests/ each take one subject. Only tests show these:

- **Whatever depends on both hosts and the wire.** The quiet period is long enough to keep old
  packets out across a reboot, and they end no later handshake. Crossed opens make one connection,
  one `connect` makes at most one at its peer, a clean close takes both ends, and nothing waits
  forever.
- **That a handshake finishes.** Opens are answered, offers are taken up, room is counted rightly,
  and `accept` returns what's queued, in order.
- **The rest of what resets do.** A `connect` never pairs with an attempt that reset it, and still
  finds that peer after a reboot. A half-open record outlasts another tag's reset even when other
  calls or packets have followed its opens.
- **Timers, states and events.** Retries and probes come on time, a connect confirms for one
  `timeout` at most, and its limit affects no other connection, or its own once it's connected. The
  closing states are reached rightly, and `next_due` gives the right events. Ports also rest after a
  timeout.
- **The rest of restarting.** The peer of a restarted host keeps old packets out too. It's safe to
  restart from an earlier note that's still allowed, or after an ordinary table has run. Damaged
  notes and other tables' notes are refused, and a note is wanted at the right time.
- **That tags are hard to guess.** They depend on every bit of the secret and of the ports, and the
  hash tables' seeds depend on the secret. Beyond that, it rests on SipHash.
- **The full size.** The default table fits in 12 MB. test/full_size.stet floods a full one with ten
  million opens, and runs 10,000 connects with limits of up to an hour.
- **This page's three programs.** test/readme.sh builds and runs them as they're shown.
