# conntable

A connection table for homemade transports. It runs each connection through its handshake,
acceptance queue, shutdown and quiet period, and copes with crossed opens, half closes, reboots and
floods. It does no I/O: give it packets and the time, and send the packets that it returns.

Add it with `stet add DIR net/conntable`, where DIR is this folder.

```stet
import net/conntable { Endpoint, Settings, Table }

fn new_table(host: u32, settings: Settings) -> Table {
  var secret = [u8(0); 16]
  secret.copy_from(Random.bytes(16))
  Table(host, secret, settings)
}

fn main() {
  settings = Settings { max_packet_lifetime: 2s }
  var client = new_table(1, settings), server = new_table(2, settings)
  server.listen(80)

  // A new table waits out one quiet period. Here the time is simulated, so we can skip ahead.
  client.tick(settings.quiet_period())
  server.tick(settings.quiet_period())

  // This wire is perfect, so nothing has to be retried. demo/main.stet has a whole event loop.
  (ours, open) = client.connect(5000, Endpoint { host: 2, port: 80 })
  var next = some(open)
  while next is some(packet) {
    output = if packet.to.host == 1 { client.receive(packet) } else { server.receive(packet) }
    next = output.send
  }

  theirs = server.accept() else panic("the handshake has finished")
  if server.receive(client.data_header(ours)).deliver_to == theirs {
    Console.print("data from port {theirs.peer().port}")
  }
}
```

To see it on a lossy wire, build the demo: `stet build demo/main.stet -o tmp/demo && tmp/demo`.
That wire is the module `net/conntable/wire`, which your own tests can use too.

## Sleeping until something is due
`next_deadline()` returns a time on the table's clock, like the one that you give `tick`. So sleep
until then, and not for that long. Here nobody answers, so the connect retries and times out.

```stet
import net/conntable { Endpoint, Settings, Table }

fn main() {
  settings = Settings { max_packet_lifetime: 2s }
  var secret = [u8(0); 16]
  secret.copy_from(Random.bytes(16))
  var table = Table(1, secret, settings)

  // The table's clock counts from here. This pretends that it was made a quiet period ago. On a
  // real wire, use the true time, and wait until the table is ready.
  made_at = Clock.monotonic() - settings.quiet_period()
  table.tick(Clock.monotonic() - made_at)
  _ = table.connect(5000, Endpoint { host: 2, port: 80 })

  while table.next_deadline() is some(deadline) {
    // A real loop also wakes when a packet arrives, and then ticks before it calls `receive`.
    _ = Timer.sleep(made_at + deadline - Clock.monotonic())
    table.tick(Clock.monotonic() - made_at)
    while table.next_due() is some(output) {
      if output.send is some(packet) { Console.print("{table.now}: send {packet.kind}") }
      if output.event is some(:ended(_, ending)) { Console.print("{table.now}: {ending}") }
    }
  }
}
```

## Giving a connect its own time limit
`connect` gives up after the table's `timeout`, which is 10 seconds by default. `connect_within`
takes a limit for that one handshake, from 1 millisecond to 1 hour.

```stet
// There's another server to try, so move on after a second.
(hasty, first_open) = client.connect_within(5000, Endpoint { host: 2, port: 80 }, 1s)

// This server may have just booted, or its ports may be resting, so outlast its quiet period.
(patient, second_open) = client.connect_within(5001, Endpoint { host: 3, port: 80 }, 30s)
```

Any other limit fails with `BadLimit`, ahead of `connect`'s errors. The limit counts from the call,
and a connect that isn't connected by then ends as `timed_out`. Once it's connected, closes and
probes go by `timeout`.

Once a tick has reached a connect's limit, or a plain one's `timeout`, packets for its ports are
ignored until `next_due` ends it. So it times out even if you receive its ack before that call.

However long its limit, a connect only confirms an offer for one `timeout`, since that's all that a
rebooted peer waits out. It's then silent for one packet lifetime, and probes until its limit. If
the peer answers, it's connected when the peer has the connection, and `reset` when it hasn't.

**So a full server, or an outage, that lasts about one `timeout` can end a connect early,** as
`reset`, with most of its limit left. Connect again when that happens. The same ports are free at
once.

## Restarting without the wait
A new table is no use for one quiet period, which is 14 seconds with a 2-second packet lifetime. A
host that keeps a restart note on its disk only waits on its first run.

```stet
import io
import net/conntable { Endpoint, Settings, Table }

const host: u32 = 1
const settings = Settings { max_packet_lifetime: 2s }

fn start() -> Table {
  stored = io.read("restart.note") catch e {
    if e.reason is not :missing { fail e }
    return start_slowly()
  }

  Table.from_note(stored, host, settings) catch e {
    Log.line("{e}")  // It's damaged, or another host's.
    start_slowly()
  }
}

fn start_slowly() -> Table {
  var secret = [u8(0); 16]
  secret.copy_from(Random.bytes(16))
  var table = Table(host, secret, settings)
  _ = Timer.sleep(settings.quiet_period())
  table.tick(settings.quiet_period())
  table
}

// Only report a note once it would survive a power cut, as it does when this save returns.
fn renew_note(edit table: Table) {
  note = table.take_note()
  io.save_private("restart.note", note)
  table.report_stored(note)
}

fn main() {
  // A second run waits here until this one has ended or been killed, so they never share a note.
  // Keep the lock for as long as the table. It has its own file, since a save replaces the note's.
  _lock = io.lock("restart.lock")

  var table = start()
  renew_note(edit table)
  (_, open) = table.connect(5000, Endpoint { host: 2, port: 80 })
  Console.print("opening with tag {open.from_tag}")

  // Do this on each turn of the event loop.
  if table.wants_note() { renew_note(edit table) }
}
```

The program needs access to those two files. Add this line to its `limits` block in package.stet:

```text
  may edit restart.note, restart.lock
```

A restarted table has no connections, listeners or resting ports, and its clock starts at zero. It
isn't ready until a note of its own is reported, however long that takes. The peer needs no note,
and its own resting ports still rest, which a connect with a long enough limit waits out.

**The limits**
- A note is 44 bytes, and is as private as the secret, which it holds. The secret lasts until the
  host next makes an ordinary table.
- Only the host's last reported note, or one taken after it, may be used, and by one table at a
  time, which the example's lock sees to. The package can't detect an old copy, so never restore one
  from a backup or a snapshot.
- A note covers `allowance` new handshakes from when it's taken. That's from 1 to 1,000,000,000,
  which is the default. Each successful `connect` and each new half-open record uses one, but not a
  repeated open, or a `connect` that takes over a half-open record.
- An ordinary table is held to its first note from when that's taken. Any other note counts once
  it's reported.
- With none left, a `connect` that needs one fails with `needs_note`, and an open that needs one is
  ignored. Everything that has begun carries on. A flood uses the allowance too, so a small one
  means frequent writes to the disk.

## Calls

| Call | What it does |
|-|-|
| `receive(packet)` | Returns an `Output`: a packet to `send`, an `event`, and for data, the connection to `deliver_to`. Each is optional. |
| `tick(now)` | Sets the time since the table was made. It mustn't go back. |
| `next_due()` | Returns the next retry, probe or event. Call it after each tick, until it returns none. |
| `next_deadline()` | Returns the time on the table's clock to sleep until, if no packet comes. It leaves out when a new table is ready, and when resting ports are free. |
| `listen(port)`, `stop_listening(port)`, `accept()` | Take connections from peers. Try `accept` after packets arrive. |
| `connect(local_port, peer)` | Returns a connection and its first packet. |
| `connect_within(local_port, peer, limit)` | The same, with its own time limit. What this page says of `connect` goes for it too. |
| `data_header(c)`, `receipt_header(c)` | Return the packet to put in front of your data, or of your acknowledgment of data. |
| `close(c)`, `abort(c)` | Close our direction, or end the connection at once. Both return the packet to send. |
| `state(c)`, `counts()`, `is_ready()` | Say how things stand. |
| `take_note()` | Returns a restart note to store. An ordinary table fails with `NotReady` until it's ready. |
| `report_stored(note)` | Says that a note is stored. Twice is harmless. It's refused as `damaged`, `other_table` or `outdated`, and then changes nothing. |
| `Table.from_note(note, host, settings)` | Restarts, or fails as `damaged` or `other_host`. |
| `handshakes_left()`, `wants_note()` | Say how much of the allowance is left, and whether that's half or less. An ordinary table that has given no note returns none and false. |
| `packet.encode()`, `Packet.decode(bytes)` | Convert to and from 29 bytes. |

The events are `connected` (for `connect` only), `peer_closed`, and `ended` as `closed`, `refused`,
`reset` or `timed_out`. `ended` may come in place of `peer_closed`, as when the peer closes last.
settings.stet lists the timeouts and capacities.

## What it needs from you
- No packet may outlive `max_packet_lifetime`.
- Tick whenever you wake, before any other call, since those take the time from the last tick. Add
  the most that it can be behind to `max_packet_lifetime`.
- All tables on a wire need the same `max_packet_lifetime` and `timeout`.
- Ordering and resending data is your job. Close only when all of yours has been acknowledged.
- So is dropping corrupted packets. Tags stop blind forgery, but not someone who can read the wire.

## How it works
Each end of a connection has a 64-bit tag that's never used again between those ports. The handshake
is open, offer, confirm and ack, and after it every packet has to carry both tags. When opens cross,
each end waits for an offer of its own.

A reboot forgets which tags were used, so a new table begins nothing for one quiet period: `timeout`
plus twice `max_packet_lifetime`. By then the old packets are gone, and no handshake that had its
offer can still confirm it. Ports rest for the same time after a close, so that a lost last packet
can be sent again.

A connection can outlast its peer's reboot, and a peer that reuses its secret offers the same tags
again. So a half-open record also keeps its openers' tags, to tell their resets from an old one.

A tag comes from the secret and a count of handshakes. A note has the secret, and a count that its
table won't pass until a later note is stored. A restarted table counts on from there, so it repeats
no tag and has nothing to wait for.

Established, half-open and quiet connections each have their own room, which is all taken when the
table is made. A half-open one costs 57 bytes, and a quiet one 37. The default of 100,000 of each,
with 10,000 established, takes 10.9 MB. When half-open room runs out, the oldest is dropped.

With every store full, one core of a Xeon takes 100 to 150 ns for an open in a flood, and 30 to
80 ns for data. To time yours: `stet build test/full_size.stet -o tmp/full_size && tmp/full_size`.

## What's proved
These hold for one table, from its making to its next reboot, whatever calls and packets it's given.
Those under "Restarts" go on through crashes. They reach down through its hash index, queues and
timers. They don't say that no call panics. The claims are in conntable.stet, restart.stet and
proved.stet, and rules.stet defines their terms.

**Old packets**
- Each connection has a tag that no earlier one on its ports had. A `connect` that finds a half-open
  record takes over its tag.
- A `connect` only gets its peer from an offer that has its tag. Until then, no packet but a
  refusal causes an event. A table only sends an offer or a refusal in answer to an open with that
  tag. It's only tested that this keeps out every connection that was over before the `connect`.
- A reset that reaches a `connect` with no peer shuts out its sender's tag for one packet lifetime,
  and nobody for longer. It's only tested that later calls leave it at that, and that the `connect`
  then finds a peer that has rebooted.
- A packet sent to a connection that's over is never delivered and causes no event. Unless it's an
  open, it changes nothing at all.
- An event or a delivery that a packet causes is for the connection whose ports and tag it was sent
  to. Once that has a peer, the packet has the peer's tag too, and the peer never changes.
- The packets from `data_header`, `receipt_header`, `close` and `abort` have their connection's
  ports and both its tags. An ended connection's handle can't send on, close or abort a later one.
- Once an opener's reset has reached a half-open record, its confirm isn't queued, so long as that
  comes within a packet lifetime.
- If any run of opens makes a half-open record, a reset that follows from some other tag doesn't end
  it or stop their confirms. With other calls or packets in between, that's only tested.
- A table holds no connection, even a half-open one, until it's ready. An ordinary one isn't until a
  quiet period has passed, and a restarted one isn't until a report succeeds.
- Resting ports rest for the whole quiet period, and no connection begins on them meanwhile. They
  start to rest when `receive` reports `closed`, or `abort` returns a reset. It's only tested that
  they rest after any other clean close, or after a timeout.

That's as far as one table can go. That the period is long enough to keep old packets out across a
reboot depends on both hosts and the wire, and is only tested.

**Restarts**
- Say that a host keeps one note on its disk, only replaces it with the latest, and only reports and
  restarts from the one on its disk. Then wherever its crashes fall, no two connections that it's
  handed from then on have the same ports and tag. A packet sent to a tag that it had before a
  restart is never delivered and causes no event. Unless it's an open, it changes nothing at all.
- That doesn't cover the peer: what it makes of old packets is only tested. So is restarting from an
  earlier note that's still allowed, or after an ordinary table has run.
- A table never begins more handshakes than its note covers. Only a new half-open record, or a
  `connect` that finds none, uses one, and only a report adds any. With none left, an open that has
  no half-open record changes nothing.
- A note reads back as it was written. One that's just been taken can be reported, and the table is
  then ready with a whole allowance. A report that's refused changes nothing. That damage is
  noticed, that other tables' notes are refused, and when a note is wanted, are only tested.

**At most once**
- A handshake enters the acceptance queue at most once, and only by a confirm with its tag.
- `connect` and `accept` never hand over the same ports and tag twice. Events and deliveries are
  only for connections that they've handed over. Each handle has its connection's own `slot`, which
  never changes.

**Floods and other connections**
- No open, and no packet without the tags of the connection or handshake on its ports, changes any
  established connection, causes an event or is delivered. Nor does `tick` change one.
- Whatever its tags, and however full the table is, a packet leaves connections on other ports as
  they were, along with their timers. So do `connect`, `accept`, `close` and `abort`. This leaves
  out half-open connections, since an open can push out the oldest.
- `next_due` only ends a connection whose own timer is due, and only returns none when none is due.
  `next_deadline` is no later than any connection is due.
- It's only tested that timers are set to the right times, and that `next_due` gives the right
  events: a timeout as `timed_out` and never `closed`, and a peer's close from before `accept`.

**A connect's limit,** which for a plain `connect` is the `timeout`
- Once its limit has passed and `next_due` has returned none, a connect is connected or has ended.
  From the tick that reaches the limit, no packet changes one that's still trying or gets an answer
  from it, and `next_due` sends nothing for it but a reset.
- While it's trying, nothing moves its limit, and `next_due` doesn't end it early. It's only tested
  that it retries, and that the limit has no effect once it's connected.
- A limit that's out of range fails with `BadLimit`, and changes nothing. With any other,
  `connect_within` succeeds just when `connect` would, and leaves other connections and their timers
  as they were. That they keep their timing from then on is only tested.

**The rest**
- If the table is ready and finds that it has room, `connect` succeeds on free ports, unless it
  needs allowance and has none. If it finds room, a good confirm to a listening port is queued,
  unless its sender's reset came first.
- That a handshake finishes is only tested. So are counting the room, answering an open, taking up
  an offer, and `accept` returning what's queued.
- Good data reaches an established connection that has been handed over, until its peer closes.
- `data_header` and `close` succeed just while our direction is open, and `receipt_header` from the
  end of the handshake to the end of the connection. `close` leaves the peer's direction as it was.
- While our direction is open, no packet closes it or ends the connection, short of a reset.
- `receive` only reports `closed` for the peer's close in the state `half_closed`, or for its
  acknowledgment of ours in `finishing`. It's only tested that those states are reached rightly.
- `listen` and `stop_listening` change whether their own port listens, and no other.
- `connect`, `accept`, `close`, `abort`, `tick`, `next_due` and `receive` never allocate.
- A packet reads back as it was written, and decoding never panics.

## What's checked at run time
- Indexes, counts, the stores' capacities, the settings' ranges and that the clock doesn't go back.
  A fault panics.

## What's only tested
- That old packets stay out across reboots and end no later handshake, that one `connect` leads to
  at most one connection at the peer, that it confirms for one `timeout` at most, that an offer is
  ignored once its reset has arrived, that crossed opens make one connection, that a clean close
  takes both ends, and that nothing waits forever.
  tests/chaos.tests has a referee watch two hosts, on one pair of ports or three, through loss,
  repeats, stragglers, floods, reboots that reuse their tags, and restarts from notes. It does so
  for connects with limits too, for hosts that stall and then receive before they ask what's due,
  and through outages and connections that outlast a reboot.
- The rest of the protocol, its timers, its limits and the order of its queues, against a plain
  version (tests/plain.tests) and simple models.
- That tags depend on every bit of the secret and of the flow (tests/forging.tests), and the hash
  tables' seeds on the secret. That this makes them hard to guess rests on SipHash.
- The full size, under a flood of ten million opens, both for an ordinary table and for a restarted
  one whose note the flood uses up, and 10,000 connects with limits of up to an hour
  (test/full_size.stet).
- That the restart example builds as shown, and repeats no tag when its runs overlap or are killed,
  and that the loop that sleeps sends each retry on time (test/readme.sh).
