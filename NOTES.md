# Notes

## Rules that must always hold
1. As long as no packet outlives the stated lifetime, a packet from an earlier connection is never
   accepted into a later one, even across a reboot. Nor is one from before a crash, wherever that
   falls, even between storing a restart note and reporting it.

   No packet from an earlier connection ends a later handshake either, even if either host reuses
   its secret. The one exception is a restarted host that meets its last attempt's half-open record.
   That includes an older reset that ends such a record, after three tags have opened it.

   This rule and rules 2 to 7 hold however quickly and often either end restarts, and when a flood
   uses up a note.
2. Each connection is handed to the application at most once. One connect makes at most one
   connection at its peer, however long the caller stalls, and in whatever order it makes its calls
   after a tick.
3. A flood of unfinished handshakes never evicts an established connection.
4. A table's memory is fixed when it's made, and holds a hundred thousand half-open connections and
   as many recently closed ones. With the default settings it's within 12 MB.
5. Two ends that open at once get one connection, not two or none.
6. Closing my direction doesn't close yours, and I'm only told of a clean close if we both closed.
7. No connection waits forever on a peer that has gone or has forgotten it.
8. A connect is never still trying after its limit. For a plain `connect`, that's the `timeout`.
9. One connect's limit changes no other connection's timing.
10. A connect never pairs with an attempt that reset it. But it does connect to that peer once it's
    ready again, even if it has rebooted with the same secret.
11. A connect confirms for one `timeout` at most, whatever its limit.

## Other rules
- A connection begins at `connect`, or on the listening side with the half-open record. So if the
  opener aborts or restarts, `accept` can still return that connection, unless a reset beats its
  confirm. It ends when the peer resets the ack or a probe, or times out.
- A half-open connection lasts one quiet period from its latest open, or until its opener resets it.
  If it's dropped before its confirm arrives, the opener sees `reset`, and the table doesn't try
  again by itself.
- A half-open record knows its openers by their tags, and ignores a reset from any other. It has
  room for two. Once a third has opened it, a reset leaves it in place, and only stops its own
  sender's confirm, for one packet lifetime. A reset from another sender in that time ends it.
- When the acceptance queue or the table is full, a confirm is ignored, and the opener retries.
- All ports share one acceptance queue. A connection that ends in it is never handed over.
- Data for a connection that hasn't been accepted is dropped. A close is acknowledged, and reported
  by `next_due` after `accept`.
- Data that arrives after the peer's close is dropped. Receipts still get through.
- An open for a port where nobody listens is refused, unless that port is opening to the same peer.
- When opens cross, each side gets the connection from its own `connect`, and neither from `accept`.
  If the peer's handshake finished first, `connect` fails with `in_use`.
- If a peer's confirm reaches a `connect` before any offer has, the `connect` opens again at once.
- A reset doesn't end a `connect` that has no peer yet, but that takes no offer with its sender's
  tag for one packet lifetime. If another attempt of the peer's resets it too, it takes no offer at
  all for that long, and retries.
- A connect's limit needn't be a whole number of milliseconds.
- A restarted host that meets its last attempt's half-open record can be reset if that attempt's
  confirm or reset reaches the record before the new confirm does.
- A restarted table has no allowance left, and wants a note, until its first report.
- The note that a table was made from is another table's, so reporting it is refused. A table knows
  its own notes by their host, their secret and what they cover, so two tables that were made and
  used alike give the same notes.
- The last reported note can still be used after an ordinary table has run, even one with the same
  secret, unless a note of that table's was reported.
- A report that's wrong in several ways is refused as damaged first, and then as another table's.
- A note that has counted past 2^62 handshakes can't be restarted from, and is refused as damaged.
  That takes over two billion restarts.
