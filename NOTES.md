# Notes

## Open questions
- SPEC.md names no protocol. This one is its own, and doesn't talk to TCP.
- SPEC.md doesn't say whether a clock survives a reboot. We assume that nothing does, so a new
  table has to wait before its first connection. With a clock or a counter that survived, it needn't.
- SPEC.md speaks of "the stated maximum packet lifetime" but states none, so the caller has to.
- SPEC.md doesn't say when a connection begins. We count from `connect`, or on the listening side
  from the half-open record. So if the opener aborts, and its reset is lost or slower than its
  confirm, `accept` can still return that connection. No data is delivered, and it ends when the
  peer resets the ack or a probe, or times out. A longer handshake would only move the gap, since
  the opener can abort just after whichever packet is the last.

## Rules that must always hold
1. A packet from an earlier connection is never accepted into a later one, even across a reboot, as
   long as no packet outlives the stated lifetime.
2. Each connection is handed to the application at most once.
3. A flood of unfinished handshakes never evicts an established connection.
4. A table's memory is fixed when it's made, and holds a hundred thousand half-open connections and
   as many recently closed ones.
5. Two ends that open at once get one connection, not two or none.
6. Closing my direction doesn't close yours, and I'm only told of a clean close if we both closed.
7. No connection waits forever on a peer that has gone or has forgotten it.

## Other rules
- Ports rest after a clean close, an abort or a timeout. They don't after a refusal or a reset from
  the peer, or after an attempt that never got an offer.
- While ports rest, `connect` fails and the peer's opens are ignored. So reconnecting from the same
  port just after the peer aborted can time out, and another port works at once.
- A quiet period is never cut short. At `max_quiet`, no connection begins until one is over.
- A half-open connection lasts one quiet period from its latest open, or until its opener resets it.
  If it's dropped before its confirm arrives, the opener sees `reset`, and the table doesn't try
  again by itself.
- When the acceptance queue or the table is full, a confirm is ignored, and the opener retries.
- All ports share one acceptance queue. A connection that ends in it is never handed over.
- Data for a connection that hasn't been accepted is dropped. A close is acknowledged, and reported
  by `next_due` after `accept`.
- Data that arrives after the peer's close is dropped. Receipts still get through.
- An open for a port where nobody listens is refused, unless that port is opening to the same peer.
- When opens cross, each side gets the connection from its own `connect`, and neither from `accept`.
  If the peer's handshake finished first, `connect` fails with `in_use`.
- A `connect` only pairs with a peer that answers its open. If a confirm gets there first, it opens
  again at once.
- A reset doesn't end a `connect` that has no peer yet, but that never pairs with its sender.
