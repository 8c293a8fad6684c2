# Notes

## Open questions
- SPEC.md names no protocol. This one is its own, and doesn't talk to TCP.
- SPEC.md doesn't say whether a clock survives a reboot. We assume that nothing does, so a new
  table has to wait before its first connection. With a clock or a counter that survived, it needn't.
- SPEC.md speaks of "the stated maximum packet lifetime" but states none, so the caller has to.

## Rules that must always hold
1. A packet from an earlier connection is never accepted into a later one, even across a reboot, as
   long as no packet outlives the stated lifetime.
2. Each connection is handed to the application at most once.
3. A flood of unfinished handshakes never evicts an established connection.
4. A table's memory is fixed when it's made, and holds a hundred thousand half-open connections and
   as many recently closed ones.
5. Two ends that open at once get one connection, not two or none.
6. Closing my direction doesn't close yours, and I'm only told of a clean close if we both closed.
7. No connection waits forever on a peer that has gone or has forgotten it.
