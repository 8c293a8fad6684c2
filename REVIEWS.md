# Reviews

## 2027-01-07, at 5fa7161
One bug was found, and it's a narrow one. The settings below are the defaults, with a packet
lifetime of 2 seconds.

### Bug: a reset from an earlier connection ends a later handshake
It takes a server that reboots with the same secret, and a client that restarts from a note.

1. A client (host 1) and a server (host 2, secret `[2; 16]`, listening on 80) are ticked to 14 s.
   The client takes a note and reports it. It connects from port 5000, and the server accepts.
2. The server reboots as `Table(2, [2; 16], settings)`, and listens. 15 s pass, so it's ready. The
   client's connection has been idle, and is still established.
3. The client aborts. Hold back its reset, for any time within the packet lifetime.
4. The client restarts by `Table.from_note`, takes a note and reports it, and connects from 5000.
5. The server receives the open and returns an offer. It then receives the reset from step 3.
6. Deliver the offer, the client's confirm and the server's answer.

**The right answer:** the old reset changes nothing, the client is `connected`, and the server
accepts once. SPEC.md says that a packet from an earlier connection is never accepted into a later
one, and rules 1, 8 and 9 in NOTES.md say so across reboots and restarts. NOTES.md excuses meeting
the last attempt's half-open record, but this record is new: it began after both restarts. README.md
counts "reboots that reuse their tags" among what the package copes with.

**What it did:** the old reset took the server's `counts().half_open` from 1 to 0. The connect ended
as `reset`, and `accept` returned none. Without the old reset, or with a new secret in step 2, it
connects. The referee in tests/chaos.tests fails at its rule 8 too, given runs of this shape.

### For the owner to decide
README.md or NOTES.md allows each of these. Each was seen, and could hurt a user.
- **A long limit doesn't wait out a busy server.** On a perfect wire, fill the server's backlog and
  connect with a limit of 1 hour. If the server starts accepting at 9.3 s, the client is connected.
  If it starts at 9.5 s, the connect ends as `reset` at 12.6 s, though the server has had room for 3
  seconds. A server at `max_quiet` does the same to a limit of 30 s. The ticket says that a connect
  keeps trying until its limit. NOTES.md's open question covers this, but doesn't say that load
  alone is enough, with no loss and no reboot.
- **Crossed opens can give no connection, well within their limits.** Two ends that don't listen
  connect at once, with limits of 1 minute. One open arrives and its offer gets back, and the wire
  loses everything else for 11 s. One ends as `reset` at 12.6 s, and the other as `refused` at
  14.2 s. Rule 5 asks for one connection. This comes from the same open question.
- **A connect can ignore a live peer for its whole limit.** A's open reaches B, which listens, and
  A's confirm is lost. B connects to A with a limit of 1 hour, and its first open is lost. A aborts,
  B gets the reset, and A reboots with the same secret and listens. A is ready after 14 s and the
  wire is perfect, but B times out at 3,600 s.
- **A flood ends a connect, however long its limit.** With 100,000 other opens between its offer and
  its confirm, a connect with a limit of 1 hour ends as `reset` at once. With 99,999 it connects.

The bug and the third of these both need a secret that's used again. README.md's examples draw a new
one for each ordinary table, but "What it needs from you" doesn't ask for that.

### What else was tried, and was right
- README.md's three examples, from another project by `stet add`, with a note that was missing,
  good and cut short. The tests and test/full_size.stet pass.
- 30,000 runs of plain and crossed opens with long limits, and then closes, on a wire that delays,
  repeats and reorders but loses nothing. Each gave one connection and two clean closes.
- 1,500 runs of the referee with limits, outages, reboots and restarts from notes all together.
  With resets of half-open records let off, it found nothing more.
- Capacities of 1, timeouts of 1 microsecond and 47 days, an endless keepalive and first retry, and
  clocks at the 32-bit millisecond wrap and at 100,000 days.

### What's called proved
In a scratch copy, every claim was still proved after each of these slips, so README.md now says
that these jobs are only tested:
- A table that ignores opens and offers, and whose `accept` always returns none.
- `next_due` reporting a timeout as `closed`.
- A connection keeping its connect's deadline after it's connected.

README.md also said that a packet leaves every connection on other ports alone. That claim leaves
out half-open ones, which an open can push out.

## 2027-01-07, at b10169e
This review looked where the one above didn't. It found no new bug in the table, and one in
README.md. The code hasn't changed, so the bug above is still open. The settings are the same.

### Bug: `next_deadline()` doesn't say how long you can sleep
Tick a new table to 14 s, call `connect`, lose the open, and call `next_deadline()`.

**The right answer:** README.md's list of calls has it that this "says how long you can sleep if no
packet comes". The first retry is due in 200 ms, so that's how long.

**What it did:** it returned 14.2 s, which is the time to sleep *until*. Both are Durations, so a
loop that sleeps for that long compiles. That loop sent none of its eight retries, and its connect
ended as `timed_out` 14.2 s after the call. The comment in conntable.stet and the tests take it as a
time, so it may only be README.md that's wrong. Neither its examples nor the demo show the call.

### For the owner to decide
README.md or NOTES.md names or allows each of these. Each was seen, and could hurt a user.
- **README.md's restart example repeats a tag if it's run twice at once.** In 100 of 100 pairs, both
  runs read the same note and opened with the same tag on the same ports, with no warning. README.md
  says "one table at a time", but nothing in the example sees to that, and short-lived clients can
  easily overlap. A note that's used again does real harm: a server that was restarted twice from
  one note accepted the same connection twice, and delivered the same data packet both times.
- **One tag that's seen lets its ports be forged for as long as the notes last.** A stranger sees
  one offer to a client, and gets an offer for an open of its own. After a restart from a note,
  123,456 other opens and a year, it gets another. The client's tag has moved on as far as its own.
  Without seeing the wire again, it forged the client's handshake at the first guess, on a server
  that was then idle. `accept` returned it as the client's, and its data was delivered. README.md
  says that tags don't stop "someone who can read the wire", but not that once is enough.
- **A server that closes over 7,100 connections a second stops taking any, for seconds at a time.**
  With 10,000 clean connections a second, it reached `max_quiet` at 10 s. Over 28 s it ignored
  80,000 of 280,000 confirms. Its own `connect` failed as `full`, while it had no connection at all.
- **A restarted client can be reset while its dead attempt is accepted.** The client restarts from
  a note with its confirm in flight, and connects again with a limit of 1 hour. The new open
  overtakes the old confirm. `accept` returns the dead attempt, and the new connect ends as `reset`.
- **A clean close can end as `reset` at the server.** The client is told `closed` and restarts from
  a note, and its last `close_ack` is lost. It then resets the server's retry.
- **A stalled `connect` can make two connections at its peer.** The server accepts, its ack is lost,
  and it reboots with the same secret and connects back on the same ports. The client has been
  stalled for 14 s. It ticks, and takes the open and then the confirm before it calls `next_due`.
  Both ends are `connected`, 4 s after the client's timeout. With a limit of 10 s the open is
  ignored. README.md asks for `next_due` after each tick, but doesn't say before `receive`.

### What else was tried, and was right
All of it was from another project, by `stet add`.
- 30,000 runs of three hosts that connect to each other and to themselves, on ports 0 and 65535.
  They only woke for a packet, a call or `next_deadline`, at any microsecond. Each host had its own
  retries and keepalive, and lifetimes ran from 1 ms to 30 s. In the 10,000 runs with no loss, every
  connection closed cleanly. The rest had loss, aborts, small capacities, timeouts shorter than the
  lifetime, restarts from notes and reboots with new secrets. No data reached a wrong connection,
  no slot was shared, every connect that timed out did so on time, and nothing was left at the end.
- Three million steps of arbitrary packets with real tags, between two tables. No exchange went on
  for more than 8 packets.
- Floods from 135 patterns of hosts and ports, at 77 to 282 ns an open. Ten million half-open
  records under 50 million opens, in 750 MB, and all expired by one tick.
- The restart example 300 times in a row, 600 times killed at a random moment, and with its note
  behind a link. No note was damaged, and no tag that it printed came again.
- The wire with no delay, a day's delay and chances outside 0 to 1. In this package, the demo gave
  the same story in 200 runs, and the tests and test/full_size.stet pass.
