// The state machine of one connection that has a full record.
//
// A handshake is open, offer, confirm and ack. An end takes its peer's tag only from the answer to
// a packet of its own: an offer for its open, or a confirm for its half-open record's offer. It
// does that once, and from then on heeds only packets that have both tags.

import ./bar { Bar }
import ./packet { Kind, Packet, Tag }
import ./settings { Settings }

// `asks` is what a state sends until it's answered. Those that ask with a probe are at rest, and
// only send one after a long silence.
pub table State | asks: Kind {
  opening       | :open     // We don't have a peer yet.
  confirming    | :confirm  // We've taken up an offer.
  established   | :probe
  closing       | :close  // We've closed our direction, and the peer hasn't acknowledged that.
  half_closed   | :probe  // It has, and its own direction is still open.
  peer_closed   | :probe  // Only the peer has closed.
  finishing     | :close  // Both have closed, and the peer hasn't acknowledged ours.
}

pub type Ending = closed | refused | reset | timed_out

pub type Change = connected | peer_closed | ended(Ending)

// What the table should do about a packet.
pub data Reaction { reply: Kind? = none, change: Change? = none }

// What the table should do about a link's timer.
pub type Alarm = nothing | report_peer_closed | send(Kind) | give_up

// The link has asked something, and has had no answer yet.
type Wait { give_up_at: Duration, retry_delay: Duration }

// What a link knows of its peer.
type Peer =
  | unknown               // It has none yet, and nobody has reset it.
  | departed(Departures)  // It has none yet, and some attempt of the peer's has reset it.
  | paired(Pairing)

// The ports of an attempt that resets us then rest for a quiet period. So there's only a second if
// its host restarts, or if our limit is longer than that, and a link only keeps the latest.
type Departures {
  latest: Bar,
  // The earliest that we can take up an offer. By then, the earlier attempts' packets are gone.
  offers_from: Duration,
}

// The peer's tag, and when we took it from an offer or a confirm.
type Pairing { tag: Tag, since: Duration }

pub type Link {
  pub readonly state: State,
  pub readonly tag: Tag,
  peer: Peer,
  pub readonly is_queued: Bool = false,
  is_close_unreported: Bool = false,
  pub readonly due: Duration = 0s,
  wait: Wait? = none,
}
  claim (@peer is :paired(_)) == (@state is not :opening)
  // A connection keeps its tag and its first peer for life, and never goes back in the queue.
  claim every pub method {
    @tag == old @tag
      and (if old @has_peer() { @has_peer() and @peer_tag() == old @peer_tag() })
      and (if @is_queued { old @is_queued })
  }
  // Rule 8: every handshake has a limit, and the link is due by then.
  claim if @is_connecting() { @wait is some(wait) and @due <= wait.give_up_at }
  claim every pub method {
    if @is_connecting() { old @is_connecting() and @limit_at() == old @limit_at() }
  }

pub spec fn Link.limit_at(self) -> Duration? {
  if @is_connecting() { @wait?.give_up_at } else { none }
}

// Whether it would take up any peer's offer, from a given time until its limit.
pub spec fn Link.is_open_by(self, time: Duration) -> Bool {
  (if @peer is :departed(departures) { departures.offers_from <= time }) and every offer: Packet {
    every later: Duration {
      if offer.kind is :offer
          and offer.to_tag == @tag
          and later >= time
          and not @is_past_limit(later) {
        @owns(offer, later)
      }
    }
  }
}

// The limit stands in for the timeout, in the handshake alone.
pub fn Link.opening(tag: Tag, now: Duration, settings: Settings, limit: Duration) -> Link {
  wait = Wait { give_up_at: now + limit, retry_delay: settings.first_retry }
  due = min(now + wait.retry_delay, wait.give_up_at)
  Link { state: :opening, tag, peer: :unknown, due, wait }
}

// The link for a half-open connection whose peer has confirmed.
pub fn Link.queued(tag: Tag, peer_tag: Tag, now: Duration, settings: Settings) -> Link {
  peer = Peer.paired(Pairing { tag: peer_tag, since: now })
  Link { state: :established, tag, peer, is_queued: true, due: now + settings.keepalive }
}

pub fn Link.has_peer(self) -> Bool { @state is not :opening }

pub fn Link.peer_tag(self) -> Tag? {
  if @peer is :paired(pairing) { pairing.tag } else { none }
}

pub fn Link.can_send(self) -> Bool { @state is :established | :peer_closed }

pub fn Link.is_connecting(self) -> Bool {
  claim result == (@state is :opening | :confirming)

  // Each data packet asks this, and it compiles to one comparison where the pattern takes two.
  Int(@state) < Int(State.established)
}

// Whether it's too late for any packet, even if its timer has yet to ring.
pub fn Link.is_past_limit(self, now: Duration) -> Bool {
  @is_connecting() and @wait is some(wait) and now >= wait.give_up_at
}

// Rule 11: a quiet period only outlasts one timeout of confirming. After that the peer may have
// rebooted and reused its tag, so a link that a long limit keeps going mustn't confirm or offer.
fn Link.confirm_deadline(self, settings: Settings) -> Duration? {
  if @state is :confirming and @peer is :paired(pairing) {
    pairing.since + settings.timeout
  } else {
    none
  }
}

pub fn Link.has_stopped_confirming(self, now: Duration, settings: Settings) -> Bool {
  @confirm_deadline(settings) is some(deadline) and now >= deadline
}

fn Link.are_confirms_gone(self, now: Duration, settings: Settings) -> Bool {
  @confirm_deadline(settings) is some(deadline) and now >= deadline + settings.max_packet_lifetime
}

// Whether a packet that the link owns should go on to the transport. Nothing does before the
// application has the connection, and no data does after the peer has closed.
pub fn Link.delivers(self, kind: Kind) -> Bool {
  if @is_queued { return false }
  kind is :receipt or (kind is :data and @state is not :peer_closed | :finishing)
}

// Takes the link out of the acceptance queue, and returns whether its timer should ring at once.
// That's how the application hears of a close that came while it had no connection to hear it by.
pub fn Link.accept(edit self) -> Bool {
  require @is_queued

  @is_queued = false
  @is_close_unreported = @state is :peer_closed
  @is_close_unreported
}

pub fn Link.close(edit self, now: Duration, settings: Settings) {
  require @can_send()

  @state = if @state is :established { :closing } else { :finishing }
  @begin_wait(now, settings)
}

// Whether a packet was sent to this connection, and not to another between the same endpoints.
// One that's past its limit owns none.
pub fn Link.owns(self, packet: Packet, now: Duration) -> Bool {
  if packet.to_tag != @tag or @is_past_limit(now) { return false }
  if @peer is :paired(pairing) {
    return packet.from_tag == pairing.tag and packet.kind is not :open | :refuse
  }

  match packet.kind {
    :offer | :confirm => @barred(now) != packet.from_tag
    :refuse | :reset => true
    else => false
  }
}

fn Link.barred(self, now: Duration) -> Tag? {
  if @peer is :departed(departures) { departures.latest.barred(now) } else { none }
}

pub fn Link.hear(edit self, packet: Packet, now: Duration, settings: Settings) -> Reaction {
  proved require @owns(packet, now)

  // Nothing that the peer sends closes our direction, short of a reset. And an ending is only clean
  // once we've closed too.
  claim if old @can_send() { @can_send() }
  claim if old @can_send() and result.change is some(:ended(ending)) { ending is :reset }

  // Rule 10: a reset ends the link. If that has no peer yet, it won't pair with the reset's sender,
  // for as long as any of that one's packets can last.
  claim if packet.kind is :reset {
    result.change == :ended(:reset)
      or (not @has_peer() and every later: Duration {
        if later <= now + settings.max_packet_lifetime {
          not @owns(Packet { ..packet, kind: :confirm }, later)
            and not @owns(Packet { ..packet, kind: :offer }, later)
        }
      })
  }

  // Rule 10: if it forgets such a sender, it pairs with nobody for a packet's lifetime.
  claim if old @peer is :departed(before) and not @has_peer() {
    @peer is :departed(after)
      and (after.latest.tag() == before.latest.tag()
        or after.offers_from == now + settings.max_packet_lifetime + 1us)
  }

  claim if old @peer is :departed(before) and now < before.offers_from { not @has_peer() }

  // Rule 10: whatever it hears, it's open to any peer's offer once a packet's lifetime has passed.
  claim if not old @has_peer()
      and not @has_peer()
      and (old self).is_open_by(now + settings.max_packet_lifetime + 1us) {
    @is_open_by(now + settings.max_packet_lifetime + 1us)
  }

  had_peer = @has_peer()
  reaction = if had_peer {
    @hear_peer(packet.kind)
  } else {
    @hear_first_answer(packet, now, settings)
  }

  if @state.asks is :probe {
    @wait = none
    @due = now + settings.keepalive
  } else if @has_peer() and not had_peer {
    // A confirm starts its retries afresh, but keeps the open's deadline.
    @retry_after(settings.first_retry, now)
  }

  reaction
}

// Runs the link's timer, which may ring before the link is due.
pub fn Link.ring(edit self, now: Duration, settings: Settings) -> Alarm {
  // A timer that rings early neither moves the link on nor ends it.
  claim if now < old @due {
    @due == old @due and result is :nothing | :report_peer_closed
  }

  if replace(edit @is_close_unreported, false) { return :report_peer_closed }
  if now < @due { return :nothing }

  if @wait is some(wait) {
    if now >= wait.give_up_at { return :give_up }
    @retry_after(min(2 * wait.retry_delay, 8 * settings.first_retry), now)
  } else {
    @begin_wait(now, settings)
  }

  if not @has_stopped_confirming(now, settings) { return :send(@state.asks) }

  // A probe finds out whether a confirm got through, and can't make a connection. One that overtook
  // a confirm would be reset though that succeeds, so it waits until they're all gone.
  if @are_confirms_gone(now, settings) { :send(:probe) } else { :nothing }
}

fn Link.begin_wait(edit self, now: Duration, settings: Settings) {
  proved require not @is_connecting()

  @wait = Wait { give_up_at: now + settings.timeout, retry_delay: settings.first_retry }
  @retry_after(settings.first_retry, now)
}

fn Link.retry_after(edit self, delay: Duration, now: Duration) {
  edit wait = @wait else panic("only a link that's waiting retries")
  wait.retry_delay = delay
  @due = min(now + delay, wait.give_up_at)
}

fn Link.hear_peer(edit self, kind: Kind) -> Reaction {
  if kind is :offer { return Reaction {} }

  // A handshake that's reset doesn't start again by itself. The ack may have been lost, and the
  // peer's application would then be handed this connection twice.
  if kind is :reset { return Reaction { change: :ended(:reset) } }

  reply: Kind? = if kind is :confirm | :probe { :ack } else { none }

  // The peer sends nothing else until it has the connection, so any of it can stand for an ack. A
  // close that has overtaken the ack does no more than that, since it will be sent again.
  if @state is :confirming {
    @state = :established
    return Reaction { reply, change: :connected }
  }

  match kind {
    :close => Reaction { reply: :close_ack, change: @hear_close() }
    :close_ack => Reaction { change: @hear_close_ack() }
    else => Reaction { reply }
  }
}

fn Link.hear_close(edit self) -> Change? {
  match @state {
    :established => @state = :peer_closed
    :closing => @state = :finishing
    :half_closed => return :ended(:closed)
    else => return none
  }

  :peer_closed
}

fn Link.hear_close_ack(edit self) -> Change? {
  if @state is :closing { @state = :half_closed }
  if @state is :finishing { :ended(:closed) } else { none }
}

fn Link.hear_first_answer(
  edit self,
  packet: Packet,
  now: Duration,
  settings: Settings,
) -> Reaction {
  proved require not @has_peer()

  if packet.kind is :refuse { return Reaction { change: :ended(:refused) } }

  // A peer took up our offer and then gave up, so its confirm mustn't connect us. We carry on,
  // since the reset could also be for a connection that had our tag before a reboot.
  if packet.kind is :reset {
    @peer = :departed(@departures_with(Bar(packet.from_tag, now, settings), now))
    return Reaction {}
  }

  // Both ends opened. But our tag may have been on offer before we did, so this confirm may be from
  // a connection that was over by then. If its sender is still there, it'll answer an open.
  if packet.kind is :confirm { return Reaction { reply: :open } }

  // This offer may be from a peer that has departed. One that's still there will answer a retry.
  if @peer is :departed(departures) and now < departures.offers_from { return Reaction {} }

  (@state, @peer) = (:confirming, :paired(Pairing { tag: packet.from_tag, since: now }))
  Reaction { reply: :confirm }
}

// A bar on a new sender replaces the last one's, so nobody's offer is taken while it lasts.
fn Link.departures_with(self, latest: Bar, now: Duration) -> Departures {
  :departed(earlier) = @peer else return Departures { latest, offers_from: now }
  if earlier.latest.tag() == latest.tag() { return Departures { ..earlier, latest } }
  Departures { latest, offers_from: latest.lasts_until() + 1us }
}
