// The state machine of one connection that has a full record.
//
// A handshake is open, offer, confirm and ack. An end takes its peer's tag only from a packet that
// echoes its own, so never from an open, which could be of any age. It does that once, and from
// then on heeds only packets that have both tags.

import ./packet { Kind, Packet, Tag, no_tag }
import ./settings { Settings }

// `asks` is what a state sends until it's answered. Those that ask with a probe are at rest, and
// only send one after a long silence.
pub table State | asks: Kind {
  opening       | :open     // We don't have a peer yet.
  confirming    | :confirm  // We've taken up an offer.
  established   | :probe
}

pub type Ending = refused | reset | timed_out

pub type Change = connected | ended(Ending)

// What the table should do about a packet.
pub data Reaction { reply: Kind? = none, change: Change? = none }

// What the table should do about a link's timer.
pub type Alarm = nothing | send(Kind) | give_up

// The link has asked something, and has had no answer yet.
type Wait { give_up_at: Duration, retry_delay: Duration }

pub type Link {
  pub readonly state: State,
  pub readonly tag: Tag,
  pub readonly peer_tag: Tag,
  pub is_queued: Bool = false,
  pub readonly due: Duration = 0s,
  wait: Wait? = none,
}

pub fn Link.opening(tag: Tag, now: Duration, settings: Settings) -> Link {
  var link = Link { state: :opening, tag, peer_tag: no_tag }
  link.begin_wait(now, settings)
  link
}

// The link for a half-open connection whose peer has confirmed.
pub fn Link.queued(tag: Tag, peer_tag: Tag, now: Duration, settings: Settings) -> Link {
  Link { state: :established, tag, peer_tag, is_queued: true, due: now + settings.keepalive }
}

pub fn Link.has_peer(self) -> Bool { @state is not :opening }

// Whether a packet was sent to this connection, and not to another between the same endpoints.
pub fn Link.owns(self, packet: Packet) -> Bool {
  if packet.to_tag != @tag { return false }
  if not @has_peer() { return packet.kind is :offer | :confirm | :refuse }
  packet.from_tag == @peer_tag and packet.kind is not :open | :refuse
}

pub fn Link.hear(edit self, packet: Packet, now: Duration, settings: Settings) -> Reaction {
  require @owns(packet)

  had_peer = @has_peer()
  reaction = if had_peer { @hear_peer(packet.kind) } else { @hear_first_answer(packet) }
  if @state.asks is :probe {
    @wait = none
    @due = now + settings.keepalive
  } else if not had_peer {
    // A confirm starts its retries afresh, but keeps the open's deadline. The quiet period relies
    // on a whole handshake ending within one timeout.
    @retry_after(settings.first_retry, now)
  }

  reaction
}

// Runs the link's timer, and moves `due` past `now` unless it's time to give up.
pub fn Link.ring(edit self, now: Duration, settings: Settings) -> Alarm {
  if now < @due { return :nothing }

  if @wait is some(wait) {
    if now >= wait.give_up_at { return :give_up }
    @retry_after(min(2 * wait.retry_delay, 8 * settings.first_retry), now)
  } else {
    @begin_wait(now, settings)
  }

  :send(@state.asks)
}

fn Link.begin_wait(edit self, now: Duration, settings: Settings) {
  @wait = Wait { give_up_at: now + settings.timeout, retry_delay: settings.first_retry }
  @retry_after(settings.first_retry, now)
}

fn Link.retry_after(edit self, delay: Duration, now: Duration) {
  edit wait = @wait else panic("only a link that's waiting retries")
  wait.retry_delay = delay
  @due = min(now + delay, wait.give_up_at)
}

fn Link.hear_peer(edit self, kind: Kind) -> Reaction {
  if kind is :offer { return Reaction {} }

  // A handshake that's reset doesn't start again by itself. The ack may have been lost, and the
  // peer's application would then be handed this connection twice.
  if kind is :reset { return Reaction { change: :ended(:reset) } }

  // The peer sends nothing else until it has the connection, so any of it can stand for an ack.
  change: Change? = if @state is :confirming { :connected } else { none }
  @state = :established
  Reaction { reply: if kind is :confirm | :probe { :ack } else { none }, change }
}

fn Link.hear_first_answer(edit self, packet: Packet) -> Reaction {
  if packet.kind is :refuse { return Reaction { change: :ended(:refused) } }

  @peer_tag = packet.from_tag
  if packet.kind is :offer {
    @state = :confirming
    return Reaction { reply: :confirm }
  }

  // Both ends opened, and the peer has confirmed the offer that we made it.
  @state = :established
  Reaction { reply: :ack, change: :connected }
}
