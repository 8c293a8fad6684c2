// The state machine of one connection that has a full record.
//
// A handshake is open, offer, confirm and ack. An end takes its peer's tag only from a packet that
// echoes its own, so never from an open, which could be of any age. It does that once, and from
// then on heeds only packets that have both tags.

import ./packet { Kind, Packet, Tag, no_tag }

pub type State =
  | opening     // We've sent an open, and don't have a peer yet.
  | confirming  // We've taken up an offer.
  | established

pub type Ending = refused | reset

pub type Change = connected | ended(Ending)

// What the table should do about a packet.
pub data Reaction { reply: Kind? = none, change: Change? = none }

pub type Link {
  pub readonly state: State,
  pub readonly tag: Tag,
  pub readonly peer_tag: Tag,
  pub is_queued: Bool = false,
}

pub fn Link.opening(tag: Tag) -> Link { Link { state: :opening, tag, peer_tag: no_tag } }

// The link for a half-open connection whose peer has confirmed.
pub fn Link.queued(tag: Tag, peer_tag: Tag) -> Link {
  Link { state: :established, tag, peer_tag, is_queued: true }
}

pub fn Link.has_peer(self) -> Bool { @state is not :opening }

// Whether a packet was sent to this connection, and not to another between the same endpoints.
pub fn Link.owns(self, packet: Packet) -> Bool {
  if packet.to_tag != @tag { return false }
  if not @has_peer() { return packet.kind is :offer | :confirm | :refuse }
  packet.from_tag == @peer_tag and packet.kind is not :open | :refuse
}

pub fn Link.hear(edit self, packet: Packet) -> Reaction {
  require @owns(packet)

  if not @has_peer() { return @hear_first_answer(packet) }
  if packet.kind is :offer { return Reaction {} }

  // A handshake that's reset doesn't start again by itself. The ack may have been lost, and the
  // peer's application would then be handed this connection twice.
  if packet.kind is :reset { return Reaction { change: :ended(:reset) } }

  // The peer sends nothing else until it has the connection, so any of it can stand for an ack.
  change: Change? = if @state is :confirming { :connected } else { none }
  @state = :established
  Reaction { reply: if packet.kind is :confirm { :ack } else { none }, change }
}

fn Link.hear_first_answer(edit self, packet: Packet) -> Reaction {
  if packet.kind is :refuse { return Reaction { change: :ended(:refused) } }

  @peer_tag = packet.from_tag
  if packet.kind is :offer {
    @state = :confirming
    return Reaction { reply: :confirm }
  }

  // Both ends opened, and the peer has confirmed the offer that we made it.
  @state = :established
  Reaction { reply: :ack, change: :connected }
}
