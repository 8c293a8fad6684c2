// A plain version of the table, which keeps everything in lists and searches them from the start.
// A flow is just a number, here called a peer, and it's told each tag that it issues.

import conntable { Kind, Settings, State }

// The two local ports share a word of the table's bit set.
pub fn local_port(peer: u32) -> u16 { u16(2 + peer % 2) }

pub type News = connected | peer_closed | closed | refused | reset | timed_out

// What a call did. `send` is the kind, our tag and the peer's.
pub data Did { send: (Kind, u64, u64)? = none, news: News? = none, delivers: Bool = false }

pub data Tiny {
  peer: u32,
  tag: u64,
  since: Duration,
  openers: Set<u64> = Set(),           // Every tag that it has made its offer to.
  resets: List<(u64, Duration)> = [],  // Who has reset it since there were over two, and when.
}

pub data Full {
  peer: u32,
  state: State,
  tag: u64,
  peer_tag: u64,
  is_handed_over: Bool,
  owes_peer_closed: Bool = false,
  resets: List<(u64, Duration)> = [],  // Who reset it while it was opening, and when.
  offered_at: Duration = 0s,           // When it took up an offer.
  next_send: Duration = 0s,
  deadline: Duration? = none,
  retries: Int = 0,
}

// A note is just which table gave it, and how many handshakes that had begun.
pub data PlainNote { restarts: Int, begun: Int }

// `full` is in order of arrival, which is also the order of acceptance.
pub data Plain {
  settings: Settings,
  now: Duration = 0s,
  listening: Set<u16> = Set(),
  full: List<Full> = [],
  half_open: List<Tiny> = [],
  quiet: List<Tiny> = [],
  restarts: Int = 0,
  begun: Int = 0,
  first_note: PlainNote? = none,
  reported: PlainNote? = none,
}

fn Plain.period(self) -> Duration {
  @settings.max_packet_lifetime + @settings.timeout + @settings.max_packet_lifetime
}

pub fn Plain.is_ready(self) -> Bool {
  if @restarts == 0 { @now >= @period() } else { @reported is not none }
}

pub fn Plain.left(self) -> Int? {
  if @restarts > 0 and @reported is none { return 0 }
  note = try (@reported else @first_note)
  @settings.allowance - (@begun - note.begun)
}

pub fn Plain.take_note(edit self) -> PlainNote? {
  if @restarts == 0 and not @is_ready() { return none }
  note = PlainNote { restarts: @restarts, begun: @begun }
  if @first_note is none { @first_note = note }
  note
}

pub fn Plain.report(edit self, note: PlainNote) -> conntable.ReportError? {
  if note.restarts != @restarts { return :other_table }
  if @reported is some(last) and note.begun < last.begun { return :outdated }
  @reported = note
  none
}

fn Plain.has_room(self) -> Bool {
  @full.size < @settings.max_connections and @quiet.size < @settings.max_quiet
}

pub fn Plain.find(self, peer: u32) -> Int? { @full.find_where(full => full.peer == peer) }

fn Plain.ask(edit self, at: Int) {
  @full[at].deadline = @now + @settings.timeout
  (@full[at].next_send, @full[at].retries) = (@now + @settings.first_retry, 0)
}

pub fn Plain.refusal(self, peer: u32) -> conntable.ConnectError? {
  if not @is_ready() { return :starting }
  if @find(peer) is not none { return :in_use }
  if @quiet.any(tiny => tiny.peer == peer) { return :quiet }
  if not @has_room() { return :full }
  if @left() == 0 and not @half_open.any(tiny => tiny.peer == peer) { :needs_note } else { none }
}

pub fn Plain.connect(edit self, peer: u32, new_tag: u64, limit: Duration?) -> Did {
  known = @half_open.first_where(tiny => tiny.peer == peer)?.tag
  tag = known else new_tag
  if known is none { @begun += 1 }
  @half_open.retain(tiny => tiny.peer != peer)
  @full.push(Full { peer, state: :opening, tag, peer_tag: 0, is_handed_over: true })
  @ask(@full.size - 1)
  if limit is some(time) { @full[@full.size - 1].deadline = @now + time }
  Did { send: (:open, tag, 0) }
}

pub fn Plain.accept(edit self) -> u32? {
  edit full = try @full.first_where(full => not full.is_handed_over)
  (full.is_handed_over, full.owes_peer_closed) = (true, full.state is :peer_closed)
  full.peer
}

pub fn Plain.close(edit self, at: Int) -> Did {
  match @full[at].state {
    :established => @full[at].state = :closing
    :peer_closed => @full[at].state = :finishing
    else => return Did {}
  }

  @ask(at)
  Did { send: (:close, @full[at].tag, @full[at].peer_tag) }
}

pub fn Plain.abort(edit self, at: Int) -> Did {
  full = @full.remove(at)
  if full.state is :opening { return Did {} }
  @quiet.push(Tiny { peer: full.peer, tag: 0, since: @now })
  Did { send: (:reset, full.tag, full.peer_tag) }
}

// Returns all that falls due, with the peer that it's about.
pub fn Plain.tick(edit self, now: Duration) -> List<(u32, Did)> {
  @now = now
  period = @period()
  @half_open.retain(tiny => now - tiny.since <= period)
  @quiet.retain(tiny => now - tiny.since <= period)

  var done = List<(u32, Did)>()
  for at in reverse 0..@full.size {
    full = @full[at]
    if full.owes_peer_closed { done.push((full.peer, Did { news: :peer_closed })) }
    @full[at].owes_peer_closed = false
    if full.deadline is some(deadline) and now >= deadline {
      done.push(
        (full.peer, Did { ..@abort(at), news: if full.is_handed_over { :timed_out } else { none } })
      )
    } else if now >= full.next_send {
      if @retry(full) is some(kind) {
        done.push((full.peer, Did { send: (kind, full.tag, full.peer_tag) }))
      }

      @full[at].retries += 1
      @full[at].next_send = now + @settings.first_retry * (1 << min(full.retries + 1, 3))
      if full.deadline is none { @ask(at) }
    }
  }

  done
}

// Confirms last one timeout from the offer. A packet's lifetime later, probes take their place.
fn Plain.retry(self, full: Full) -> Kind? {
  waited = @now - full.offered_at
  if full.state != :confirming or waited < @settings.timeout { return question(full.state) }
  if waited >= @settings.timeout + @settings.max_packet_lifetime { :probe } else { none }
}

table question(state: State) -> Kind {
  :opening               => :open
  :confirming            => :confirm
  :closing or :finishing => :close
  else                   => :probe
}

// What a packet with the right tags does: the next state, or none for the end, a reply and news.
table transition(state: State, kind: Kind) -> (State?, Kind?, News?) {
  :opening     | :offer             => (:confirming, :confirm, none)
  :opening     | :confirm           => (:opening, :open, none)
  :opening     | _                  => (none, none, :refused)
  _            | :reset             => (none, none, :reset)
  _            | :offer             => (state, none, none)
  :confirming  | :confirm or :probe => (:established, :ack, :connected)
  :confirming  | _                  => (:established, none, :connected)
  _            | :confirm or :probe => (state, :ack, none)
  :established | :close             => (:peer_closed, :close_ack, :peer_closed)
  :closing     | :close             => (:finishing, :close_ack, :peer_closed)
  :half_closed | :close             => (none, :close_ack, :closed)
  _            | :close             => (state, :close_ack, none)
  :closing     | :close_ack         => (:half_closed, none, none)
  :finishing   | :close_ack         => (none, none, :closed)
  _            | _                  => (state, none, none)
}

// Whether, within a packet's lifetime, a reset came from another sender than the one before it.
fn Plain.has_new_resetter(self, full: Full) -> Bool {
  for at in 1..full.resets.size {
    (sender, heard) = full.resets[at]
    if sender != full.resets[at - 1].0 and @now - heard <= @settings.max_packet_lifetime {
      return true
    }
  }

  false
}

pub fn Plain.receive(
  edit self,
  peer: u32,
  kind: Kind,
  theirs: u64,
  ours: u64,
  new_tag: u64,
) -> Did {
  reset = if kind is :open | :offer | :refuse | :reset {
    Did {}
  } else {
    Did { send: (:reset, ours, theirs) }
  }

  if @find(peer) is some(at) {
    full = @full[at]
    if kind is :open {
      return match full.state {
        :opening => Did { send: (:offer, full.tag, theirs) }
        :confirming if theirs == full.peer_tag and @retry(full) == :confirm => Did {
          send: (:offer, full.tag, theirs),
        }
        :confirming => Did {}
        else => Did { send: (:probe, full.tag, full.peer_tag) }
      }
    }

    if full.state is :opening and kind is :reset and ours == full.tag {
      @full[at].resets.push((theirs, @now))
    }

    is_expected = if full.state is :opening {
      has_departed = full.resets.last() is some((sender, heard))
        and sender == theirs
        and @now - heard <= @settings.max_packet_lifetime
      kind is :refuse or (kind is :offer | :confirm and not has_departed)
    } else {
      theirs == full.peer_tag and kind != :refuse
    }

    if full.state is :opening and kind is :offer and @has_new_resetter(full) { return Did {} }
    return if is_expected and ours == full.tag { @advance(at, kind, theirs) } else { reset }
  }

  if @quiet.first_where(tiny => tiny.peer == peer) is some(tiny) {
    if ours == 0 or ours != tiny.tag { return reset }
    return if kind is :close { Did { send: (:close_ack, ours, theirs) } } else { Did {} }
  }

  if not @is_ready() { return reset }
  record = @half_open.first_where(tiny => tiny.peer == peer)
  known = record?.tag
  is_listening = @listening.has(local_port(peer))
  if kind is :open {
    if not is_listening { return Did { send: (:refuse, ours, theirs) } }
    if known is none and @left() == 0 { return Did {} }
    if known is none { @begun += 1 }
    var renewed = record else Tiny { peer, tag: new_tag, since: @now }
    renewed.since = @now
    renewed.openers.add(theirs)
    @half_open.retain(tiny => tiny.peer != peer)
    @half_open.push(renewed)
    if @half_open.size > @settings.max_half_open { _ = @half_open.remove(0) }
    return Did { send: (:offer, known else new_tag, theirs) }
  }

  if kind is :reset and known == ours { @reset_half_open(peer, theirs) }
  if kind != :confirm or known != ours { return reset }
  if record is some(tiny) and @resetters(tiny).has(theirs) { return reset }
  is_crowded = not @has_room() or @full.count(full => not full.is_handed_over) >= @settings.backlog
  if is_listening and is_crowded { return Did {} }
  @half_open.retain(tiny => tiny.peer != peer)
  if not is_listening { return reset }
  next_send = @now + @settings.keepalive
  @full.push(Full {
    peer,
    state: :established,
    tag: ours,
    peer_tag: theirs,
    is_handed_over: false,
    next_send,
  })

  Did { send: (:ack, ours, theirs) }
}

// Who has reset a half-open record within a packet's lifetime.
fn Plain.resetters(self, tiny: Tiny) -> Set<u64> {
  recent = tiny.resets.filter(((_, heard)) => @now - heard <= @settings.max_packet_lifetime)
  Set.of(recent.map(((sender, _)) => sender))
}

fn Plain.reset_half_open(edit self, peer: u32, sender: u64) {
  at = @half_open.find_where(tiny => tiny.peer == peer) else return
  is_over = if @half_open[at].openers.size <= 2 {
    @half_open[at].openers.has(sender)
  } else {
    @half_open[at].resets.push((sender, @now))
    @resetters(@half_open[at]).size > 1
  }

  if is_over { _ = @half_open.remove(at) }
}

fn Plain.advance(edit self, at: Int, kind: Kind, theirs: u64) -> Did {
  was = @full[at]
  (next, reply, news) = transition(was.state, kind)
  if next == :opening {
    return Did { send: reply.map(answer => (answer, was.tag, theirs)) }
  }

  if next is some(state) {
    edit full = @full[at]
    (full.state, full.peer_tag) = (state, theirs)
    if question(state) is :probe {
      (full.next_send, full.deadline) = (@now + @settings.keepalive, none)
    } else if was.state is :opening {
      (full.next_send, full.retries, full.offered_at) = (@now + @settings.first_retry, 0, @now)
    }
  } else {
    _ = @full.remove(at)
    if news == :closed {
      @quiet.push(Tiny { peer: was.peer, tag: was.tag, since: @now })
    }
  }

  is_peer_open = was.state is not :peer_closed | :finishing
  Did {
    send: reply.map(answer => (answer, was.tag, theirs)),
    news: if was.is_handed_over { news } else { none },
    delivers: was.is_handed_over and (kind is :receipt or (kind is :data and is_peer_open)),
  }
}
