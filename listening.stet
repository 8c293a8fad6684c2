// The listening side's handshake, from an open to the confirm that puts it in the acceptance queue.
// Until then a connection has only a half-open record.

part of conntable

// A half-open record makes its offer to any open, so an old open can't disturb a new handshake.
// It never resends its offer either, which would multiply a flood of opens with forged senders.
fn Table.answer_open(edit self, flow: Flow, open: Packet) -> Packet? {
  proved require @is_ready() and @links.get(flow) is none and @quiet.get(flow) is none

  if not @is_listening(flow.local_port) { return open.reply(:refuse) }

  if @half_open.find(flow) is some(slot) {
    @half_open.renew(slot)
    @half_open.at(slot).hear_open(open.from_tag)
    return offer(open, @half_open.at(slot).tag())
  }

  if not @has_allowance() { return none }

  if @half_open.is_full() { @half_open.remove_oldest() }
  tag = @tags.issue(flow)
  _ = @half_open.add(flow, HalfOpen(tag, open.from_tag))
  offer(open, tag)
}

fn offer(open: Packet, tag: Tag) -> Packet { Packet { ..open.reply(:offer), from_tag: tag } }

fn Table.answer_confirm(edit self, flow: Flow, confirm: Packet) -> Packet? {
  proved require @is_ready() and @links.get(flow) is none and @quiet.get(flow) is none

  slot = @half_open.find(flow) else return confirm.reply(:reset)
  if @half_open.at(slot).tag() != confirm.to_tag { return confirm.reply(:reset) }
  if @half_open.at(slot).barred(@now) == confirm.from_tag { return confirm.reply(:reset) }
  if not @is_listening(flow.local_port) {
    @half_open.remove(slot)
    return confirm.reply(:reset)
  }

  // The peer will confirm again, and there may be room by then.
  if @links.queue_size >= @settings.backlog or not @has_room() { return none }

  @half_open.remove(slot)
  _ = @add_link(flow, Link.queued(confirm.to_tag, confirm.from_tag, @now, @settings))
  confirm.reply(:ack)
}

// If the peer took up our offer and then gave up, its confirm may still be on the way, and mustn't
// get in.
fn Table.withdraw_offer(edit self, flow: Flow, reset: Packet) {
  slot = @half_open.find(flow) else return
  if @half_open.at(slot).tag() != reset.to_tag { return }
  if @half_open.at(slot).hear_reset(reset.from_tag, @now, @settings) { @half_open.remove(slot) }
}

fn Table.take_half_open(edit self, flow: Flow) -> Tag? {
  slot = try @half_open.find(flow)
  tag = @half_open.at(slot).tag()
  @half_open.remove(slot)
  tag
}
