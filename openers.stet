// Whose resets a half-open record heeds.
//
// A table that has rebooted may offer a tag again while an old connection's peer still has it. So a
// reset with the record's tag only counts if it's from a tag that the offer has gone to.

import ./packet { Tag, no_tag }
import ./settings { Settings }

pub type Openers =
  // The tags that have opened the record. A single one is there twice.
  | known(Halves, Halves)
  // Strays can bring any number of tags, and then any reset may be an opener's. So the record keeps
  // who last reset it instead, and the microsecond by which that sender's confirms are gone.
  | crowd(Halves, Halves)

pub fn Openers.new(first: Tag) -> Openers { :known(Halves(first), Halves(first)) }

pub fn Openers.hear_open(edit self, tag: Tag) {
  :known(first, second) = self else return
  if tag == first.whole() or tag == second.whole() { return }
  self = if first == second {
    :known(first, Halves(tag))
  } else {
    :crowd(Halves(no_tag), Halves(0))
  }
}

// Returns whether the record has to end.
pub fn Openers.hear_reset(edit self, tag: Tag, now: Duration, settings: Settings) -> Bool {
  if self is :known(first, second) { return tag == first.whole() or tag == second.whole() }

  // Only one connection can be from before our reboot, so one of two senders was an opener.
  if @barred(now) is some(earlier) and earlier != tag { return true }

  gone_at = u64((now + settings.max_packet_lifetime).micros()) + 1
  self = :crowd(Halves(tag), Halves(gone_at))
  false
}

// Returns the tag whose reset may have overtaken its confirm. That can't last, since a host that
// reboots may open with the same tag again.
pub fn Openers.barred(self, now: Duration) -> Tag? {
  :crowd(sender, gone_at) = self else return none
  if u64(now.micros()) < gone_at.whole() { sender.whole() } else { none }
}

// Whether this tag may have opened the record.
pub spec fn Openers.may_have(self, tag: Tag) -> Bool {
  if self is :known(first, second) { tag == first.whole() or tag == second.whole() } else { true }
}

// Whether the record knows of no open from this tag, and bars nobody.
pub spec fn Openers.is_safe_from(self, tag: Tag, now: Duration) -> Bool {
  if self is :known(_, _) { not @may_have(tag) } else { @barred(now) is none }
}

// A u64's alignment would pad each Openers, and take the default table past 12 MB in some builds.
data Halves { high: u32, low: u32 }

fn Halves.new(whole: u64) -> Halves {
  claim result.whole() == whole

  Halves { high: u32(whole >> 32), low: u32.wrap(whole) }
}

fn Halves.whole(self) -> u64 { u64(@high) * (1 << 32) + @low }
