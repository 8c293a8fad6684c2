// A bar shuts out the tag that a reset came from, for one packet lifetime.
//
// The reset may have overtaken its sender's offer or confirm, and those are gone by then. The bar
// can't last, since a host that reboots with the same secret may use the same tag again.

import ./halves { Halves }
import ./packet { Tag }
import ./settings { Settings }

pub type Bar { sender: Halves, last_microsecond: Halves }
  claim @last_microsecond.whole() <= 1 << 60

// Bars the sender of a reset that has just arrived.
pub fn Bar.new(tag: Tag, now: Duration, settings: Settings) -> Bar {
  claim result.tag() == tag and result.lasts_until() == now + settings.max_packet_lifetime

  last = now + settings.max_packet_lifetime
  Bar { sender: Halves(tag), last_microsecond: Halves(u64(last.micros())) }
}

pub fn Bar.tag(self) -> Tag { @sender.whole() }

// The last time at which it's in force.
pub fn Bar.lasts_until(self) -> Duration { Int(@last_microsecond.whole()) * 1us }

// Returns its tag, unless it has been lifted.
pub fn Bar.barred(self, now: Duration) -> Tag? {
  if now <= @lasts_until() { @tag() } else { none }
}
