// A half-open record: the tag that a listening port has offered, and whose resets it heeds.
//
// A table that has rebooted may offer a tag again while an old connection's peer still has it. So a
// reset with the record's tag only counts if it's from a tag that the offer has gone to.

import ./bar { Bar }
import ./halves { Halves }
import ./packet { Tag }
import ./settings { Settings }

pub type HalfOpen { offered: Halves, openers: Openers }
  claim every pub method { @tag() == old @tag() }

// Strays can open a record with any number of tags, and it has room for two. After that any reset
// may be an opener's, so the record keeps who last reset it instead.
type Openers =
  | one(Halves)          // The tag that opened it.
  | two(Halves, Halves)  // Both tags that have.
  | many                 // More have, and nobody has reset it since.
  | many_with_bar(Bar)   // More have, and this is the bar on the latest to reset it.

pub fn HalfOpen.new(tag: Tag, opener: Tag) -> HalfOpen {
  HalfOpen { offered: Halves(tag), openers: :one(Halves(opener)) }
}

pub fn HalfOpen.tag(self) -> Tag { @offered.whole() }

pub fn HalfOpen.hear_open(edit self, sender: Tag) {
  if @knows(sender) { return }
  match @openers {
    :one(first) => @openers = :two(first, Halves(sender))
    :two(_, _) => @openers = :many
    :many | :many_with_bar(_) => {}
  }
}

// Returns whether the record has to end.
pub fn HalfOpen.hear_reset(edit self, sender: Tag, now: Duration, settings: Settings) -> Bool {
  if @openers is :one(_) | :two(_, _) { return @knows(sender) }

  // Only one connection can be from before our reboot, so one of two senders was an opener.
  if @barred(now) is some(earlier) and earlier != sender { return true }

  @openers = :many_with_bar(Bar(sender, now, settings))
  false
}

// Returns the tag whose reset may have overtaken its confirm.
pub fn HalfOpen.barred(self, now: Duration) -> Tag? {
  if @openers is :many_with_bar(bar) { bar.barred(now) } else { none }
}

fn HalfOpen.knows(self, sender: Tag) -> Bool {
  match @openers {
    :one(only) => sender == only.whole()
    :two(first, second) => sender == first.whole() or sender == second.whole()
    :many | :many_with_bar(_) => false
  }
}

// Whether this tag may have opened the record.
pub spec fn HalfOpen.may_be_from(self, sender: Tag) -> Bool {
  match @openers {
    :one(only) => sender == only.whole()
    :two(first, second) => sender == first.whole() or sender == second.whole()
    :many | :many_with_bar(_) => true
  }
}

// Whether the record knows of no open from this tag, and bars nobody.
pub spec fn HalfOpen.is_safe_from(self, sender: Tag, now: Duration) -> Bool {
  if @openers is :one(_) | :two(_, _) { not @may_be_from(sender) } else { @barred(now) is none }
}
