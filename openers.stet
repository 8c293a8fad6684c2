// Whose resets a half-open record heeds.
//
// A table that has rebooted may offer a tag again while an old connection's peer still has it. So a
// reset with the record's tag only counts if it's from a tag that the offer has gone to.

import ./bar { Bar }
import ./halves { Halves }
import ./packet { Tag }
import ./settings { Settings }

// Strays can open a record with any number of tags, and it has room for two. After that any reset
// may be an opener's, so the record keeps who last reset it instead.
pub type Openers =
  | one(Halves)          // The tag that opened it.
  | two(Halves, Halves)  // Both tags that have.
  | many                 // More have, and nobody has reset it since.
  | many_with_bar(Bar)   // More have, and this is the bar on the latest to reset it.

pub fn Openers.new(first: Tag) -> Openers { :one(Halves(first)) }

pub fn Openers.hear_open(edit self, tag: Tag) {
  if @knows(tag) { return }
  match self {
    :one(first) => self = :two(first, Halves(tag))
    :two(_, _) => self = :many
    :many | :many_with_bar(_) => {}
  }
}

// Returns whether the record has to end.
pub fn Openers.hear_reset(edit self, tag: Tag, now: Duration, settings: Settings) -> Bool {
  if self is :one(_) | :two(_, _) { return @knows(tag) }

  // Only one connection can be from before our reboot, so one of two senders was an opener.
  if @barred(now) is some(earlier) and earlier != tag { return true }

  self = :many_with_bar(Bar(tag, now, settings))
  false
}

// Returns the tag whose reset may have overtaken its confirm.
pub fn Openers.barred(self, now: Duration) -> Tag? {
  if self is :many_with_bar(bar) { bar.barred(now) } else { none }
}

fn Openers.knows(self, tag: Tag) -> Bool {
  match self {
    :one(only) => tag == only.whole()
    :two(first, second) => tag == first.whole() or tag == second.whole()
    :many | :many_with_bar(_) => false
  }
}

// Whether this tag may have opened the record.
pub spec fn Openers.may_have(self, tag: Tag) -> Bool {
  match self {
    :one(only) => tag == only.whole()
    :two(first, second) => tag == first.whole() or tag == second.whole()
    :many | :many_with_bar(_) => true
  }
}

// Whether the record knows of no open from this tag, and bars nobody.
pub spec fn Openers.is_safe_from(self, tag: Tag, now: Duration) -> Bool {
  if self is :one(_) | :two(_, _) { not @may_have(tag) } else { @barred(now) is none }
}
