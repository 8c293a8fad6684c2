import ./tests/helpers { usual }

fn opened_by(tags: [Tag]) -> Openers {
  var openers = Openers(tags[0])
  for tag in tags { openers.hear_open(tag) }
  openers
}

test "with two openers or fewer, a record ends at their resets and no others" {
  tags: List<Tag> = each([1], [1, 1, 1], [1, 2], [2, 1, 2, 1])
  var openers = opened_by(tags)
  for other in [Tag(0), 3, 4, (1 << 32) + 1] {
    expect not openers.hear_reset(other, 0s, usual) and openers.barred(0s) is none
  }

  expect openers.hear_reset(tags[each(0..tags.size)], 0s, usual)
}

test "with more, a reset bars its own tag for one packet lifetime" (tag: Tag) {
  var openers = opened_by([1, 2, 3])
  now = each(0s, 100_000 * 24h)
  expect openers.barred(now) is none and not openers.hear_reset(tag, now, usual)
  openers.hear_open(tag)
  expect openers.barred(now + 2s) == tag and openers.barred(now + 2s + 1us) is none
}

test "a second sender's reset ends the record, unless the first is no longer barred" {
  var openers = opened_by([1, 2, 3])
  for _ in 0..2 { expect not openers.hear_reset(1, 0s, usual) }
  now = each(0s, 2s, 2s + 1us)
  expect openers.hear_reset(2, now, usual) == (now <= 2s)
}
