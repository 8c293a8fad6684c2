import ./tests/helpers { usual }

fn opened_by(tags: [Tag]) -> HalfOpen {
  var record = HalfOpen(99, tags[0])
  for tag in tags { record.hear_open(tag) }
  record
}

test "with two openers or fewer, a record ends at their resets and no others" {
  tags: List<Tag> = each([1], [1, 1, 1], [1, 2], [2, 1, 2, 1])
  var record = opened_by(tags)
  for other in [Tag(0), 3, 4, (1 << 32) + 1] {
    expect not record.hear_reset(other, 0s, usual) and record.barred(0s) is none
  }

  expect record.hear_reset(tags[each(0..tags.size)], 0s, usual)
}

test "with more, a reset bars its own tag for one packet lifetime" (tag: Tag) {
  var record = opened_by([1, 2, 3])
  now = each(0s, 100_000 * 24h)
  expect record.barred(now) is none and not record.hear_reset(tag, now, usual)
  record.hear_open(tag)
  expect record.barred(now + 2s) == tag and record.barred(now + 2s + 1us) is none
}

test "a second sender's reset ends the record, unless the first is no longer barred" {
  var record = opened_by([1, 2, 3])
  for _ in 0..2 { expect not record.hear_reset(1, 0s, usual) }
  now = each(0s, 2s, 2s + 1us)
  expect record.hear_reset(2, now, usual) == (now <= 2s)
}

test "a record keeps its whole tag" (tag: Tag) { expect HalfOpen(tag, 1).tag() == tag }
