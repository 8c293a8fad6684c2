import ./tests/helpers { usual }

test "a bar holds its whole tag for one packet lifetime, to the microsecond" (tag: Tag) {
  now = each(0s, (1 << 32) * 1us - 1s, 100_000 * 24h)
  bar = Bar(tag, now, usual)
  expect bar.barred(now) == tag and bar.barred(now + 2s) == tag
  expect bar.barred(now + 2s + 1us) is none
}
