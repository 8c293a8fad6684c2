#!/bin/sh
# Copies README.md's examples into a new program, with only what that page says to add, and runs
# them as a user would.

set -eu

package=$PWD
work=$(mktemp -d)
trap 'rm -rf "$work"' EXIT
cd "$work"

fail() {
  echo "this didn't hold: $1" >&2
  exit 1
}

# Prints the blocks of one language that are under a heading.
blocks() {
  awk -v heading="## $1" -v fence="\`\`\`$2" '
    /^## / { is_wanted = $0 == heading }
    /^```/ { is_inside = $0 == fence; next }
    is_wanted && is_inside
  ' "$package/README.md"
}

stet new . tool empty > /dev/null
blocks "Restarting without the wait" text >> package.stet
stet add "$package" net/conntable > /dev/null

blocks "A first connection" stet > src/main.stet
stet build -o tmp/first || fail "the first example builds"
tmp/first > printed
blocks "A first connection" text | cmp - printed || fail "it prints what README.md says"

blocks "Restarting without the wait" stet > src/main.stet
stet build -o tmp/restart || fail "the restart example builds"
tmp/restart > tags
[ -s restart.note ] || fail "its first run stores a note"

for _ in $(seq 100); do
  timeout 10 tmp/restart >> tags &
  timeout 10 tmp/restart >> tags || fail "a run that overlaps another succeeds"
  wait $! || fail "a run that another overlaps succeeds"
done

[ "$(sort -u tags | wc -l)" -eq 201 ] || fail "runs that overlap print different tags"

for delay in $(seq 40); do
  timeout --foreground --signal KILL "${delay}e-3" tmp/restart >> tags || true
  timeout 10 tmp/restart >> tags || fail "the run after a killed one doesn't wait"
done

[ -z "$(sort tags | uniq -d)" ] || fail "a killed run's tag doesn't come again"

# This one runs as a test, so that its clock is simulated and its times are exact.
blocks "Sleeping until something is due" stet > src/main.stet
[ -s src/main.stet ] || fail "README.md shows a loop that sleeps"
cat > src/main.tests << 'END'
import system { FakeStdout }

test "the loop sends each retry on time, and then times out" {
  var stdout = FakeStdout.new()
  start = Clock.monotonic()
  _ = with Console = edit stdout { main() }
  retries = ["14.2s", "14.6s", "15.4s", "17s", "18.6s", "20.2s", "21.8s", "23.4s"]
  expect stdout.out.utf8_lossy() == retries.map(at => "{at}: send open\n").join("") + "24s: timed_out\n"
  expect Clock.monotonic() - start == 10s
}
END
stet test --fix || fail "the loop that sleeps keeps to its deadlines"
