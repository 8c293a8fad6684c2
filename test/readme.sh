#!/bin/sh
# Copies README.md's examples into a new program, with only what that page says to add, and runs
# them as a user would.

set -eu

package=$PWD
work=$(mktemp -d)
trap 'rm -rf "$work"' EXIT
cd "$work"

fail() {
  echo "this didn't hold: $1" >&2
  exit 1
}

# Prints the blocks of one language that are under a heading.
blocks() {
  awk -v heading="## $1" -v fence="\`\`\`$2" '
    /^## / { is_wanted = $0 == heading }
    /^```/ { is_inside = $0 == fence; next }
    is_wanted && is_inside
  ' "$package/README.md"
}

stet new . tool empty > /dev/null
blocks "Restarting without the wait" text >> package.stet
stet add "$package" net/conntable > /dev/null

blocks "Restarting without the wait" stet > src/main.stet
stet build -o tmp/restart || fail "the restart example builds"
tmp/restart > tags
[ -s restart.note ] || fail "its first run stores a note"

for _ in $(seq 100); do
  timeout 10 tmp/restart >> tags &
  timeout 10 tmp/restart >> tags || fail "a run that overlaps another succeeds"
  wait $! || fail "a run that another overlaps succeeds"
done

[ "$(sort -u tags | wc -l)" -eq 201 ] || fail "runs that overlap print different tags"

for delay in $(seq 40); do
  timeout --foreground --signal KILL "${delay}e-3" tmp/restart >> tags || true
  timeout 10 tmp/restart >> tags || fail "the run after a killed one doesn't wait"
done

[ -z "$(sort tags | uniq -d)" ] || fail "a killed run's tag doesn't come again"
