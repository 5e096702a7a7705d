#!/bin/sh
# Rewrites hard-linked files in ways that Linux doesn't report, and waits for the watcher to find
# them. It takes a minute. Run it with PROGRAM set to the built program's whole path.
set -eu

folder=$(mktemp -d)
cd "$folder"
mkdir -p in/2000-01-02
for name in outside in/2000-01-02/removed in/2000-01-02/renamed; do
  printf 'Notice: %s\nEnds: 9999-01-01T00:00:00Z\n' "${name##*/}" > "$name"
  ln "$name" "in/2000-01-02/link-to-${name##*/}"
done

timeout 90 "$PROGRAM" in > out 2> log &
trap 'kill $!; rm -r "$folder"' EXIT
sleep 2.5
for name in outside in/2000-01-02/removed in/2000-01-02/renamed; do
  printf 'Notice: %s\nEnds: 2001-01-01T00:00:00Z\n' "${name##*/}" > "$name"
done
rm in/2000-01-02/removed
mv in/2000-01-02/renamed elsewhere

sleep 62
grep -q '^3 overdue' out
