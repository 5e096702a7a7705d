#!/bin/sh
# Runs the built program, $PROGRAM, on links, a pipe, a name that isn't UTF-8 and the largest files.
set -eu

mkdir -p in/2000-01-02 outside
printf 'Notice: A1\nEnds: 2001-01-01T00:00:00Z\n' > in/2000-01-02/a.txt
printf 'Notice: B1\nEnds: 2001-01-01T00:00:00Z\n' > "in/2000-01-02/$(printf 'b\377')"
printf 'Notice: X\nCancels: A1\n' > outside/x
ln -s ../../outside/x in/2000-01-02/link
ln -s ../outside in/2000-01-03
mkfifo in/2000-01-02/pipe

# The largest file that's read, and the smallest that isn't.
printf 'Notice: C1\nEnds: 2001-01-01T00:00:00Z\n' > in/2000-01-02/large
truncate -s 100000000 in/2000-01-02/large
cp outside/x in/2000-01-02/huge
truncate -s 100000001 in/2000-01-02/huge

code=0
timeout 20 "$PROGRAM" --once in > out || code=$?
[ "$code" = 1 ]
tail -n +2 out > list
diff - list <<'END'
  A1  lapsed 2001-01-01T00:00:00Z  last mentioned in 2000-01-02/a.txt
  B1  lapsed 2001-01-01T00:00:00Z  last mentioned in 2000-01-02/b�
  C1  lapsed 2001-01-01T00:00:00Z  last mentioned in 2000-01-02/large
  problem: 2000-01-02/huge: it has more than 100,000,000 bytes
  problem: 2000-01-02/link: it's a symbolic link, which isn't followed
  problem: 2000-01-02/pipe: it's a pipe, a socket or a device that can't be used here
  problem: 2000-01-03: it isn't in a dated folder
END

# The most mistakes that a file can have.
mkdir -p stray/2000-01-02
yes Notice: | head -c 100000000 > stray/2000-01-02/log
code=0
timeout 60 "$PROGRAM" --once stray > out 2> log || code=$?
[ "$code" = 1 ]
[ "$(wc -l < out)" = 102 ]
tail -n 1 out | grep -q 'it has 12,500,000 mistakes'
