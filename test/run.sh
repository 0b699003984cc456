#!/bin/sh
# Tests the output and exit codes of the built program, $PROGRAM. It runs in an empty folder.
set -eu

# Runs a command, saves what it prints in the files out and err, and checks its exit code.
expect_exit() {
  expected_code=$1
  shift
  code=0
  "$@" > out 2> err || code=$?
  if [ "$code" != "$expected_code" ]; then
    echo "$*: expected exit code $expected_code, but got $code: $(cat err)"
    exit 1
  fi
}

expect_text() {
  grep -qF -- "$2" "$1" || { echo "expected '$2' in $1, but got: $(cat "$1")"; exit 1; }
}

example="$(dirname "$0")/../examples/evening.txt"
expect_exit 0 "$PROGRAM" "$example" -o evening.svg
expect_text out 'with 4 flows and 3 stalls'
expect_text evening.svg '>STALL<'
expect_text evening.svg '</svg>'

# Far more than anyone could perform: 200 patterns, a hundred turns, and a thousand repeats.
for _ in $(seq 25); do grep : "$example"; done > long.txt
cat >> long.txt <<'END'
Dense: arm 99 cw, string 100 ccw, 100 counts
Denser: arm 100 cw, string 97 cw, 100 counts
Endless: arm 1 cw, string 3 ccw, 1000 repeats
END
expect_exit 0 "$PROGRAM" long.txt -o long.svg
expect_text out '199-petal antispin'
expect_text long.svg '</svg>'

# 200 patterns with every ease allowed, and eases at the fastest and after a thousand repeats.
cat > eased.txt <<'END'
ease = 75
Endless: arm 1 cw, string 3 ccw, 1000 repeats
Quick: arm 1 cw, string 3 ccw, 2 counts
Fastest: arm 1000 cw, string 1000 cw, 1 count
Half as fast: arm 500 cw, string 500 cw, 1 count
A third as fast: arm 1000 cw, string 1000 cw, 3 counts
END
for _ in $(seq 25); do grep : "$example"; done >> eased.txt
expect_exit 0 "$PROGRAM" eased.txt -o eased.svg
expect_text out 'ease from count 4000.88 to 125%, join at 75%'
expect_text out 'to 80%, join at 120%'
expect_text eased.svg '>ease<'

# Twenty everyday patterns take under three seconds, even if every ease is tried in vain.
echo 'ease = 75' > everyday.txt
for _ in $(seq 10); do
  echo 'Six petals: arm 1 cw, string 5 ccw'
  echo 'Bloom: arm 1 cw, string 7 cw, split'
done >> everyday.txt
expect_exit 0 timeout 3 "$PROGRAM" everyday.txt -o everyday.svg
expect_text out 'with 0 flows and 19 stalls'

# The longest length, after the example's flows and stalls. Every animation loops on that count.
{ grep : "$example"; echo 'tempo = 120'; echo 'length = 1000'; } > timed.txt
expect_exit 0 "$PROGRAM" timed.txt -o timed.svg
expect_text out '998.00  8:19.0  wind down'
expect_text out '1000.00 counts in 8:20.0'
grep -o "dur='[^']*'" timed.svg | sort -u > durations
echo "dur='500.000000s'" | cmp - durations

# The ways to give it the routine in kept.txt. Each passes its arguments on.
by_name() { "$PROGRAM" kept.txt "$@"; }
by_link() { "$PROGRAM" link.txt "$@"; }
by_device() { "$PROGRAM" /dev/stdin "$@" < kept.txt; }
redirected() { "$PROGRAM" - "$@" < kept.txt; }
open_to_write() { "$PROGRAM" - "$@" <> kept.txt; }
partly_read() { { read -r _; "$PROGRAM" - "$@"; } < kept.txt; }

# However the routine comes, it's never overwritten, under any name. Any other file may be.
cp "$example" kept.txt
ln -s kept.txt link.txt
ln kept.txt hard.txt
for way in by_name by_link by_device redirected open_to_write partly_read; do
  for name in kept.txt ./kept.txt link.txt hard.txt; do
    expect_exit 2 "$way" -o "$name"
    expect_text err 'would overwrite the routine'
    cmp "$example" "$name"
  done

  echo old > other.svg
  expect_exit 0 "$way" -o other.svg
  cmp evening.svg other.svg
done

cat kept.txt | expect_exit 0 "$PROGRAM" - -o piped.svg
cmp evening.svg piped.svg

# Wherever the picture goes, it and the sheet both arrive whole. If it takes standard output, under
# any name, the sheet goes to standard error.
"$PROGRAM" kept.txt > sheet.txt
ln -s /dev/stdout stdout.svg
for name in /dev/stdout /dev/fd/1 stdout.svg out; do
  expect_exit 0 "$PROGRAM" kept.txt -o "$name"
  cmp evening.svg out
  cmp sheet.txt err
done

for name in /dev/stdout /dev/fd/1 stdout.svg; do
  "$PROGRAM" kept.txt -o "$name" 2> err | cmp evening.svg -
  cmp sheet.txt err
done

expect_exit 0 "$PROGRAM" kept.txt -o /dev/stderr
cmp evening.svg err
cmp sheet.txt out
"$PROGRAM" kept.txt -o /dev/null > /dev/null 2> err
cmp /dev/null err

echo 'Flower: arm 1 cw' > bad.txt
expect_exit 1 "$PROGRAM" bad.txt
expect_text err 'line 1'

expect_exit 2 "$PROGRAM" missing
expect_text err 'no such file or folder'

expect_exit 0 "$PROGRAM" --help
expect_text out usage
