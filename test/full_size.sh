#!/bin/sh
# Runs the built program, $PROGRAM, on ten thousand scraps of each series, and on a long tape.
set -eu

# This takes a few seconds. The limit leaves room for a slow, busy machine.
timeout 60 "$PROGRAM" check > report
grep -q 'Scraps checked: *10,000$' report

# These totals change if a scrap is skipped, or if a number deals another case than it did.
grep -q 'Bits dropped on: *3,325,398$' report
grep -q 'Symbols read: *94,429,529$' report

timeout 60 "$PROGRAM" check --cold > report
grep -q 'Scraps checked: *10,000$' report
grep -q 'Bits dropped on: *3,329,674$' report
grep -q 'Symbols read: *94,423,513$' report

# A million lines of tape, with one space left at the end of each.
yes "$("$PROGRAM" punch 'THIEF HAD A CAKE. ')" | head -n 1000000 | "$PROGRAM" read > text
yes 'THIEF HAD A CAKE. ' | head -n 1000000 | tr -d '\n' > expected
echo >> expected
cmp text expected

# Ten million zeros are one long blot, and the reader is in step after it.
{ head -c 10000000 /dev/zero | tr '\0' 0; echo 11; "$PROGRAM" punch OK; } | "$PROGRAM" read > text
test "$(cat text)" = '#OK'
