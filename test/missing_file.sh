#!/bin/sh
# The demo names a file that's missing, and says nothing of a high floor. It's the runtime that
# reports a failure of `main` and chooses the exit code, so this needs a real program. A
# development build would add a stack trace.
set -e
stet build demo/main.stet -o tmp/missing_file
code=0
tmp/missing_file no_such_note.txt --floor 6000 > tmp/missing.out 2> tmp/missing.err || code=$?
cat tmp/missing.err
test "$code" -eq 1
test ! -s tmp/missing.out
test "$(wc -l < tmp/missing.err)" -eq 1
grep -q no_such_note.txt tmp/missing.err
if grep -q floor tmp/missing.err; then exit 1; fi
