#!/bin/sh
# Runs the built program, $PROGRAM, on the example, twice.
set -eu
tests=$(dirname "$0")
example=$tests/../example

sort_replies() {
  "$PROGRAM" "$example/replies.mbox" --roll "$example/roll.csv" \
    --blackouts "$example/blackouts.txt" --grants grants.csv --out outbox.mbox \
    --from jury@court.example --today 2027-01-07
}

sort_replies > report
diff "$tests/report.txt" report
[ "$(grep -c '^From jury@court.example ' outbox.mbox)" = 2 ]

cp grants.csv grants.before
cp outbox.mbox outbox.before
sort_replies > report
grep -q '0 granted, 2 granted before' report
cmp grants.before grants.csv
cmp outbox.before outbox.mbox
