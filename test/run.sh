#!/bin/sh
# Runs the built program, $PROGRAM, on the example, twice.
set -eu
tests=$(dirname "$0")
example=$tests/../example

sort_replies() {
  "$PROGRAM" "$example/replies.mbox" --roll "$example/roll.csv" \
    --blackouts "$example/blackouts.txt" --grants grants.csv --out outbox.mbox \
    --from jury@court.example --today 2027-01-07
}

sort_replies > report
diff "$tests/report.txt" report
[ "$(grep -c '^From jury@court.example ' outbox.mbox)" = 2 ]

cp grants.csv grants.before
cp outbox.mbox outbox.before
sort_replies > report
grep -q '0 granted, 2 granted before' report
cmp grants.before grants.csv
cmp outbox.before outbox.mbox

# A pipe can't be the outbox, which is read before it's added to.
message=$(timeout 20 "$PROGRAM" "$example/replies.mbox" --roll "$example/roll.csv" \
  --blackouts "$example/blackouts.txt" --grants unused.csv --out /dev/stdout \
  --from jury@court.example --today 2027-01-07 2>&1 || echo "exit $?")
[ "$message" = "deferrals: /dev/stdout: it isn't an ordinary file
exit 2" ]
[ ! -e unused.csv ]
