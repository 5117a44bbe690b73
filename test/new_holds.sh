#!/bin/sh
# Gives --new-holds to eight real pickers at once. With no terminal, each ends once it has started.
set -ex
"$PROGRAM" --help 2>&1 | grep -e --new-holds

echo ticker,issuer,lender,shares,expires > approvals.csv
for picker in 1 2 3 4 5 6 7 8; do
  "$PROGRAM" --new-holds approvals.csv holds.csv < /dev/null > "$picker.log" 2>&1 &
done
wait

cat ./*.log
test "$(cat ./*.log | grep -c "can't use the terminal")" = 1
test "$(cat ./*.log | grep -c "already exists")" = 7
echo order,ticker,shares | cmp - holds.csv
