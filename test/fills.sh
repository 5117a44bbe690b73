#!/bin/sh
# Prints a record of 100,000 fills with the built program, with no terminal and no approval file.
set -ex
mkdir desk
{
  echo order,ticker,shares,time,lender,expires
  seq 100000 | sed 's/$/,F,7,2027-01-07T10:00:00.999Z,Elm,2027-01-07T16:00:00.000Z/'
  echo A,F,1,,,
} > desk/holds.csv
cp desk/holds.csv before.csv

"$PROGRAM" --fills missing/approvals.csv desk/holds.csv < /dev/null > printed.csv
{
  echo time,order,ticker,shares,lender,expires
  seq 100000 | sed 's/.*/2027-01-07T10:00:00Z,&,F,7,Elm,2027-01-07T16:00:00Z/'
} | cmp - printed.csv
cmp before.csv desk/holds.csv
test "$(ls -A desk)" = holds.csv
