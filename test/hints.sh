#!/bin/sh
# A hundred mistakes among 100,000 declared names have to be refused in seconds, with the right
# hints, in each place that can name something.
set -eu

failed=0

# Takes a kind of name and the two files. The messages have to be those in `expected`.
expect_hints() {
  code=0
  timeout 30 "$PROGRAM" "$2" "$3" > out 2> err || code=$?
  sed "s/^[a-z_]*:[0-9]*: unknown $1 //" err > found
  if [ "$code" != 1 ] || [ -s out ] || ! cmp -s found expected; then
    echo "$2 $3: expected 100 of \"unknown $1\" and exit code 1, but got $code: $(head -1 err)"
    failed=1
  fi
}

each_name() { sed "s/.*/$1/" names; }
each_typo() { sed "s/.*/$1/" typos; }
schedule() { printf 'event a\nrule R: keep until a\nhold H\n'; cat; }
declare_values() { { echo 'field who: "nobody"'; each_name '  , "&"'; } | schedule > values; }
rows() { echo "$1"; each_typo "$2"; }

# The names that were meant come last, so a search can't stop early.
seq 0 99999 | sed 's/.*/firstname.surname&@corp.example.com/' > names
tail -100 names | sed 's/firstname/firstnane/' > typos
tail -100 names | sed 's/firstname\(.*\)/"firstnane\1". Did you mean "&"?/' > expected

declare_values
each_name 'rule &: keep until a' | schedule > rules
each_name 'hold &' | schedule > holds
each_name 'event &' | schedule > events
each_name 'field &: "x"' | schedule > fields

rows record,rule,holds,who '&,R,,&' > cells
expect_hints 'who value' values cells
rows record,rule,holds '&,&,' > cells
expect_hints rule rules cells
rows record,rule,holds '&,R,&' > cells
expect_hints hold holds cells
rows record,rule,holds '&' | paste -sd, > titles
expect_hints event events titles
expect_hints 'event or field' fields titles

# Takes a kind of name, a schedule, and a statement to add to it for each typo.
expect_hints_in_schedule() {
  { cat "$2"; each_typo "$3"; } > "more_$2"
  expect_hints "$1" "more_$2" cells
}

expect_hints_in_schedule event events 'rule &: keep until &'
expect_hints_in_schedule event events 'scope H: & from 2015-01-01'
expect_hints_in_schedule hold holds 'scope &: all records'
expect_hints_in_schedule rule rules 'scope H: rule is "&"'
expect_hints_in_schedule field fields 'scope H: & is "x"'
expect_hints_in_schedule 'who value' values 'scope H: who is "&"'

# The same typo in every row.
seq 100 | sed 's/.*/firstnane.surname7@corp.example.com/' > typos
each_typo '"&". Did you mean "firstname.surname7@corp.example.com"?' > expected
rows record,rule,holds,who '&,R,,&' > repeats
expect_hints 'who value' values repeats

# Names with the same letters that are near to none, so a search never narrows.
seq 99900 99999 | sed 's/.*/corp.example.com@&surname.firstname/' > typos
each_typo '"&"' > expected
rows record,rule,holds,who '&,R,,&' > strangers
expect_hints 'who value' values strangers

# Long names that differ only at their ends, with a slip at each end.
title='accounts payable ledgers with their invoices or receipts for the regional office number'
seq 0 99999 | sed "s/.*/$title &/" > names
tail -100 names | sed 's/.*/x&x/' > typos
tail -100 names | sed 's/.*/"x&x". Did you mean "&"?/' > expected
declare_values
rows record,rule,holds,who '&,R,,&' > long
expect_hints 'who value' values long

exit $failed
