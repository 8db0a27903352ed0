#!/bin/sh
# Large files that are full of unknown names have to be refused in seconds, with every line listed.
set -eu

expect_mistakes() {
  code=0
  timeout 30 "$PROGRAM" "$2" "$3" > out 2> err || code=$?
  if [ "$code" != 1 ] || [ -s out ] || [ "$(grep -c ': unknown ' err)" != "$1" ]; then
    echo "$2 $3: expected $1 mistakes and exit code 1, but got $(wc -l < err) and $code"
    exit 1
  fi
}

awk 'BEGIN {
  print "event a"
  for (i = 0; i < 1000; i++) {
    print "rule " i " accounts payable ledgers: keep until a"
    print "event " i " end of the supply contract\nhold " i " Smith v. Acme Corporation"
  }
}' > rules

# The rules have been renumbered since the records were exported.
awk 'BEGIN {
  print "record,rule,holds"
  for (i = 0; i < 100000; i++) print "R" i ",A" i % 1000 " accounts payable ledgers,"
}' > renumbered
expect_mistakes 100000 rules renumbered
grep -qxF 'renumbered:2: unknown rule "A0 accounts payable ledgers". Did you mean "0 accounts payable ledgers"?' err

# Each other place that can name something, with no two mistakes alike.
numbered() { seq 1000 30999 | sed "s/.*/$1/"; }

{ echo record,rule,holds; numbered 'R&,0 accounts payable ledgers,& Smith v. Acme Corporation'; } > holds
expect_mistakes 30000 rules holds

{ echo record,rule,holds; numbered '& end of the supply contract'; } | paste -sd, > columns
expect_mistakes 30000 rules columns

{ cat rules; numbered 'rule R&: keep until & end of the supply contract'; } > events
expect_mistakes 30000 events renumbered

# One very long name.
{ echo record,rule,holds; printf R,; numbered '& accounts payable ledgers' | tr '\n' ' '; echo ,; } > long
expect_mistakes 1 rules long
