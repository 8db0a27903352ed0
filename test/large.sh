#!/bin/sh
# Runs many records, the deepest rules and a very wide one.
set -eu

awk 'BEGIN {
  print "event a\nhold H\nrule plain: keep until 7 years after a"
  printf "rule periods: keep until"
  for (i = 0; i < 999; i++) printf " 1 day after"
  printf " a\nrule choices: keep until"
  for (i = 0; i < 499; i++) printf " (earlier of a and"
  printf " a"
  for (i = 0; i < 499; i++) printf ")"
  printf "\nrule wide: keep until the later of a"
  for (i = 0; i < 100000; i++) printf " and %d days after a", i
  print ""
}' > rules

awk 'BEGIN {
  print "record,rule,a,holds\nP,periods,2020-01-01,\nC,choices,,\nW,wide,2020-01-01,"
  for (i = 0; i < 100000; i++) {
    print "D" i ",plain,2010-01-01,\nK" i ",plain,2025-01-01,"
    print "W" i ",plain,,\nH" i ",plain,2010-01-01,H"
  }
}' > records

"$PROGRAM" rules records --today 2027-01-06 > out
grep -qxF 'P: DESTROY. Disposal date: 2022-09-27.' out
grep -qxF 'As of 2027-01-06: 100001 to destroy, 100001 to keep, 100001 waiting, 100000 on hold.' out
