#!/bin/sh
# Half a million records under a hundred scopes have to take only seconds.
set -eu

# Each scope has a hold of its own, and it's the last condition that rules most records out. The
# first 50 holds were lifted. The others are in force, and none of those covers a dated record.
awk 'BEGIN {
  print "event created\nrule Contracts: keep until 5 years after created"
  print "field department: \"Sales\", \"Legal\", \"Research and Development\""
  printf "field custodian: \"Custodian 0\""
  for (i = 1; i < 1000; i++) printf ", \"Custodian %d\"", i
  print ""
  for (i = 0; i < 100; i++) {
    print "hold Smith v. Acme Corporation " i (i < 50 ? ": lifted 2026-03-31" : "")
    print "scope Smith v. Acme Corporation " i ": rule is \"Contracts\""
    printf "  and department is \"Legal\" or \"Research and Development\"\n  and custodian is"
    for (j = 0; j < 900; j++) printf " \"Custodian %d\" or", j
    print " \"Custodian 999\"\n  and created from " 1960 + i "-01-01 through " 1960 + i "-12-31"
  }
}' > rules

awk 'BEGIN {
  print "record,rule,created,department,custodian,holds"
  for (i = 0; i < 500000; i++) {
    print "R" i ",Contracts," 1950 + i % 60 "-06-15,Sales; Research and Development,Custodian " i % 900 ","
  }
  print "Undated,Contracts,,Legal,,"
}' > records

timeout 60 "$PROGRAM" rules records --today 2027-01-06 > out
grep -qxF 'R9: DESTROY. Disposal date: 1964-06-16.' out
grep -qxF 'R10: DESTROY. Disposal date: 2026-04-01.' out
grep -qxF '    May be in the scope on line 6. Not known: "custodian", "created".' out
grep -qxF 'As of 2027-01-06: 500000 to destroy, 0 to keep, 0 waiting, 1 on hold.' out
