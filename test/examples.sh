#!/bin/sh
# Runs the example that README.md shows.
set -eu

examples=$(dirname "$0")/../examples
"$PROGRAM" "$examples/schedule.rules" "$examples/records.csv" --today 2027-01-06 --brief > out
diff - out <<'END'
C-101: DESTROY. Disposal date: 2025-03-16.
C-102: WAITING for "audit". Soonest disposal date: 2029-01-07.
C-103: ON HOLD. Waiting for "Smith v. Acme" to be lifted.
I-201: KEEP. Disposal date: 2028-07-01.
I-202: DESTROY. Disposal date: 2026-04-01.
R-301: DESTROY. Disposal date: 2026-09-01.
R-302: WAITING for "claim settled". Soonest disposal date: 2030-01-07.
As of 2027-01-06: 3 to destroy, 1 to keep, 2 waiting, 1 on hold.
END
