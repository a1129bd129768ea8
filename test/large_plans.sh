#!/bin/sh
# Times the built program's plans for a large job, and for the 40-run circuits that are hardest.
# The totals were checked against a simpler search, which is far slower.
set -eu

awk 'BEGIN {
  split("14 12 10 8 6 4 3 2 1 1/0 2/0 3/0 4/0 250 300 350 400 500", sizes)
  split("3.07 1.93 1.21 .778 .491 .308 .245 .194 .154 .122 .0967 .0766 .0608 .0515 .0429 .0367 " \
    ".0321 .0258", ohms)
  print "size,material,ohms_per_kft,ampacity,price_per_ft"
  for (n = 1; n <= 18; n++) {
    printf "%s,cu,%s,%d,%.3f\n", sizes[n], ohms[n], 15 * n, .1 + 1.237 / ohms[n]
  }
}' > table

# Takes the number of circuits and of runs in each, and awk expressions for a run's feet and amps.
write_mail() {
  awk "function below(n) { seed = (seed * 75 + 74) % 65537; return seed % n }
  BEGIN {
    for (circuit = 1; circuit <= $1; circuit++) {
      print \"From al@x Mon Jan  4 15:00:00 2027\nFrom: al@x\n\nPanel: A\nCircuit: \" circuit
      for (run = 1; run <= $2; run++) printf \"Run: %.2f ft, 14, cu, %.3f A\n\", ($3), ($4)
      print \"\"
    }
  }" > mail
}

expect_total() {
  started=$(date +%s)
  code=0
  "$PROGRAM" --plan --labor "$1" mail --table table --volts 120 --max-drop 3 > out || code=$?
  [ "$code" = 1 ] || { echo "expected exit code 1, but got $code"; exit 1; }
  total=$(tail -n 1 out)
  [ "$total" = "  Total: $2" ] || { echo "expected $2, but got $total"; exit 1; }
  [ $(($(date +%s) - started)) -le 20 ] || { echo "the plans for $2 took too long"; exit 1; }
}

write_mail 500 40 '5 + below(3500) / 100' 'below(800) / 1000'
expect_total 45 '$2964083.73'

# With the whole load at the far end, each run is as good a buy as the next.
write_mail 1 40 '10 + below(9000) / 100' 'run == 40 ? 8 : 0'
expect_total 0 '$19289.83'

# One long run leaves the cheapest plan well above the search's first guess.
write_mail 1 40 'run == 1 ? 2000 : 5 + below(2500) / 100' 'run == 40 ? 5 : 0'
expect_total 45 '$27354.12'

# Very many plans tie.
write_mail 1 40 25 'run == 40 ? 12 : 0'
expect_total 45 '$10195.40'

# The closed run drops 1.842 V, so this is what the other 39 cost by themselves within 1.758 V.
sed '/^Circuit/{n;s/$/, (closed)/;}' mail > marked
mv marked mail
expect_total 45 '$18017.57'

# With every run closed, each of these circuits has to be tried without its marks too.
write_mail 500 40 '5 + below(3500) / 100' 'below(800) / 1000'
sed '/^Run/s/$/, (closed)/' mail > marked
mv marked mail
expect_total 45 '$0.00 (incomplete)'
blamed=$(grep -c 'since a closed run would have to be pulled$' out)
[ "$blamed" = 500 ] || { echo "expected 500 circuits to need a closed run, not $blamed"; exit 1; }
