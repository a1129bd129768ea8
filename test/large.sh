#!/bin/sh
# Runs the built program on very many emails, a very long chain, very deeply attached emails,
# and an email with very many From lines.
set -eu

table=$(dirname "$0")/../example/conductors.csv

expect_report() {
  code=0
  "$PROGRAM" mail --table "$table" --volts 120 --max-drop 3 > out || code=$?
  [ "$code" = 1 ] || { echo "expected exit code 1, but got $code"; exit 1; }
  grep -qxF -- "$1" out || { echo "expected this line in the report: $1"; exit 1; }
}

# Every tenth email has no unit on its length, and each circuit is sent twice.
awk 'BEGIN {
  for (n = 0; n < 100000; n++) {
    print "From al@example.com Mon Jan  4 15:00:00 2027\nFrom: al@example.com\n"
    print "Panel: LP-1\nCircuit: " n % 50000
    for (run = 0; run < 5; run++) print "Run: 30" (n % 10 ? " ft" : "") ", 12, cu, 3 A"
    print ""
  }
}' > mail
expect_report 'Emails: 100000 (45000 used, 45000 superseded, 10000 unreadable)'

# The drop is 2 × 1 ft × 0.002 ohms × 0.001 A × (1 + 2 + … + 100,000), which is 20,000.2 V.
awk 'BEGIN {
  print "From al@example.com Mon Jan  4 15:00:00 2027\nFrom: al@example.com\n"
  print "Panel: LP-1\nCircuit: 1"
  for (run = 0; run < 100000; run++) print "Run: 1 ft, 10, al, 0.001 A"
}' > mail
expect_report '  Panel LP-1, circuit 1: over the limit from run 10, reaching 20000.20 V (16666.84%)'

# Each level has to be decoded, so a search to the bottom would be quadratic and overflow the stack.
awk 'BEGIN {
  print "From al@example.com Mon Jan  4 15:00:00 2027\nFrom: al@example.com"
  for (level = 0; level < 100000; level++) {
    print "Content-Type: message/rfc822\nContent-Transfer-Encoding: quoted-printable\n"
  }
  print "\nRun: 1 ft, 10, al, 1 A"
}' > mail
expect_report 'Emails: 1 (0 used, 0 superseded, 1 unreadable)'

# What's below these From lines mustn't all be read for each of them, whether or not it's a header.
awk 'BEGIN {
  print "From al@example.com Mon Jan  4 15:00:00 2027\nFrom: al@example.com\n"
  for (n = 0; n < 300000; n++) print "From the roof"
  for (n = 0; n < 300000; n++) print " From the roof\nNote: " n
  print "From MAILER-DAEMON\nFrom: al@example.com\nDate: 5 Jan 2027 10:00"
}' > mail
expect_report '    > From MAILER-DAEMON'
