# dropcheck

Reads foremen's circuit emails from a mailbox file, and checks the voltage drop and the conductor
sizes along each branch circuit. Build it with `stet release -o out/dropcheck`, and then run:

    out/dropcheck example/foremen.mbox --table example/conductors.csv --volts 120 --max-drop 3

That allows a drop of 3% of 120 V, and prints [this report](example/report.txt). For each run it
gives the current, the drop from the panel to the run's far end, and the smallest conductor of the
same material that would carry the current, whatever its drop. Then it lists the circuits to fix,
the undersized runs, and the emails that were superseded or couldn't be read.

It exits with 0 if all is well, with 1 if there's a circuit to fix, an undersized run or an
unreadable email, with 2 if an option or a file can't be used, and with 3 if output was lost.

## What foremen write
One circuit to an email, with its runs in order from the panel:

    Panel: LP-1
    Circuit: 12
    Run: 50 ft, 12 AWG, copper, 0 A, junction box
    Run: 30 ft, #14, cu, 6.5 A

A run is its one-way length in feet, its size (12, 1/0 or 250 kcmil), copper or aluminum, the load
at its far end in amps, and an optional name with no commas. The length and the load need their
units. A greeting, a signature and a quoted reply are ignored. A correction gives the whole circuit
again, and the email that was sent last is used.

## The table
A CSV file with the columns `size`, `material`, `ohms_per_kft` (for 1,000 feet of one conductor)
and `ampacity` (in amps). [The example's](example/conductors.csv) figures are only a sample, so
use those from your own code book. A run's drop is 2 × length × resistance × current.

## What's proved
Given the emails and the table as they were read:
- A run's current is the sum of the loads at and beyond it. The drop at a point is the sum of the
  drops of the runs before it, with no rounding, and never decreases going away from the panel.
- A circuit is on the list to fix exactly when the drop at some point exceeds the limit. Rounding
  never moves a percentage across the limit.
- A run is undersized exactly when its current exceeds its conductor's ampacity. The conductor
  suggested carries the current, no smaller one of that material in the table does, and one is
  suggested whenever the table has one.
- Every email is used, superseded or unreadable. Of a circuit's readable emails only the latest is
  used, and the circuits that are checked are exactly those of the emails that are used.
- An email that's accepted has as many runs as `Run:` lines were found in it.

## What's only tested
Splitting the mailbox into emails, decoding them, finding their lines and dates, matching circuits'
names, reading numbers and the table, the scale of the units, passing the figures on to the
report and printing it, and the exit code. The whole report is compared with a separate model on
generated mailboxes.
