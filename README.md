# dropcheck

Reads foremen's circuit emails from a mailbox file, and checks the voltage drop and the conductor
sizes along each branch circuit. Build it with `stet release -o out/dropcheck`, and then run:

    out/dropcheck example/foremen.mbox --table example/conductors.csv --volts 120 --max-drop 3

That allows a drop of 3% of 120 V, and prints [this report](example/report.txt). For each run it
gives the current, the drop from the panel to the run's far end, and the smallest conductor of the
same material that would carry the current, whatever its drop. Then it lists the circuits to fix,
the undersized runs, and the emails that were superseded or couldn't be read.

It exits with 0 if all is well, with 1 if there's a circuit to fix, an undersized run or an
unreadable email, with 2 if an option or a file can't be used, and with 3 if output was lost.

## Planning the fixes
Add `--plan` to get the cheapest fix for each circuit that's over the limit or has an undersized
run. `--labor` is the cost in dollars of pulling one run again, and is 0 if it's left out. The table
then needs prices, as the example's has:

    size,material,ohms_per_kft,ampacity,price_per_ft
    14,copper,3.07,15,0.42
    12,copper,1.93,20,0.61
    10,copper,1.21,30,0.98
    8,copper,0.778,50,1.75

With `--plan --labor 45` added to the command above, the report and the exit code are the same, and
this follows:

    Plans
      Panel LP-1, circuit 12: $296.00, leaving 3.50 V (2.92%)
        run 1: 50 ft, 12 AWG to 8 AWG copper, $132.50
        run 2: 30 ft, 14 AWG to 10 AWG copper, $74.40
        run 3: 45 ft, 14 AWG to 10 AWG copper, $89.10

    Cost of the plans
      10 AWG copper: 75 ft, $73.50
      8 AWG copper: 50 ft, $87.50
      Labor: $135.00
      Total: $296.00

Each run keeps its wire, for nothing, or is pulled again in a thicker, priced conductor of the same
material. That costs its length times the price, rounded up to a cent, plus the labor. Afterwards no
point is over the limit and no run is undersized. **A plan doesn't check conduit fill, terminals or
ground wire size.** A run that's [marked `(closed)`](#runs-that-are-closed-in) always keeps its
wire, and the plan makes up for its drop with the other runs.

A circuit gets no plan if it has over 40 runs, closed ones included, if no priced wire is enough
even without its marks, or else if a closed run would have to be pulled. The total is then marked
`(incomplete)`. An unreadable email doesn't mark the total, so look at that list too, and at any
plan that `may be out of date`.

## What foremen write
One circuit to an email, with its runs in order from the panel:

    Panel: LP-1
    Circuit: 12
    Run: 50 ft, 12 AWG, copper, 0 A, junction box
    Run: 30 ft, #14, cu, 6.5 A

A run is its one-way length in feet, its size (12, 1/0 or 250 kcmil), copper or aluminum, the load
at its far end in amps, and an optional name with no commas. The length and the load need their
units, and each run needs a line of its own. A load goes on its run's line, so one like `Load: 15 A`
makes the email unreadable. A greeting, a signature and a quoted reply are ignored. A correction
gives the whole circuit again, and the email that was sent last is used.

A run's name may mention a length, a conductor or a load, but two of those look like another run,
and make the email unreadable. A size like `#14` or `1/0` counts as a conductor. So `room #12` is
read, but **`room #12 8 ft strips` is refused.** Write `room 12 8 ft strips`. `#101` is no wire
size.

### Runs that are closed in
If a run is already under the slab or behind drywall, put `(closed)` anywhere in its name, in any
case, and no plan will pull it. **The mark goes after the load's comma,** even if there's no other
name:

    Run: 60 ft, 12 AWG, copper, 0 A, home run (closed)
    Run: 40 ft, 12 AWG, copper, 4 A, (closed)

The parentheses are needed, so "closed office" is no mark. `4 A (closed)` lacks a comma and
`0 A, home run, (closed)` has one too many, so either makes the email unreadable. **So does a mark
on any unquoted line but a `Run:` line,** such as one that has wrapped onto the next line, one in a
sentence, or `Circuit: 3 (closed)`. A mark in the subject or an attachment is missed with no
warning. Only the email that's in use counts, so a correction has to give the marks again.

## What the office should know
Save the foreman's own email, and not a forward of it, since old details that are sent again would
undo his correction. So an email is listed as unreadable if a line above its details says "forwarded
message" or has an address in angle brackets, like `<al@example.com>`. Only the lines below any `>`
quote count, so he can still type a correction under one. **A quote with none of these signs is
still read as new details,** unless it's marked with `>` or has an English Outlook's heading.

**These aren't counted, and the report won't warn you of them:**
- One figure in a load's name, such as the 10 A in "lights and a 10 A heater".
- A load in a sentence, such as "plus a 15 A heater".
- Runs inside a quoted email, even if the foreman added them there. Under Outlook's heading, the
  quote goes on to the end of the email.
- Anything in an attached file other than a text or an email. Photos, PDFs, spreadsheets, and Word,
  RTF, .msg, .mbox and uuencoded files aren't searched.

Runs in an attached text or email aren't counted either, but if one begins with `Run:`, or the
file's encoding is damaged, the email is listed as unreadable. That goes for any file that's sent as
text or as an email, and for any whose name ends in .txt or .eml, even a uuencoded one.

Keep each job in a mailbox of its own, and have a circuit's name written the same way each time,
since circuit 01 isn't circuit 1.

### Emails that are joined
Each email in the file begins with a separator, such as
`From al@example.com Tue Jan  5 15:00:00 2027`. If one is missed, two emails are listed as one
unreadable email, since "another email may be joined to it on this line". Find that line in the
file, where it may have one more `>` in front, and mend it:
- If there's anything before the `From `, even a `>` or a space, break the line there. That happens
  when you join two mailbox files and the first doesn't end with a newline.
- If it's in another form, like `From MAILER-DAEMON` or `From al@example.com 1/5/2027 3:00:00 PM`,
  cut it down to `From` and the sender's address, as in `From al@example.com`.
- If no email begins there, and it's only text above a quoted heading, add a blank line below it.

**These joins can still go unnoticed,** and the second email is then on no list:
- It has no `From ` line at all, or it was added in another encoding, such as UTF-16.
- Its `From ` line has no usual date, and comes after other text, as in `ThanksFrom MAILER-DAEMON`.
- Its `From ` line is in another form or follows a `>`, and the header doesn't come straight below
  it, lacks `From:` or `Date:`, or is broken above one of those by a line that isn't a header's.

## The table
A CSV file with the columns `size`, `material`, `ohms_per_kft` (for 1,000 feet of one conductor)
and `ampacity` (in amps). [The example's](example/conductors.csv) figures are only a sample, so
use those from your own code book. A run's drop is 2 × length × resistance × current.

`--plan` also needs the column `price_per_ft`, which is otherwise ignored. It's the dollars for one
foot of run, with all its wires, above 0 and with up to 3 decimals. Leave it blank for a conductor
that you can't buy. A run that already has that conductor may keep it.

## What's proved
The proofs take the emails and the table as they were read. Most of reading, and laying out the
report, is [only tested](#whats-only-tested). So a run or a `(closed)` that's missed in reading can
still give a wrong answer.

About the check:
- A run's current is the sum of the loads at and beyond it. The drop at a point is the sum of the
  drops of the runs before it, with no rounding, and never decreases going away from the panel.
  Feet, amps, ohms per 1,000 feet, volts and percentages are scaled correctly.
- A circuit is on the list to fix exactly when the drop at some point exceeds the limit.
- A drop's volts and percentage are the exact ones, rounded up to two decimals, and are written
  with the right digits. Rounding never moves a percentage across the limit.
- A run is undersized exactly when its current exceeds its conductor's ampacity. The conductor
  suggested carries the current, no smaller one of that material in the table does, and one is
  suggested whenever the table has one.
- Every email is used, superseded or unreadable. Each circuit that has a readable email is checked
  exactly once, with the runs of its latest one, and no other circuit is checked.
- A circuit is marked as possibly out of date exactly when its name was found in an unreadable email
  that isn't known to be older than the one in use.
- All is well exactly when no email is unreadable, and no checked circuit has a point over the limit
  or an undersized run.

About a plan, given the circuit's runs, the table, the limit and the labor:
- Each run keeps its wire or gets a thicker, priced one of the same material from the table, and the
  circuit then has no point over the limit and no undersized run.
- A closed run keeps its wire. A run whose name is plain ASCII is closed exactly when that has
  `(closed)` in it, in any case. Finding the mark in other names is only tested.
- A pulled run costs its length times the price, rounded up to a cent, plus the labor. The plan
  costs the sum of its runs, and the drop that it leaves is the one at the far end.
- A circuit is refused for having too many runs exactly when it has over 40. Any other gets the
  cheapest plan that keeps these rules, if there is one.
- If there isn't, a closed run is blamed exactly when there would be a plan without the marks.
  Otherwise the reason is that no priced wire is enough.
- The total is the sum of the plans, and also of the wire and the labor, to the cent.

About reading:
- Once the mailbox is split into emails, none is skipped, repeated or moved.
- An email is accepted exactly when it has a date, its text is all plain and keeps the next rule,
  and none of these was found: damaged encoding, a run in an attachment, another email joined to it,
  or a `From ` line that cut it in two.
- Its text has to name one panel and one circuit, and then give one or more runs that can all be
  read, with nothing else in between. Neither name, nor any other unquoted line, may look like a
  run, and no `Load:` line may hold a figure. Only a `Run:` line or a quoted one may have
  `(closed)`. Any sign of a forward or a quote above the details must have a `>` line between it and
  them.
- Every line that isn't blank is looked at, in order, until an Outlook quote begins.
- An accepted email has one run for each `Run:` line, in the same order. The run's length, size,
  material, load and name each come from their own field, and its conductor is the table's one row
  for that size and material.

## What's only tested
- Splitting the mailbox into messages, decoding them, gathering their text, finding damage, cuts,
  joins and attached runs, reading senders and dates, and matching circuits' names. So it's only
  tested that every email in the *file* is accounted for. A file that was cut off between two runs
  of a plain email isn't noticed, and that circuit is checked from the runs that are left.
- Which line of an unreadable email is shown, and which circuits it names.
- Telling a line's label, whether it's blank or a sign of a forward or a quote, and where an Outlook
  quote begins. Reading numbers, sizes, materials and the table's rows, and that a well-written run
  is accepted.
- Whether a name or an unlabeled line looks like a run. That's a guess, whose rules are in
  [NOTES.md](NOTES.md), so a run that's written loosely enough there can still be missed.
- That a mark on a `Run:` line is in the run's name or else refused, and never changes the verdict
  on that name. Finding a mark on a line that isn't plain ASCII.
- That each circuit that needs a plan is planned, from its own runs, and which of several equally
  cheap plans is shown. The feet and dollars listed for each conductor, reading prices, and adding
  `(incomplete)` to the total and `may be out of date` to a plan.
- That the search for a plan ends, and how soon. 500 ordinary circuits take under a second, and so
  do most circuits of 40 runs, though one with its whole load at the far end can take a few seconds.
  It can take 20 or more with made-up prices, such as ones that rise evenly as resistance falls.
- Passing the options in, laying the figures and the lists out in the report, writing lengths and
  amps, the circuits' order, and turning the result into an exit code.

The whole report and the exit code are compared with a separate model, on generated mailboxes with
several panels and senders, fractional lengths and loads, voltages up to 600 and any limit.
So are the plans, for circuits of up to five runs, against a model that tries every rewiring.
