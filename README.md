# dropcheck

dropcheck is a command for an electrical contractor's estimator. Foremen email the details of each
branch circuit that they rough in, and the office saves those emails in one mailbox file. dropcheck
reads that file, and reports which circuits lose too much voltage and which wires are too small for
their current. It can also price the cheapest fix for each.

## Checking a job
An email gives one circuit, with its runs of wire in order from the panel. This is one of the four
in [the example's mailbox](example/foremen.mbox):

    Hi Pat,

    Panel: LP-1
    Circuit: 12
    Run: 50 ft, 12 AWG, copper, 0 A, junction box
    Run: 30 ft, 14 AWG, copper, 6 A, bench
    Run: 45 ft, 14 AWG, copper, 10 A, saw

    Thanks, Bo

From the top of this project, build the program, and run it on that mailbox with
[a table of conductors](#the-table). These options allow a drop of 3% of 120 V:

    stet release -o out/dropcheck
    out/dropcheck example/foremen.mbox --table example/conductors.csv --volts 120 --max-drop 3

It prints this report:

    Allowed drop: 3% of 120 V
    Emails: 4 (2 used, 1 superseded, 1 unreadable)

    Panel LP-1, circuit 3: drop within the limit
      From email 3 (al@example.com, 2027-01-05 13:15 UTC)
      Run  Feeds        Length  Load  Current  Conductor      Smallest    Drop  Percent
        1  hall lights  140 ft   8 A      8 A  10 AWG copper  14 AWG    2.72 V    2.26%

    Panel LP-1, circuit 12: OVER THE LIMIT
      From email 2 (bo@example.com, 2027-01-04 19:30 UTC)
      Run  Feeds         Length  Load  Current  Conductor      Smallest    Drop  Percent
        1  junction box   50 ft   0 A     16 A  12 AWG copper  12 AWG    3.09 V    2.58%
        2  bench          30 ft   6 A     16 A  14 AWG copper  12 AWG    6.04 V    5.03%  over, undersized
        3  saw            45 ft  10 A     10 A  14 AWG copper  14 AWG    8.80 V    7.34%  over

    Circuits to fix
      Panel LP-1, circuit 12: over the limit from run 2, reaching 8.80 V (7.34%)

    Undersized runs
      Panel LP-1, circuit 12: run 2 carries 16 A on wire rated 15 A

    Superseded emails
      Panel LP-1, circuit 3: email 1 (al@example.com, 2027-01-04 15:00 UTC), replaced by email 3

    Unreadable emails
      email 4 (bo@example.com, 2027-01-05 21:00 UTC): the length must be like 50 ft, with up to 2 decimals
        > Run: about 60 ft, 10 AWG, copper, 22 A, compressor

For each run, the report gives the current, the drop from the panel to the run's far end, and the
smallest conductor of the same material that would carry the current, whatever its drop. A circuit
is on the list to fix if the drop at some point exceeds the limit. A run whose current exceeds its
wire's ampacity is undersized, which has a list of its own.

Each circuit is checked from the readable email that was sent last. An unreadable email replaces
nothing, but if it may have been a correction, its circuit gets the warning "May be out of date".
Some mistakes bring no warning, so read [the limits](#limits) before you rely on a report.

The command exits with 0 if all is well, with 1 if there's a circuit to fix, an undersized run or an
unreadable email, with 2 if an option or a file can't be used, and with 3 if output was lost.

## The table
The table is a CSV file with the columns `size`, `material`, `ohms_per_kft` (for 1,000 feet of one
conductor) and `ampacity` (in amps). A run's drop is 2 × length × resistance × current. The figures
in [the example's table](example/conductors.csv) are only a sample, so use those from your own code
book. It begins like this:

    size,material,ohms_per_kft,ampacity,price_per_ft
    14,copper,3.07,15,0.42
    12,copper,1.93,20,0.61

The column `price_per_ft` is needed for [plans](#planning-the-fixes), and is otherwise ignored. It's
the dollars for one foot of run, with all its wires, above 0 and with up to 3 decimals. Leave it
blank for a conductor that you can't buy. A run that already has that conductor may keep it.

## What foremen write
A `Run:` line gives the run's one-way length in feet, its size (12, #12, 1/0 or 250 kcmil), copper
or aluminum (cu or al), the load at its far end in amps, and an optional name with no commas. The
length and the load need their units, the conductor has to be in the table, and each run needs a
line of its own. A load goes on its run's line, so a line like `Load: 15 A` makes the email
unreadable. A greeting, a signature and a quoted reply are ignored. A correction gives the whole
circuit again.

A run's name may mention a length, a conductor or a load, but two of those look like another run,
and make the email unreadable. A size like `#14` or `1/0` counts as a conductor. So `room #12` is
read, but **`room #12 8 ft strips` is refused.** Write `room 12 8 ft strips`.

### Runs that are closed in
If a run is already under the slab or behind drywall, put the mark `(closed)` anywhere in its name,
in any case, and no plan will pull it. **The mark goes after the load's comma,** even if there's no
other name:

    Run: 60 ft, 12 AWG, copper, 0 A, home run (closed)
    Run: 40 ft, 12 AWG, copper, 4 A, (closed)

`4 A (closed)` lacks a comma and `0 A, home run, (closed)` has one too many, so either makes the
email unreadable. **So does a mark on any unquoted line but a `Run:` line,** such as one that has
wrapped onto the next line, one in a sentence, or `Circuit: 3 (closed)`. Only the email that's in
use counts, so a correction has to give the marks again.

## What the office should know
Keep each job in a mailbox of its own, since a circuit is known only by its panel and its own name.
Have those written the same way each time, apart from case. Circuit 01 isn't circuit 1, and LP1
isn't LP-1.

Save the foreman's own email, and not a forward of it, since old details that are sent again would
undo his correction. An email is listed as unreadable if a line above its details says "forwarded
message" or has an address in angle brackets, like `<al@example.com>`. Only the lines below any `>`
quote count, so he can still type a correction under one.

Only an email's own plain text is checked. It's listed as unreadable if it has HTML with no plain
version, or if an attached text or email has an unquoted `Run:` line or damaged encoding. That goes
for any file that's sent as text or as an email, and for any whose name ends in .txt or .eml, even a
uuencoded one.

### Emails that are joined
Each email in the file begins with a separator, such as
`From al@example.com Tue Jan  5 15:00:00 2027`. If one is missed, two emails are listed as one
unreadable email, since "another email may be joined to it on this line". Find that line in the
file, where it may have one more `>` in front, and mend it:
- If there's anything before the `From `, even a `>` or a space, break the line there. That happens
  when you join two mailbox files and the first doesn't end with a newline.
- If it's in another form, like `From MAILER-DAEMON` or `From al@example.com 1/5/2027 3:00:00 PM`,
  cut it down to `From` and the sender's address, as in `From al@example.com`.
- If no email begins there, and it's only text above a quoted heading, add a blank line below it.

## Planning the fixes
Add `--plan` to get the cheapest fix for each circuit that's over the limit or has an undersized
run. `--labor` is the cost in dollars of pulling one run again, and is 0 if it's left out.

    out/dropcheck example/foremen.mbox --table example/conductors.csv --volts 120 --max-drop 3 \
      --plan --labor 45

The report and the exit code are the same as above, and this follows:

    Plans
      Panel LP-1, circuit 12: $296.00, leaving 3.50 V (2.92%)
        run 1: 50 ft, 12 AWG to 8 AWG copper, $132.50
        run 2: 30 ft, 14 AWG to 10 AWG copper, $74.40
        run 3: 45 ft, 14 AWG to 10 AWG copper, $89.10

    Cost of the plans
      10 AWG copper: 75 ft, $73.50
      8 AWG copper: 50 ft, $87.50
      Labor: $135.00
      Total: $296.00

Each run keeps its wire, for nothing, or is pulled again in a thicker, priced conductor of the same
material. That costs its length times the price, rounded up to a cent, plus the labor. Afterwards no
point is over the limit and no run is undersized. A [closed run](#runs-that-are-closed-in) always
keeps its wire, and the plan makes up for its drop with the other runs.

A circuit gets no plan if it has over 40 runs, closed ones included, if no priced wire is enough
even without its marks, or else if a closed run would have to be pulled. The total then says
`(incomplete)`.

## Limits
**The figures leave some things out.**
- Every circuit is taken as two-wire, which overstates the drop of a balanced three-phase one.
  Ampacities are used as the table gives them, with no derating or 125% for continuous loads.
- A plan doesn't check conduit fill, terminals or ground wire size.
- An unreadable email doesn't make the total `(incomplete)`, so look at that list too, and at any
  plan that `may be out of date`.
- Plans for 500 ordinary circuits take under a second, and so do most circuits of 40 runs, though
  one with its whole load at the far end can take a few seconds. It can take 20 or more with made-up
  prices, such as ones that rise evenly as resistance falls.

**Some loads, runs and marks are skipped with no warning.**
- A load isn't counted if it's in a sentence, such as "plus a 15 A heater", or on a line like
  `*Load:* 15 A` or `Load 2: 15 A`. Nor are one or two loads among the words of a run's name, such
  as "10 A heater and 4 A fan".
- A run with no `Run:` label is missed if it's written loosely enough, as in `100′ #14 10A heater`.
- Runs inside a quoted email are ignored, even if the foreman added them there. Under Outlook's
  heading, the quote goes on to the end of the email, or of an attached text.
- Photos, PDFs, spreadsheets, and Word, RTF, .msg and .mbox files aren't searched for runs. Nor are
  uuencoded files, unless their names end in .txt or .eml.
- A circuit is checked from its first runs if the file was cut off partway through a plain email. It
  can be the same if the text has a line like `From - the J-box` with a `Date:` line under it.
- `(closed in)`, `( closed )` and "closed office" aren't marks. A mark in the subject or an
  attachment is missed.

**Old details can still undo a correction.**
- A forward does so if there's a `>` line between its heading and its details.
- So does a forward, a bounce or a quote with neither "forwarded message" nor an address in angle
  brackets above it, unless its lines begin with `>` or it has an English Outlook's heading.
- So does a text file that's shown inline as an email's first part, since that's read as its text.

**The warning "May be out of date" can be wrong.**
- An unreadable correction may leave its circuit without it, as with wrapped HTML, bold labels, or
  details that are all in an attachment.
- An HTML reply may put it on a circuit that it only quotes.

**Names are taken as they come.**
- Invisible characters in a name can upset the circuits' order, and a name that has nothing else is
  accepted.
- `Circuit: *3*`, which is bold in plain text, isn't circuit 3, so it replaces nothing.

**Some fair emails are refused,** such as one with a text/enriched version, or the line
`To: Bo, Al, Cy`.

**Some joins go unnoticed,** and the second email is then on no list.
- It has no `From ` line at all, or it was added in another encoding, such as UTF-16.
- Its `From ` line has no usual date, and comes after other text, as in `ThanksFrom MAILER-DAEMON`.
- Its `From ` line is in another form or follows a `>`, and the header doesn't come straight below
  it, lacks `From:` or `Date:`, or is broken above one of those by a line that isn't a header's.

## What's proved
The proofs take the emails and the table as they were read. Most of reading, and laying out the
report, is [only tested](#whats-only-tested). So a run or a mark that's missed in reading can
still give a wrong answer.

These are proved about the check:
- A run's current is the sum of the loads at and beyond it. The drop at a point is the sum of the
  drops of the runs before it, with no rounding, and never decreases going away from the panel.
  Feet, amps, ohms per 1,000 feet, volts and percentages are scaled correctly.
- A circuit is on the list to fix exactly when the drop at some point exceeds the limit.
- A drop's volts and percentage are the exact ones, rounded up to two decimals, and are written
  with the right digits. Rounding never moves a percentage across the limit.
- A run is undersized exactly when its current exceeds its conductor's ampacity. The conductor
  suggested carries the current, no smaller one of that material in the table does, and one is
  suggested whenever the table has one.
- Every email is used, superseded or unreadable. Each circuit that has a readable email is checked
  exactly once, with the runs of its latest one, and no other circuit is checked.
- A circuit gets the warning "May be out of date" exactly when its name was found in an unreadable
  email that isn't known to be older than the one in use.
- All is well exactly when no email is unreadable, and no checked circuit has a point over the limit
  or an undersized run.

These are proved about a plan, given the circuit's runs, the table, the limit and the labor:
- Each run keeps its wire or gets a thicker, priced one of the same material from the table, and the
  circuit then has no point over the limit and no undersized run.
- A closed run keeps its wire. A run whose name is plain ASCII is closed exactly when that has
  `(closed)` in it, in any case. Finding the mark in other names is only tested.
- A pulled run costs its length times the price, rounded up to a cent, plus the labor. The plan
  costs the sum of its runs, and the drop that it leaves is the one at the far end.
- A circuit is refused for having too many runs exactly when it has over 40. Any other gets the
  cheapest plan that keeps these rules, if there is one.
- If there isn't, a closed run is blamed exactly when there would be a plan without the marks.
  Otherwise the reason is that no priced wire is enough.
- The total is the sum of the plans, and also of the wire and the labor, to the cent.

These are proved about reading:
- Once the mailbox is split into emails, none is skipped, repeated or moved.
- An email is accepted exactly when it has a date, its text is all plain and keeps the next rule,
  and none of these was found: damaged encoding, a run in an attachment, another email joined to it,
  or a `From ` line that cut it in two.
- Its text has to name one panel and one circuit, and then give one or more runs that can all be
  read, with nothing else in between. Neither name, nor any other unquoted line, may look like a
  run, and no `Load:` line may hold a figure. Only a `Run:` line or a quoted one may have
  `(closed)`. Any sign of a forward or a quote above the details must have a `>` line between it and
  them.
- Every line that isn't blank is looked at, in order, until an Outlook quote begins.
- An accepted email has one run for each `Run:` line, in the same order. The run's length, size,
  material, load and name each come from their own field, and its conductor is the table's one row
  for that size and material.

## What's only tested
The rest is tested but isn't proved:
- The tests cover splitting the mailbox into messages, decoding them, gathering their text, finding
  damage, cuts, joins and attached runs, reading senders and dates, and matching circuits' names. So
  it's only tested that every email in the *file* is accounted for.
- They cover which line of an unreadable email is shown, and which circuits it names.
- They cover telling a line's label, whether it's blank or a sign of a forward or a quote, and where
  an Outlook quote begins. They also cover reading numbers, sizes, materials and the table's rows,
  and that a well-written run is accepted.
- Whether a name or an unlabeled line looks like a run is a guess, whose rules are in
  [NOTES.md](NOTES.md), and those are only tested.
- It's only tested that a mark on a `Run:` line is in the run's name or else refused, that it never
  changes the verdict on that name, and that one is found on a line that isn't plain ASCII.
- It's only tested that each circuit that needs a plan is planned, from its own runs, and that the
  search for a plan ends. So is the choice among equally cheap plans, as are the feet and dollars
  listed for each conductor, reading prices, and adding `(incomplete)` and `may be out of date`.
- The tests also cover passing the options in, laying out the report, writing lengths and amps, the
  circuits' order, and turning the result into an exit code.

The whole report and the exit code are compared with a separate model, on generated mailboxes with
several panels and senders, fractional lengths and loads, voltages up to 600 and any limit.
So are the plans, for circuits of up to five runs, against a model that tries every rewiring.

## Changing the program
Run `stet test --scripts` for the tests, and `stet prove` for the proofs. [NOTES.md](NOTES.md) has
the rules that must always hold, and the finer ones that this page leaves out.

Each module in src/ has one subject, which its first line gives. A rule is tested beside its module,
as those of src/joins.stet are in src/joins.tests, even if the test runs the whole command. The
emails, tables and reports that tests share are in src/helpers/, and the model is src/model.tests.
The scripts in test/ run the built program on the example and on very large mailboxes.
