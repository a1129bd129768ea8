# Reviews

## 2027-01-07, at 0b18901
**Tried,** on the built program: forwards, quotes, attachments, HTML, joined and cut mailboxes, odd
dates, names, tables and options, the limit's edge, the largest numbers, pipes and links. 150,000
damaged emails caused no panic. On 4,500 small circuits with closed runs and many ties, the plans,
reasons and totals matched a separate search of every rewiring. Each of 2,000 circuits of 40 runs
took 0.5 s or less, and 100,000 emails or a 425 MB mailbox under 2 s. I found no wrong figure or
plan for an email that was read in full.

The cases below use `--table example/conductors.csv --volts 120 --max-drop 3`. "The short circuit"
is this text, which passes at 1.64%:

    Panel: LP-1
    Circuit: 3
    Run: 40 ft, 14 AWG, copper, 8 A, hall

### Bugs, worst first
**1. A run in an attached .txt file is skipped with no warning, if the file is sent with no
particular type.** The mailbox:

    From al@example.com Mon Jan  4 15:00:00 2027
    From: Al <al@example.com>
    Date: 4 Jan 2027 10:00:00 -0500
    Content-Type: multipart/mixed; boundary=b

    --b
    Content-Type: text/plain

    Panel: LP-1
    Circuit: 3
    Run: 40 ft, 14 AWG, copper, 8 A, hall

    --b
    Content-Type: application/octet-stream
    Content-Disposition: attachment; filename=rest.txt

    Run: 100 ft, 14 AWG, copper, 6 A, far

    --b--

- Right: the email is unreadable, with exit code 1. README.md and NOTES.md promise that for a `Run:`
  line in an attached text. It's what happens if the same file is sent as `text/plain`, or if an
  email of this type is named rest.eml. With both runs, the circuit is over the limit, at 5.94%.
- Seen: "drop within the limit", 1.64%, 0 unreadable, exit code 0. It's the same in base64.

**2. A correction in HTML can leave its circuit without the "May be out of date" mark.** Send the
short circuit, and a day later an email with `Content-Type: text/html` and this body, whose source
is wrapped at a space:

    <p>Panel:
    LP-1</p><p>Circuit: 3</p><p>Run: 140 ft, 14 AWG, copper, 8 A</p>

- Right: circuit 3 is marked, as it is without the line break, which a mail program shows as a
  space. NOTES.md says that an unreadable email marks "each circuit that it names, even in HTML".
- Seen: the email is listed as unreadable, with no line or circuit shown, and circuit 3 is "within
  the limit" with no mark. The correction is at 5.74%. If the older circuit needs a plan, that lacks
  its mark too.
- The mark is also missing if the two names are in `<h3>` headings, if a table has each label and
  value in cells on source lines of their own, or if the HTML comes with a plain version that's
  empty or says only "View this in HTML."

**3. An HTML reply marks a circuit that it only quotes.** Send the short circuit, and a day later
this as `text/html`:

    <p>Thanks</p><blockquote type=cite><div>Panel: LP-1</div><div>Circuit: 3</div>
    <div>Run: 140 ft, 14 AWG, copper, 8 A</div></blockquote>

- Right: no mark. NOTES.md says "not for one that it only quotes".
- Seen: "May be out of date: email 2". It's only a false alarm.

### For the owner to decide
Each of these follows a rule or a gap that README.md or NOTES.md names, but could hurt. I saw each.

A circuit that's over the limit passes, with exit code 0:
- **An email vanishes after a `>` line.** If the first of two joined mailboxes ends in `>` or `> `
  with no newline, as a quoted reply may, the second's first email is on no list. A correction to
  140 ft was lost that way. NOTES.md leaves this case out, but README.md says that a join is listed.
  An email also vanishes if it's joined at a separator with no date, or is added with no separator.
- **A file that's cut short isn't noticed,** if a plain email ends between runs, in a run's name or
  just after the word `Run`. The circuit is checked from its first runs, despite rule 7.
- **A forward can still undo a correction,** if the forwarded email has a `>` line above its
  details. That line cancels "Forwarded message", so the old 40 ft replaced the later 140 ft.
- **The mark turns off the check for a second load.** `8 A, 10 A` makes the email unreadable, but
  `8 A, 10 A (closed)` and `8 A, 10 A + 4 A (closed)` are read as 8 A. So is
  `8 A, 10 A heater and 4 A fan`, though README.md warns only of one figure in a name.
- **A load's line is skipped if its label is dressed up:** `*Load:* 15 A` (bold, in plain text),
  `- Load: 15 A`, `Load 2: 15 A`, or `Load: 15 A` after an invisible character.
- **A loosely written last run is skipped,** such as `100′ #14 10A heater`, with a prime for feet.
- **`Run:` lines are skipped in an attached RTF or .mbox file,** and in an attached text that begins
  with an email's `From:` and `Subject:` lines.

A plan is wrong, with no warning:
- **A wrapped `(closed)` is lost** (the open question in NOTES.md). With the mark on the next line,
  even in format=flowed, the plan pulled the closed home run for $137.20.
- **`Circuit: 3 (closed)` is a new circuit.** Sent as a correction to circuit 3, it replaces
  nothing. Both get a plan that pulls the run, and the total doubles, to $274.40.

An unreadable correction is listed, but its circuit isn't marked as possibly out of date:
- If its details are all in an attached text, if they're below a memo's `From:` and `Subject:`
  lines, or if it's the second email at a join.
