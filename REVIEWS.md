# Reviews

## 2027-01-07, at 0b18901
**Tried,** on the built program: forwards, quotes, attachments, HTML, joined and cut mailboxes, odd
dates, names, tables and options, the limit's edge, the largest numbers, pipes and links. 150,000
damaged emails caused no panic. On 4,500 small circuits with closed runs and many ties, the plans,
reasons and totals matched a separate search of every rewiring. Each of 2,000 circuits of 40 runs
took 0.5 s or less, and 100,000 emails or a 425 MB mailbox under 2 s. I found no wrong figure or
plan for an email that was read in full.

The cases below use `--table example/conductors.csv --volts 120 --max-drop 3`. "The short circuit"
is this text, which passes at 1.64%:

    Panel: LP-1
    Circuit: 3
    Run: 40 ft, 14 AWG, copper, 8 A, hall

### Bugs, worst first
**1. A run in an attached .txt file is skipped with no warning, if the file is sent with no
particular type.** The mailbox:

    From al@example.com Mon Jan  4 15:00:00 2027
    From: Al <al@example.com>
    Date: 4 Jan 2027 10:00:00 -0500
    Content-Type: multipart/mixed; boundary=b

    --b
    Content-Type: text/plain

    Panel: LP-1
    Circuit: 3
    Run: 40 ft, 14 AWG, copper, 8 A, hall

    --b
    Content-Type: application/octet-stream
    Content-Disposition: attachment; filename=rest.txt

    Run: 100 ft, 14 AWG, copper, 6 A, far

    --b--

- Right: the email is unreadable, with exit code 1. README.md and NOTES.md promise that for a `Run:`
  line in an attached text. It's what happens if the same file is sent as `text/plain`, or if an
  email of this type is named rest.eml. With both runs, the circuit is over the limit, at 5.94%.
- Seen: "drop within the limit", 1.64%, 0 unreadable, exit code 0. It's the same in base64.

**2. A correction in HTML can leave its circuit without the "May be out of date" mark.** Send the
short circuit, and a day later an email with `Content-Type: text/html` and this body, whose source
is wrapped at a space:

    <p>Panel:
    LP-1</p><p>Circuit: 3</p><p>Run: 140 ft, 14 AWG, copper, 8 A</p>

- Right: circuit 3 is marked, as it is without the line break, which a mail program shows as a
  space. NOTES.md says that an unreadable email marks "each circuit that it names, even in HTML".
- Seen: the email is listed as unreadable, with no line or circuit shown, and circuit 3 is "within
  the limit" with no mark. The correction is at 5.74%. If the older circuit needs a plan, that lacks
  its mark too.
- The mark is also missing if the two names are in `<h3>` headings, if a table has each label and
  value in cells on source lines of their own, or if the HTML comes with a plain version that's
  empty or says only "View this in HTML."

**3. An HTML reply marks a circuit that it only quotes.** Send the short circuit, and a day later
this as `text/html`:

    <p>Thanks</p><blockquote type=cite><div>Panel: LP-1</div><div>Circuit: 3</div>
    <div>Run: 140 ft, 14 AWG, copper, 8 A</div></blockquote>

- Right: no mark. NOTES.md says "not for one that it only quotes".
- Seen: "May be out of date: email 2". It's only a false alarm.

### For the owner to decide
Each of these follows a rule or a gap that README.md or NOTES.md names, but could hurt. I saw each.

A circuit that's over the limit passes, with exit code 0:
- **An email vanishes after a `>` line.** If the first of two joined mailboxes ends in `>` or `> `
  with no newline, as a quoted reply may, the second's first email is on no list. A correction to
  140 ft was lost that way. NOTES.md leaves this case out, but README.md says that a join is listed.
  An email also vanishes if it's joined at a separator with no date, or is added with no separator.
- **A file that's cut short isn't noticed,** if a plain email ends between runs, in a run's name or
  just after the word `Run`. The circuit is checked from its first runs, despite rule 7.
- **A forward can still undo a correction,** if the forwarded email has a `>` line above its
  details. That line cancels "Forwarded message", so the old 40 ft replaced the later 140 ft.
- **The mark turns off the check for a second load.** `8 A, 10 A` makes the email unreadable, but
  `8 A, 10 A (closed)` and `8 A, 10 A + 4 A (closed)` are read as 8 A. So is
  `8 A, 10 A heater and 4 A fan`, though README.md warns only of one figure in a name.
- **A load's line is skipped if its label is dressed up:** `*Load:* 15 A` (bold, in plain text),
  `- Load: 15 A`, `Load 2: 15 A`, or `Load: 15 A` after an invisible character.
- **A loosely written last run is skipped,** such as `100′ #14 10A heater`, with a prime for feet.
- **`Run:` lines are skipped in an attached RTF or .mbox file,** and in an attached text that begins
  with an email's `From:` and `Subject:` lines.

A plan is wrong, with no warning:
- **A wrapped `(closed)` is lost** (the open question in NOTES.md). With the mark on the next line,
  even in format=flowed, the plan pulled the closed home run for $137.20.
- **`Circuit: 3 (closed)` is a new circuit.** Sent as a correction to circuit 3, it replaces
  nothing. Both get a plan that pulls the run, and the total doubles, to $274.40.

An unreadable correction is listed, but its circuit isn't marked as possibly out of date:
- If its details are all in an attached text, if they're below a memo's `From:` and `Subject:`
  lines, or if it's the second email at a join.

## 2027-01-07, a second look, at 5ba4aaa
**Tried,** where the review above didn't look: other programs' separators, how attachments are
encoded and nested, other versions of an email's text, charsets, senders, bounces, and lines of a
megabyte or two. I ran 1,800 emails from Python's mail library, in 8 charsets and with both line
endings. On their 788 circuits of 6 to 40 runs, every line of the plans and the costs matched a
separate search. Each of 3,000 circuits of 30 to 40 runs, with up to 26 sizes in the table, took
1.3 s or less. I saw no panic, and no wrong figure or plan for an email that was read in full.

The options and "the short circuit" are as above. Its three bugs aren't repeated here.

### Bugs, worst first
**1. An email vanishes if its `From ` line is in an unusual form,** even after a blank line:

    From al@example.com Mon Jan  4 15:00:00 2027
    From: Al <al@example.com>
    Date: 4 Jan 2027 10:00:00 -0500

    Panel: LP-1
    Circuit: 3
    Run: 40 ft, 14 AWG, copper, 8 A, hall

    From al@example.com 1/5/2027 3:00:00 PM
    From: Al <al@example.com>
    Date: 5 Jan 2027 10:00:00 -0500
    Subject: Correction

    Panel: LP-1
    Circuit: 3
    Run: 140 ft, 14 AWG, copper, 8 A, hall

- Right: the correction is used, at 5.74%, or something is listed or refused. SPEC.md accounts for
  every email in the file, NOTES.md divides it "at its `From ` lines", and README.md asks only for a
  newline at a join. A file that *begins* with that line is refused, with exit code 2.
- Seen: "Emails: 1 (1 used, 0 superseded, 0 unreadable)", 1.64%, exit code 0.
- It's the same with `From MAILER-DAEMON`, `From Al Ruiz <al@example.com>` or
  `From al@example.com Tue Jan 5 2027`, if the second email is about another circuit, or if it has
  a usual separator but was added in UTF-16.

**2. A second run in a load's name is skipped if its size is written `#14` or `1/0`.** Send the
short circuit with this as its run:

    Run: 40 ft, 14 AWG, copper, 8 A, hall then 100 ft of #14 to the far light

- Right: the email is unreadable, as it is with `14 AWG` for `#14`. NOTES.md says so for a name with
  two of a length, a conductor and a load, and README.md shows foremen both spellings. With the 8 A
  at the far light, the circuit is at 5.74%.
- Seen: 1.64%, 0 unreadable, exit code 0. It's the same for `hall then #14 to a 10 A heater`.

**3. A run in an attached text is skipped in more ways than the last review found.** Take the
mailbox of its bug 1, with this as the second part. It's "The rest:" and then that `Run:` line, in
base64 that has lost its fourth character:

    Content-Type: text/plain
    Content-Disposition: attachment; filename=rest.txt
    Content-Transfer-Encoding: base64

    VGhIHJlc3Q6ClJ1bjogMTAwIGZ0LCAxNCBBV0csIGNvcHBlciwgNiBBLCBmYXIK

- Right: the email is unreadable. NOTES.md says so if its "encoding is damaged", and for a `Run:`
  line in an attached text. It's what happens if the file is intact, or if this part is inline.
- Seen: 1.64%, 0 unreadable, exit code 0.
- An undamaged `Run:` line is skipped too: in attached HTML, straight after `<h2>The rest</h2>` or
  `The rest<hr>`; below the first line of a text whose lines end in CR alone; and in a rest.txt
  that's uuencoded in the email's text.

**4. A good email is refused for an attachment that it doesn't have.** Send a `multipart/alternative`
with the short circuit as `text/plain`, and again as `text/enriched`.

- Right: it's used, as it is when the other version is HTML. It has plain text, and nothing attached.
- Seen: unreadable, since "this run is in an attachment, which isn't read". So its circuit isn't
  checked. It's the same for a `text/markdown` or `text/watch-html` version.

**5. A quote isn't ignored if its heading lists Al among other names.** Below the short circuit,
put a blank line, then `From: Pat`, `Date: Monday`, `To: Bo, Al, Cy` and `Subject: Hall`.

- Right: it's used, as it is with Ed for Al. NOTES.md ignores everything from a `From:` line "if a
  `Subject:` line follows before any details".
- Seen: unreadable, since `To: Bo, Al, Cy` "may be a run". A reply that only says thanks, and quotes
  a circuit under that heading, also marks the circuit as possibly out of date.

**6. Invisible characters in a name still count in places,** though NOTES.md says that they don't.

- `Circuit: ` and then only U+200B should be unreadable, as a missing name is. It's accepted. Of two
  such emails, the later 40 ft circuit replaced the earlier 140 ft one, with exit code 0.
- With U+200B before `LP-1`, its circuit 2 should follow LP-1's circuit 1. It's listed after LP-2.

### For the owner to decide
I saw each of these, and each follows a rule, a known gap or a test.
- **Old details undid a correction,** with exit code 0, when they came again as an inline file named
  old.txt in an email's first part, even above a note that called them old. README.md says that
  attached runs aren't counted, but a test has such a part read as the email's own text.
- **So did a bounce or a forward with no known sign:** one under `-----Original Message-----` alone,
  or under `Subject:` and then `From:` with a bare address.
- **An unreadable correction doesn't mark its circuit** if its labels are bold (`*Panel:*`), if its
  `Panel:` follows an invisible character, or if its `Circuit:` shares a line with another detail.
- **`Circuit: *3*`, which is bold in plain text, is a new circuit,** so it replaces nothing.
- **`(closed in)` is no mark,** and the plan pulled that run with no warning.
- **`Run:` lines in a Word file are skipped,** and README.md's list of what isn't counted omits it.
- **A `From - the J-box` line with a `Date:` line under it cuts an email in two,** and the circuit
  passes on the first half. The second half is listed, but the circuit isn't marked.
