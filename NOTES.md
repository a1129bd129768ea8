# Notes

## Open questions
There are none.

## Rules that must always hold
1. A run's current is the sum of the loads at and beyond it.
2. The drop at a point is the sum of the drops of the runs between it and the panel, so it never
   decreases going away from the panel.
3. A circuit is on the list to fix exactly when the drop at some point on it exceeds the limit.
4. The conductor suggested for a run carries its current, and no smaller one of that material in
   the table does.
5. Every email in the file is used, superseded by a later one, or listed as unreadable, by itself or
   with the one that it's joined to. That covers any email with From and Date headers below a
   `From ` line, apart from the joins that README.md says can go unnoticed.
6. A circuit is checked once, from the latest email about it that could be read.
7. One run that can't be read makes the whole email unreadable, so a circuit is never checked from
   just the others.
8. An email with a sign of a forward or a quote above its details never replaces another. A sign is
   a line that says "forwarded message", in any case, or has an email address in angle brackets,
   with no line that begins with > from there to the details.
9. A circuit that's rewired as its plan says, and emailed again, is within the limit and has no
   undersized run.
10. No allowed plan is cheaper than the one shown. In an allowed plan, each run keeps its wire or is
    pulled again in a thicker, priced conductor of the same material, and rules 9 and 12 hold.
11. The total is the sum of the plans, and also of the wire and the labor, to the cent.
12. In a used email's text, every unquoted mark, which is `(closed)` in any case, is in a run's
    name, and no plan pulls that run. Adding a mark to the end of a run's name never changes whether
    its email is read. That doesn't cover a `Run:` line that ends in a dated separator, which is a
    join and not a name.
13. "A closed run would have to be pulled" appears only if no plan is allowed, but one would be
    without the marks. "No priced wire is enough" appears only if none would be even then.

## Other rules
- An undersized run is listed under a heading of its own, and doesn't put its circuit on the list to
  fix. Ampacities are used as the table gives them, with no derating or 125% for continuous loads.
- Every circuit is taken as two-wire, which overstates the drop of a balanced three-phase one.
- "Later" means sent later. An email from a phone whose clock is far ahead wins until it's removed.
- One mailbox is one job, so a circuit is known by its panel and its own name alone.
- Apart from case, names must match: circuit 01 isn't circuit 1, and LP1 isn't LP-1.
- Wrapped lines aren't rejoined, even in format=flowed. So an email is unreadable if a run other
  than its last was wrapped, and the last may lose its name.
- One figure in a load's name, a load in a sentence, runs inside a quote, and photos, PDFs and
  spreadsheets aren't counted, and don't make an email unreadable.
- A drop equal to the limit passes. Printed drops and percentages are rounded up to two decimals.
- Lengths have up to 2 decimals, loads and ampacities 3, resistances 6, and the options 2. A number
  with more is refused, not rounded. A length or a load may be 0.
- Labels, units and names are matched in any case. Invisible characters in a name don't count, and
  a panel's or a circuit's name with bytes that can't be decoded makes the email unreadable.
- The Panel and Circuit lines come before the runs, once each, in either order.
- Any other text between the details makes an email unreadable. So does text before or after them
  that may be a run: a number in feet, AWG or kcmil, `Run:` before a number, or a material between
  commas or between two numbers. The same goes for the name of a panel or a circuit, though a tag
  like 2AL1 is allowed. A line may also be a run if it begins with "Run" and has three numbers, or
  has two and then a load that's set off by a comma or a semicolon.
- An unquoted line above or below the details that's labeled `Load:` or `Loads:`, and holds a digit,
  makes the email unreadable.
- A load's name may mention a length, a conductor or a load, as "8 ft strip lights" does, and that
  isn't counted. A name that may hold another run makes the email unreadable: one with two of those
  three, with `Run:` before a number, or with a material between two numbers. So does a name that's
  only loads, such as "10 A + 4 A".
- In a load's name, #1 to #40 and 1/0 to 4/0 count as conductors, whether or not the table has them.
  "#2A" counts only as a load.
- Lines before or after the details that begin with > are ignored. So is everything from a `From:`
  line that's followed by a `Sent:` line, which is how Outlook quotes an earlier email. It's the
  same if a `Subject:` line follows before any details, unless "Forwarded message" is just above.
- An email with a sign of a forward or a quote (rule 8) is unreadable, and its first sign is shown,
  ahead of any other wrong line in its text. An address is one word with an @ inside it, other than
  a web link, and may have spaces around it. A bare address is no sign.
- Only plain text is read, and attachments aren't. An email is unreadable if it has HTML with no
  plain version, or if its MIME structure or encoding is damaged. Then no line is shown. It's also
  unreadable if a text or an email that's attached to it has an unquoted `Run:` line. An attached
  email's own attachments are searched too, and a file whose name ends in .eml is taken for an
  email. Emails that are attached more than 100 deep count as damage.
- An attached file is a text if its type says so, or if its name ends in .txt, in any case, even if
  it's uuencoded. Its lines may end in CR alone, and in HTML they also end at a heading, a rule or
  any other block, but not at a table's cell. Damaged or unknown encoding in an attached text or
  email makes the email unreadable, ahead of any run in that file. In other files it doesn't matter.
- An email that uses a conductor that isn't in the table is unreadable.
- An email's date is its Date header, in UTC if that has no known zone, or the mailbox's date for it
  if there's no such header. One that can't be dated is unreadable. Of two with the same date, the
  one further down the file is later.
- An unreadable email replaces nothing, and stays listed even once it's been corrected. If it names
  a circuit and isn't known to be older than the email in use, that circuit is marked as possibly
  out of date. That goes for each circuit that it names, even in HTML, but not for one that it only
  quotes, nor for one after the first whose two names come to over 250 bytes.
- Every email in the file counts, even one that a mail program has marked as deleted, or has put
  there to hold its own data.
- The mailbox is divided at its `From ` lines, whatever a Content-Length field says. A piece with no
  From or Date header, and no date on that line, may be the rest of the email before it, so both are
  unreadable.
- If a line of the file ends in a dated separator, after text other than > marks and their spaces,
  two mailboxes may have been joined there. The email that holds the line is unreadable, for that
  reason before any other, and the two count as one. That goes for a line in a header or an
  attachment too, and for one that itself begins with From. It's shown with its spacing kept.
- It's the same for a line that begins with `From `, after any > marks and spaces, if unquoted
  header lines follow it directly and include `From:` and `Date:`, in any case. A header line is a
  word and a colon, or an indented line below one. A separator, or a line straight below one, is no
  such join.
- Circuits are listed by panel and then by circuit, with 2 before 10 in a name's first number.
  Emails are numbered in the file's order. A load's name is cut to 30 columns.
- A table with a bad row, a conductor listed twice or no rows is refused, and so is one that isn't
  UTF-8 or has two columns of the same name. Other columns are ignored.
- With `--plan`, a table is also refused if it has no `price_per_ft` column, or a price that's
  neither blank nor a number above 0 with up to 3 decimals, even for a conductor that no plan needs.
  A price has no $ sign. `--labor` is 0 or more, and is a bad option without `--plan`, even as 0.
- Among the cheapest plans, the one shown pulls the fewest runs, then leaves the least exact drop at
  the far end, then has the thinner wire in the last run where they differ.
- "Thicker" goes by size alone, whatever resistance, ampacity or price the table gives.
- A circuit that needs a plan and has over 40 runs says so, whether or not any wire would be enough.
  Closed runs count toward the 40.
- Invisible characters inside `(closed)` don't count, but spaces do, so `( closed )` is no mark.
- A mark on an unquoted line of the email's own text, other than a `Run:` line, makes the email
  unreadable, with or without `--plan`. The first wrong line is shown, and one that's wrong in
  another way too gets that other reason. A mark in the subject or an attachment is ignored.
- The circuits that an unreadable email names are found without their marks, so
  `Circuit: 3 (closed)` marks circuit 3 as possibly out of date.
- A run's name is judged as if its marks weren't there, and is shown with them. So `10 A (closed)`
  is a second load, and `2AL1 (closed)` is a tag.
- Plans are in the report's order. The first line for a circuit that may be out of date says so,
  even if it has no plan, and its plan counts in the total.
- Wire is listed copper first, thinnest first, and its dollars are the sums of the runs' rounded
  costs. A run of 0 ft that's pulled again costs the labor, and its conductor is listed.
