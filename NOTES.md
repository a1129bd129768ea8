# Notes

## Open questions
There are none.

## Rules that must always hold
1. A run's current is the sum of the loads at and beyond it.
2. The drop at a point is the sum of the drops of the runs between it and the panel, so it never
   decreases going away from the panel.
3. A circuit is on the list to fix exactly when the drop at some point on it exceeds the limit.
4. The conductor suggested for a run carries its current, and no smaller one of that material in
   the table does.
5. Every email in the file is used, superseded by a later one, or listed as unreadable, by itself or
   with the one that it's joined to. That covers any email with From and Date headers below a
   `From ` line, apart from the joins that README.md says can go unnoticed.
6. A circuit is checked once, from the latest email about it that could be read.
7. One run that can't be read makes the whole email unreadable, so a circuit is never checked from
   just the others.
8. An email with a sign of a forward or a quote above its details never replaces another. A sign is
   a line that says "forwarded message", in any case, or has an email address in angle brackets,
   with no line that begins with > from there to the details.
9. A circuit that's rewired as its plan says, and emailed again, is within the limit and has no
   undersized run.
10. No allowed plan is cheaper than the one shown. In an allowed plan, each run keeps its wire or is
    pulled again in a thicker, priced conductor of the same material, and rules 9 and 12 hold.
11. The total is the sum of the plans, and also of the wire and the labor, to the cent.
12. In a used email's text, every unquoted mark, which is `(closed)` in any case, is in a run's
    name, and no plan pulls that run. Adding a mark to the end of a run's name never changes whether
    its email is read. That doesn't cover a `Run:` line that ends in a dated separator, which is a
    join and not a name.
13. "A closed run would have to be pulled" appears only if no plan is allowed, but one would be
    without the marks. "No priced wire is enough" appears only if none would be even then.

## Other rules
These are the ones that neither SPEC.md nor README.md gives.

### The mailbox
- Every email in the file counts, even one that a mail program has flagged as deleted, or has put
  there to hold its own data.
- The mailbox is divided at its `From ` lines, whatever a Content-Length field says. A piece with no
  From or Date header, and no date on that line, may be the rest of the email before it, so both are
  unreadable.
- A line of the file is a join in two cases, even in a header or an attachment. One is that it ends
  in a dated separator, after text other than > signs and their spaces, even if it begins with From.
  The other is that it begins with `From `, after any > signs and spaces, and unquoted header lines
  follow it directly and include `From:` and `Date:`, in any case, unless it's a separator or is
  straight below one. A header line is a word and a colon, or an indented line below one. A join is
  the reason that's given before any other, and its line is shown with its spacing kept.
- An email's date is its Date header, in UTC if that has no known zone, or the mailbox's date for it
  if there's no such header. One that can't be dated is unreadable. Of two with the same date, the
  one further down the file is later. One from a phone whose clock is far ahead wins until it's
  removed.

### An email's text
- An email whose MIME structure or encoding is damaged is unreadable. No line is shown for that, or
  for HTML with no plain version.
- An attached email's own attachments are searched too, and emails that are attached more than 100
  deep count as damage. A file's name may end in .txt or .eml in any case. Its lines may end in CR
  alone, and in HTML they also end at a heading, a rule or any other block, but not at a table's
  cell. Unknown encoding counts as damage, which is reported ahead of any run in that file. Damage
  doesn't matter in a file that isn't searched.
- Wrapped lines aren't rejoined, even in format=flowed. So an email is unreadable if a run other
  than its last was wrapped, and the last may lose its name.
- A quote is a line before or after the details that begins with >, or everything from Outlook's
  heading on. That heading is a `From:` line with a `Sent:` line next. It's also a `From:` line that
  a `Subject:` line follows before any details or any line that may be a run, unless "Forwarded
  message" is just above.
- The first sign of a forward or a quote (rule 8) is shown ahead of any other wrong line in the
  text. An address is one word with an @ inside it, other than a web link, and may have spaces
  around it.

### The details
- The Panel and Circuit lines come before the runs, once each, in either order. Labels and units are
  matched in any case.
- Any other text between the details makes an email unreadable. So does an unquoted line before or
  after them that's labeled `Load:` or `Loads:` and holds a digit, or that may be a run.
- A line, or a panel's or a circuit's name, may be a run if it has a number in feet, AWG or kcmil,
  `Run:` before a number, or a material between commas or between two numbers, though a tag like
  2AL1 is allowed. A line also may if it begins with "Run" and has three numbers, or has two and
  then a load that's set off by a comma or a semicolon.
- A panel's or a circuit's name is refused if it may be a run, or has bytes that can't be decoded.
  Invisible characters don't count when two names are compared.
- A run's name is also refused if it has `Run:` before a number or a material between two numbers,
  other than in a tag, or if it's only loads, such as "10 A + 4 A". In it, #1 to #40 and 1/0 to 4/0
  count as conductors, whether or not the table has them, and "#2A" counts only as a load.
- Invisible characters inside a mark don't count. A run's name is judged as if its marks weren't
  there, and is shown with them, so `10 A (closed)` is a second load and `2AL1 (closed)` is a tag. A
  mark off a `Run:` line is refused even without `--plan`. The first wrong line is shown, and one
  that's wrong in another way too gets that other reason.
- Lengths have up to 2 decimals, loads and ampacities 3, resistances 6, and the options 2. A number
  with more is refused, not rounded. A length or a load may be 0.

### The report
- An unreadable email stays listed even once it's been corrected. The circuits that it may put out
  of date are those on its unquoted Panel and Circuit lines, without their marks, even in HTML. One
  after the first is left out if its two names come to over 250 bytes.
- Circuits are listed by panel and then by circuit, with 2 before 10 in a name's first number.
  Emails are numbered in the file's order. A run's name is cut to 30 columns.

### The table and the plans
- A table with a bad row, a conductor listed twice or no rows is refused, and so is one that isn't
  UTF-8 or has two columns of the same name. Other columns are ignored. With `--plan`, so is one
  with a bad price, even for a conductor that no plan needs. A price has no $ sign.
- `--labor` is 0 or more, and is a bad option without `--plan`, even as 0.
- "Thicker" goes by size alone, whatever resistance, ampacity or price the table gives.
- Among the cheapest plans, the one shown pulls the fewest runs, then leaves the least exact drop at
  the far end, then has the thinner wire in the last run where they differ.
- A circuit that needs a plan and has over 40 runs says so, whether or not any wire would be enough.
- Plans are in the report's order. The first line for a circuit that may be out of date says so,
  even if it has no plan, and its plan counts in the total.
- Wire is listed copper first, thinnest first, and its dollars are the sums of the runs' rounded
  costs. A run of 0 ft that's pulled again costs the labor, and its conductor is listed.
