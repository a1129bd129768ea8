# Notes

## Open questions
- **Should an undersized run put its circuit on the list to fix?** The spec says that a circuit is
  reported *exactly* when its drop exceeds the limit, so it doesn't. A run whose conductor can't
  carry its current is a hazard all the same, so it's listed under a heading of its own.
- **Is every circuit two-wire and single-phase?** The spec gives no formula. A run's drop is taken
  as 2 × length × resistance × current, which overstates it for a balanced three-phase circuit.
- **Where do ampacities come from?** Resistance doesn't say what a conductor can carry, so the table
  has a column for that. It's used as given, with no derating and no 125% for continuous loads.
- **Does "later" mean sent later, or saved later?** It's taken as sent later, since the office may
  save emails in any order. So an email from a phone whose clock is far ahead wins until it's
  removed. The report gives the date of each email that it uses or sets aside.
- **Can one mailbox hold several jobs?** A circuit is known by its panel and its own name alone, so
  two jobs that both have a panel LP-1 need separate mailboxes, or names like "Elm St LP-1".

## Rules that must always hold
1. A run's current is the sum of the loads at and beyond it.
2. The drop at a point is the sum of the drops of the runs between it and the panel, so it never
   decreases going away from the panel.
3. A circuit is on the list to fix exactly when the drop at some point on it exceeds the limit.
4. The conductor suggested for a run carries its current, and no smaller one of that material in
   the table does.
5. Every email in the file is used, superseded by a later one, or listed as unreadable.
6. A circuit is checked once, from the latest email about it that could be read.
7. A circuit is never checked from part of an email: one run that can't be read makes the whole
   email unreadable.
