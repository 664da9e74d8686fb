# Notes

## Open questions about the spec
- **Should a statement also say when a neighbor's estimate has moved a share or caused a cut?** The marks
  are for an amount that itself rests on an estimate. Say A reads 30, a garden reads 20, and B is
  estimated at 50, under `share by use`. If the main meter reads 100, A pays for 7.500 of the garden,
  which depends on B's estimate. If it reads 70, A's own use is also cut to 21.000. Neither of A's
  statements mentions an estimate, since each amount that they name was read.

## Rules that must always hold
1. The apartments' shares and the owner's share add up exactly to the main meter's real use, which is
   never estimated or taken from other days.
2. Nobody is billed a negative share, of the water or of the invoice. The owner is never credited a
   cent: the apartments give way.
3. A lower reading counts as a rollover only when it's marked as one, and a replacement neither adds
   water nor loses any. Both are judged against the last real entry, and never against an estimate.
4. A meter that measured less than its children is flagged, and so is a suspicious loss.
5. Nobody is billed for more water than a meter accounts for, and I don't pay for a loss on a riser
   that serves only other apartments. A meter accounts for its count at the end of the period less its
   count at the start, where a count is the highest total so far, estimates included.
6. An outline with a mistake in it gives no bills, and I'm told which line to mend.
7. No meter counts water twice or loses any. Its uses in consecutive periods add up to its use over
   them all. From its first entry to a real one that has caught up with the estimates, that's exactly
   what its dials show.
8. An estimate never passes for a reading, even for someone who sees only their own statement, and
   later entries never change it.
9. The apartments' shares of the invoice and the owner's add up to it exactly.
10. An apartment's share of the invoice is less than a cent from its exact part.
11. Without `--invoice`, a report says nothing of money. With it, no figure for water changes.
12. An invoice is never split across a main meter's entry unless I gave both days.
13. No invoice or date that I give is dropped.

## Other rules
- A meter's entries are in date order, with at most one on a day. A replacement counts as that day's
  reading, and an `unread` takes up its day too.
- A window picks the nearest entry of any kind, so an `unread` wins over a reading that's further off.
- A rollover mark is refused if the reading isn't lower than the last real one, or if that one doesn't
  fit in the digits given. On a meter's first entry the mark has no effect, so old entries can be
  deleted, apart from those that an estimate is worked out from or that aren't settled yet.
- A mistake outside the chosen period is still refused. Only the first mistake found is reported.
- No two meters or apartments may have the same name, even in a different case, or with different
  spaces or invisible characters. A name has to have something that shows.
- A name that ends in a setting is refused whatever kind of space is between its words, and also if the
  setting is the whole name.
- An apartment can't be named "The owner" or "In all", which are rows of the summary.
- Lines end with LF or CR LF. Any other line break with text on both sides is refused, even in a
  comment.
- The lines directly in a block have the same indentation, of spaces or tabs, and come in any order
  apart from their dates.
- A setting is refused if it's given twice in a block, or on the wrong kind of block.
- Sharing by area needs the area of every apartment that's served, even if there's nothing to share.
- The owner pays if the building has no apartments, or if the rule is `by use` and none of those
  served used any water.
- When remainders tie, the spare liter goes to whichever comes first in the outline.
- A statement leaves out a common meter or a riser that had nothing to share.
- Shares and cuts aren't settled in a later period, even if an estimate caused them.
- A reading, an estimate or a total that's too large to hold, at about 9 × 10^15 cubic meters, is
  refused.
- An invoice with a third decimal place is refused even if that's a zero, as in `1.000`. Like the
  outline's numbers, it may have leading zeros, or digits on just one side of its point.
