# Notes

## Open questions about the spec
- **What gives way when the main meter measured less than the meters below it?** The shares can't
  all be billed in full, add up to the main meter's use, and include no negative one. Here the
  shares are cut, and the owner gets no credit: unexplained water goes first, and then metered water,
  each in proportion.
- **Should a riser that measured less than its apartments lower their bills?** Here it doesn't. It's
  flagged and counts as what its children used, since otherwise a stuck riser would move their water
  onto the neighbors' bills. That trusts the apartment's meter even against two others. If the main
  meter shows 100, its two risers 50 each, and their apartments 50 and 60, the main meter is flagged
  too, and they're billed 45.455 and 54.545. Trusting the riser would bill 50 each.
- **Should a rollover's digits be checked against the meter's other readings?** Here they only have
  to fit the reading before. So `6 digits` typed for a dial of 5 adds 900,000 cubic meters, even if
  an earlier rollover said 5. The other way is to refuse digits that change without a replacement.
- **When is a loss suspicious, and who pays for it?** Here it's suspicious above 10% of what its
  meter measured, unless the outline gives a tolerance. It's still shared by the meter's rule.
- **What if meters were read on different days?** Here nothing is estimated. A meter with no reading
  on the first or the last day of the period is refused.

## Rules that must always hold
1. The apartments' shares and the owner's share add up exactly to the main meter's use.
2. Nobody is billed a negative share.
3. A lower reading counts as a rollover only when it's marked as one, and a replacement neither adds
   water nor loses any.
4. A meter that measured less than its children is flagged, and so is a suspicious loss.
5. Nobody is billed for more water than a meter accounts for, and I don't pay for a loss on a riser
   that serves only other apartments.
6. An outline with a mistake in it gives no bills, and I'm told which line to mend.

## Other rules
- A meter's entries are in date order, with at most one on a day. A replacement counts as that day's
  reading.
- A rollover mark is refused if the reading isn't lower than the one before, or if that one doesn't
  fit in the digits given. On a meter's first entry the mark has no effect, so old entries can be
  deleted.
- A mistake outside the chosen period is still refused. Only the first mistake found is reported.
- No two meters or apartments may have the same name, even in a different case, or with different
  spaces or invisible characters. A name has to have something that shows.
- An apartment can't be named "The owner" or "In all", which are rows of the summary.
- Lines end with LF or CR LF. Any other line break with text on both sides is refused, even in a
  comment.
- The lines directly in a block have the same indentation, of spaces or tabs, and come in any order
  apart from their dates.
- A setting is refused if it's given twice in a block, or on the wrong kind of block.
- Sharing by area needs the area of every apartment that's served, even if there's nothing to share.
- The owner pays if the building has no apartments, or if the rule is `by use` and none of those
  served used any water.
- When remainders tie, the spare liter goes to whichever comes first in the outline.
- A statement leaves out a common meter or a riser that had nothing to share.
- A reading or a total that's too large to hold, at about 9 × 10^15 cubic meters, is refused.
