# Notes

## Rules that must always hold
1. The apartments' shares and the owner's add up exactly: those of the water to the main meter's real
   use, which is never estimated or taken from other days, and those of the invoice to the invoice.
2. Nobody is billed a negative share, of the water or of the invoice. The apartments' costs are rounded
   down before the owner is credited a cent.
3. Nobody is billed for more water than a meter accounts for, which is its count at the end of the
   period less its count at the start. No apartment pays for a loss on a riser that serves only others.
4. An apartment's share of the invoice is less than a cent from its exact part.
5. No meter counts water twice or loses any, even when it's replaced. Its uses in consecutive periods
   add up to its use over them all. From its first entry to a real one that has caught up with the
   estimates, that's exactly what its dials show.
6. A lower reading counts as a rollover only when it's marked as one. Rollovers and replacements are
   judged against the last real entry, and never against an estimate.
7. An estimate never passes for a reading, even for someone who sees only their own statement, and
   later entries never change it.
8. A meter that measured less than its children is flagged, and so is a suspicious loss.
9. An outline with a mistake in it gives no bills, and the message says which line to mend.
10. No invoice or date that's given is dropped, and an invoice is never split across an entry of the
    main meter unless both days were given.
11. An invoice changes no figure for water, and money appears only in a report that has one.

## Other rules
- Lines end with LF or CR LF. Any other line break with text on both sides is refused, even in a
  comment.
- The lines directly in a block have the same indentation, of spaces or tabs. They come in any order,
  except that entries are in date order, with at most one on a day.
- A replacement or an `unread` is its day's entry, as a reading is. So a window picks an `unread` over a
  reading that's further off.
- A setting is refused if it's given twice in a block, or on the wrong kind of block.
- A rollover mark is refused if the reading isn't lower than the last real one. On a meter's first entry
  the mark has no effect, so old entries can be deleted, apart from those that an estimate is worked out
  from or that aren't settled yet.
- A name has to show, and has to differ from every other in more than case, spaces or invisible
  characters. An apartment's also has to differ from "The owner" and "In all", which are rows of the
  summary.
- A name that ends in a setting is refused whatever kind of space is between its words, and also if the
  setting is the whole name.
- A reading, an estimate or a total that's too large to hold, at about 9 × 10^15 cubic meters, is
  refused.
- A mistake outside the chosen period is still refused. Only the first mistake found is reported.
- Sharing by area needs the area of every apartment that's served, even if there's nothing to share.
- When remainders tie, the spare liter goes to whichever comes first in the outline.
- An invoice with a third decimal place is refused even if that's a zero, as in `1.000`. Like the
  outline's numbers, it may have leading zeros, or digits on just one side of its point.
