# Notes

## Open questions about the spec
- **What gives way when the main meter measured less than the meters below it?** The shares can't
  all be billed in full, add up to the main meter's use, and include no negative one. Here the
  shares are cut, and the owner gets no credit: unexplained water goes first, and then metered water,
  each in proportion.
- **Should a riser that measured less than its apartments lower their bills?** Here it doesn't. It's
  flagged and counts as what its children used, since otherwise a stuck riser would move their water
  onto the neighbors' bills.
- **When is a loss suspicious, and who pays for it?** Here it's suspicious above 10% of what its
  meter measured, unless the outline gives a tolerance. It's still shared by the meter's rule.
- **What if meters were read on different days?** Here nothing is estimated. A meter with no reading
  on the first or the last day of the period is refused.

## Rules that must always hold
1. The apartments' shares and the owner's share add up exactly to the main meter's use.
2. Nobody is billed a negative share.
3. A lower reading counts as a rollover only when it's marked as one, and a replacement neither adds
   water nor loses any.
4. A meter that measured less than its children is flagged, and so is a suspicious loss.
5. Nobody is billed for more water than a meter accounts for, and I don't pay for a loss on a riser
   that serves only other apartments.
6. An outline with a mistake in it gives no bills, and I'm told which line to mend.
