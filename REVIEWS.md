# Reviews

## 2027-01-07, at 972087b: no bug found
Tried on the built program:
- 20,000 generated buildings against a model written for this review, with rollovers, replacements,
  windows, estimates, cuts, ties and invoices from 0 to the largest. The summary's rows, each statement's
  total and cost, and the tree's uses and marks all agreed. In 950 of them, the rounded costs came to
  more than the invoice.
- A byte order mark, CR LF, CR, UTF-16, tabs and no-break spaces. Names that look alike, or that hold `#`
  or control characters. Odd numbers, dates and options, and the largest readings and areas.
- The example twice, inside itself, through a link and cut short at every byte. The report piped back
  in, and written to a full disk.
- 100,000 apartments with 1,000 common meters, 5,000 levels, and ten years of daily entries for 500
  apartments. Each took under a second.

### For the owner to decide
These follow the rules as they're written, but could hurt someone. In 1 to 4, apartments A and B are
directly under the main meter, and each really uses 30 a quarter. All start at 0 on January 1, only B is
ever unread, and the rule is `share equally` unless it says otherwise.

1. **A low estimate makes the neighbors pay, and they aren't paid back in full.** B has
   `unread 2026-04-01 estimate 0`, and reads 60 on July 1. The main meter reads 60 and 120. A is billed
   45 and then 20, and B 15 and then 40. So A pays for 65 and B for 55, though each used 60. Should
   settling an estimate also settle the shares that it caused?
2. **Water that's cut from a high estimate still counts as billed.** Under `share owner`, B has
   `unread 2026-04-01 estimate 90`, and then reads 60 and 90. The main meter reads 60, 120 and 180. The
   first bill is cut to 15 for A and 45 for B, but B then works off all 90. Over the three quarters, A
   pays for 75, B for 45 and the owner for 60, though nothing leaked. Should only what was billed be
   worked off?
3. **Adding an entry before a billed `unread` changes the next bill.** B was billed 30 by
   `unread 2026-04-01 estimate 30`, and reads 60 on July 1. Add a reading of 20 on March 1 that turned
   up late. The estimate now counts from there, so B's second quarter is 10 and not 30, and A pays for
   half of the missing 20. The first bill has to be made again, and the estimate corrected. README.md's
   warning is only about a *nearer* entry. Should it cover any entry before the end of a billed period?
4. **An estimate is billed even where the period has real readings at both ends.** B has
   `unread 2026-02-01 estimate 50`, and reads 30 on April 1. The main meter reads 60. The bill for the
   quarter counts B as 50, flags the main meter, and cuts A to 22.500 and B to 37.500, though the dials
   show 30 each. Should an estimate that no bill ended on be left out?
5. **An outline that's cut off between blocks still gives bills.** Without its last block, Garden, the
   example bills Flat 3 for 71.331 and not 70.385. The missing water shows only as unexplained.

Also tried, and as the documents say: a rollover with the wrong digits, adding a nearer entry after a
bill, and the open question in NOTES.md (two halves of 100.01 pay 50.01 and 50.00).
