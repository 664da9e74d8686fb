# Reviews
The owner has decided all the cases below. Cases 6, 7 and 12 were changed, as README.md describes, and a
repeated option is now refused. The others keep their answers, and so does the invoice's last cent.

## 2027-01-07, at 972087b: no bug found
Tried on the built program:
- 20,000 generated buildings against a model written for this review, with rollovers, replacements,
  windows, estimates, cuts, ties and invoices from 0 to the largest. The summary's rows, each statement's
  total and cost, and the tree's uses and marks all agreed. In 950 of them, the rounded costs came to
  more than the invoice.
- A byte order mark, CR LF, CR, UTF-16, tabs and no-break spaces. Names that look alike, or that hold `#`
  or control characters. Odd numbers, dates and options, and the largest readings and areas.
- The example twice, inside itself, through a link and cut short at every byte. The report piped back
  in, and written to a full disk.
- 100,000 apartments with 1,000 common meters, 5,000 levels, and ten years of daily entries for 500
  apartments. Each took under a second.

### For the owner to decide
These follow the rules as they're written, but could hurt someone. In 1 to 4, apartments A and B are
directly under the main meter, and each really uses 30 a quarter. All start at 0 on January 1, only B is
ever unread, and the rule is `share equally` unless it says otherwise.

1. **A low estimate makes the neighbors pay, and they aren't paid back in full.** B has
   `unread 2026-04-01 estimate 0`, and reads 60 on July 1. The main meter reads 60 and 120. A is billed
   45 and then 20, and B 15 and then 40. So A pays for 65 and B for 55, though each used 60. Should
   settling an estimate also settle the shares that it caused?
2. **Water that's cut from a high estimate still counts as billed.** Under `share owner`, B has
   `unread 2026-04-01 estimate 90`, and then reads 60 and 90. The main meter reads 60, 120 and 180. The
   first bill is cut to 15 for A and 45 for B, but B then works off all 90. Over the three quarters, A
   pays for 75, B for 45 and the owner for 60, though nothing leaked. Should only what was billed be
   worked off?
3. **Adding an entry before a billed `unread` changes the next bill.** B was billed 30 by
   `unread 2026-04-01 estimate 30`, and reads 60 on July 1. Add a reading of 20 on March 1 that turned
   up late. The estimate now counts from there, so B's second quarter is 10 and not 30, and A pays for
   half of the missing 20. The first bill has to be made again, and the estimate corrected. README.md's
   warning is only about a *nearer* entry. Should it cover any entry before the end of a billed period?
4. **An estimate is billed even where the period has real readings at both ends.** B has
   `unread 2026-02-01 estimate 50`, and reads 30 on April 1. The main meter reads 60. The bill for the
   quarter counts B as 50, flags the main meter, and cuts A to 22.500 and B to 37.500, though the dials
   show 30 each. Should an estimate that no bill ended on be left out?
5. **An outline that's cut off between blocks still gives bills.** Without its last block, Garden, the
   example bills Flat 3 for 71.331 and not 70.385. The missing water shows only as unexplained.

Also tried, and as the documents say: a rollover with the wrong digits, adding a nearer entry after a
bill, and the open question in NOTES.md (two halves of 100.01 pay 50.01 and 50.00).

## 2027-01-07, at 7cefc1c: no bug found
This looked where the review above didn't. Tried on the built program:
- 5,000 generated buildings, each billed for four periods in a row and for all four together. Every
  meter's uses added up. In every report, each statement's entries gave its own use, its lines gave its
  row of the summary, and each meter's common or unexplained water was billed exactly once.
- The same buildings with their settings, entries and children interleaved, with other indentation and
  comments, without their later entries, and without the old entries that NOTES.md says can be deleted.
  No report changed. Leaving out `--invoice` changed only its own column and lines.
- Input that stalls for five minutes, a reader that stalls for two, nonblocking pipes, a terminal that
  hangs up, signals while reading and writing, a limit on the file's size, and other locales and time
  zones. No report that was cut short came with exit code 0.
- Repeated, shortened and empty options, a file name that isn't UTF-8, and names that are keywords.
- 500 floors of meters in a chain, 500 shared meters over 2,000 apartments, and 5,000 flagged levels
  above an estimate. Each took about a second or less.

### For the owner to decide
These also follow the rules as they're written, and the five above are still open. As there, A and B
are directly under the main meter, each really uses 30 a quarter, all start at 0 on January 1, and the
rule is `share equally`, unless it says otherwise.

6. **Without `--from`, an invoice is split over the outline's whole history.** A uses 60 in the first
   quarter and none in the second, and B the reverse. `--invoice 300` for the second quarter bills each
   150.00, though B used all of its water. The report's first line gives the dates, and the statements
   list the readings, but nothing warns. Should `--invoice` need `--from` when the main meter has more
   than two entries?
7. **A tenant's statement doesn't say that a common meter was estimated.** A garden has
   `unread 2026-04-01 estimate 40`, and the main meter reads 100. A's statement says
   `Common use at Garden: 40.000, shared equally`, just as if it had been read, and that's 100.00 of an
   invoice of 500. Only the tree says `estimated`. The layout is what the ticket asked for, but is it
   enough for "an estimate never passes for a reading", if a tenant sees just the statement?
8. **An early reading moves water to the owner for good, with no estimate involved.** Under
   `share owner` and `window 31 days`, B reads 20 on March 2 and 60 on July 1. The main meter reads 60
   and 120. The owner pays for 10 in the first quarter, and both apartments are cut in the second. A
   pays for 55.714 in all and B for 54.286, though each used 60 and nothing leaked. Should what's cut
   be set against the period before?
9. **An average may rest on a single day.** B reads 0 on December 31 and 2 on January 1, and then has
   `unread 2026-04-01`. The estimate is 180. The main meter reads 60 and is flagged, and the bill is
   cut to 8.571 for A and 51.429 for B. Should so short a history need `estimate NUMBER`?
10. **A last line that's cut off inside its number is billed.** If the file ends with B's
    `reading 2026-04-01 3`, without the 0 or a line ending, A is billed 43.500 and B 16.500. The main
    meter is flagged for a loss, but the exit code is 0. Should a missing last line ending get a warning?
11. **In an empty building, a spare liter carries the standing charge.** Neither apartment uses any
    water, and the main meter reads 0.001. Of `--invoice 120`, A pays 120.00 and B nothing, despite
    `share equally`. At 0.000 the owner would pay it all. Should a fixed charge be split separately?
12. **Whatever follows a name on its line is part of the name.** `apartment A #behind on rent` prints
    that remark in the tree, the summary and A's statement. So does a `#` with a no-break space after
    it, which looks like a comment. `meter Garden share owner` sets no rule, so the apartments pay for
    the garden. Should such names be refused?
