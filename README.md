# Building Meter Tree

This command helps a property manager to bill a building's water. You write the meters and their readings
as an indented outline. It works out what each apartment used, shares out the water that no apartment's
meter accounts for, and points to the meters where water may be leaking. It can also split the utility's
invoice.

## An example
This outline, which is in [examples/two-flats.txt](examples/two-flats.txt), has a main meter with two
apartments under it. The readings are in cubic meters.

```
meter Main
  share equally
  reading 2026-01-01 1000
  reading 2026-04-01 1100
  apartment Flat 1
    reading 2026-01-01 200
    reading 2026-04-01 230
  apartment Flat 2
    reading 2026-01-01 500
    reading 2026-04-01 550
```

From the project's folder, build the program, and then bill the quarter with an invoice of 250.00:

```
stet build -o tmp/meter-tree
tmp/meter-tree --invoice 250.00 examples/two-flats.txt
```

It prints the tree of meters, a summary, and a statement for each apartment and for the owner:

```
Water from 2026-01-01 to 2026-04-01, in cubic meters

Meter      Measured  Children  Unexplained
Main        100.000    80.000       20.000  !! suspicious loss: 20%, tolerance 10%
├─ Flat 1    30.000
└─ Flat 2    50.000

Billed to  Own use  Common use  Unexplained    Total    Cost
Flat 1      30.000       0.000       10.000   40.000  100.00
Flat 2      50.000       0.000       10.000   60.000  150.00
The owner    0.000       0.000        0.000    0.000    0.00
In all      80.000       0.000       20.000  100.000  250.00

Statement for Flat 1
  2026-01-01 read 200.000
  2026-04-01 read 230.000
  Own use                                      30.000
  Unexplained at Main: 20.000, shared equally  10.000
  Total                                        40.000
  Share of the invoice of 250.00               100.00

Statement for Flat 2
  2026-01-01 read 500.000
  2026-04-01 read 550.000
  Own use                                      50.000
  Unexplained at Main: 20.000, shared equally  10.000
  Total                                        60.000
  Share of the invoice of 250.00               150.00

Statement for the owner
  Total                           0.000
  Share of the invoice of 250.00   0.00
```

The main meter measured 100 cubic meters, and the apartments used 80. The outline says to share the other
20 equally, and that loss is flagged because it's more than 10% of what was measured.

[examples/elm-street.txt](examples/elm-street.txt) is a larger building, with risers, a garden tap, a
rollover and a replaced meter. Read the [limits](#limits) before you send out a real bill.

## Running it
The command reads the outline from the file that you name, or else from standard input. It bills the
period from the main meter's first reading to its last, unless `--from` or `--to` gives another day:

```
tmp/meter-tree --from 2026-01-01 --to 2026-04-01 examples/elm-street.txt
```

The main meter needs a reading or a replacement on both days. Every other meter needs an entry on each,
or within its window. Without `--invoice`, the report is only about water.

The exit code is 0 for a report, even one with flags, 1 for a mistake in the outline, 2 for a wrong
option or a file that can't be read, and 3 if the output couldn't be written. Giving `--invoice`,
`--from` or `--to` more than once is a wrong option, even with the same value. A reader that leaves
early, as `| head` does, ends the command with 141.

## The outline
Each meter has a heading, and its entries, its settings and its children are indented under that. Its
*children* are the meters that it feeds, and an *entry* is a reading, a replacement or an `unread` line.

| Line | Meaning |
|-|-|
| `meter NAME` | This is the main meter or a riser. With no children, it's a *common meter*, such as a garden tap. |
| `apartment NAME` | This is an apartment's meter, which has no children. |
| `reading DATE NUMBER` | The dial showed NUMBER, in cubic meters with up to three decimal places. |
| `reading DATE NUMBER rollover 5 digits` | The dial, which has 5 digits before the point, passed zero once. An unmarked lower reading is refused. |
| `replaced DATE old NUMBER new NUMBER` | The numbers are the old meter's last reading and the new one's first. If the old one rolled over, put `rollover 5 digits` before `new`. |
| `unread DATE estimate NUMBER` | The meter wasn't read. NUMBER estimates the water used since the entry before. |
| `unread DATE` | The meter wasn't read, and its use is estimated from its own daily average. |
| `share equally`, `share by use`, `share by area`, `share owner` | This says who pays for the water that the meter's children don't account for. |
| `tolerance 5%` | A loss above this part of what the meter measured is suspicious. |
| `window 5 days`, `window 1 day` | An entry may be this far from an end of the period, from 0 to 31 days. |
| `area NUMBER` | This is an apartment's floor area, for `share by area`. |

`share`, `tolerance` and `window` go on a meter, and hold for everything below it, until another meter
gives its own. The main meter's defaults are `share owner`, `tolerance 10%` and `window 0 days`. A line
that begins with `#` is a comment, and so is whatever follows a `#` that stands alone.

A heading is refused if its name has a `#` that isn't directly followed by a digit from 0 to 9, or ends
in words that would be a valid `share`, `tolerance` or `window` line. So `Flat #4` and `Parking area 2`
are names, and `Garden share owner` isn't.

### A meter that was read late, or not at all
- For each end of the period, a meter uses its nearest entry within its window, and the earlier on a
  tie. Nothing is prorated. A meter is refused if it has no such entry, or the same one for both ends.
- Only an apartment or a common meter can be `unread`, and not as its first entry.
- Without a number, the estimate is the days since the entry before, times a daily average, rounded
  down to the liter. The average needs two earlier real entries (readings or replacements): the last
  one, and the latest that's at least 60 days before that, or else the meter's first.
- A real entry's *total* is the water that the dials show since the first entry. An unread entry's is
  the total before it plus its estimate. An entry's *count* is the highest total so far, and a period's
  use is the count at its end less the count at its start. So a low estimate is made up later, and a
  high one is worked off. That use stands as what the meter measured, in all that follows.
- Lower readings and rollover marks are judged against the last real entry.

## The report
- A meter's unexplained water is what it measured, less what its children used. That water, or a
  common meter's use, is shared among the apartments below the meter. If there are none, it's shared
  among those below the nearest meter above it that has some.
- The owner pays for that water under `share owner`, and also if the building has no apartments, or if
  the rule is `share by use` and none of the apartments that would share it used any water.
- A meter that measured less than its children is flagged, and counts as what they used. So a riser
  that measured 59, and whose apartments used 63.5, counts as 63.5 toward its own parent's children.
- If the main meter itself measured less, the amounts are cut in proportion until they fit it:
  unexplained water first, and then own and common use. The statements show each cut.
- Shares are rounded down to the liter, and the liters that are left go to the largest remainders.
- The tree gives the dates of a meter's two entries, if either isn't the period's. It says `estimated`
  if either is unread or has a count above its total, and `estimates below` on a flagged meter with an
  estimated one anywhere under it.
- Every statement marks the shared amounts that rest on an estimate, after the amount and any cut. It
  says `Common use at Garden: 40.000, estimated, shared equally` if the tree calls that meter
  `estimated`, and `Unexplained at Main: 5.000, estimates below, shared equally` if an estimated meter
  is anywhere under it, whether or not it's flagged.
- A statement lists the entries from the last real one at or before its start. An unread one prints as
  `2026-04-01 not read, use estimated at 30.000`. Then `30.000 counted earlier` is what earlier periods
  have counted beyond the first of those entries, and `5.000 carried forward` is what's left of a high
  estimate to work off.

### The invoice
`--invoice AMOUNT` splits the utility's invoice for the period. AMOUNT is a plain number from 0 to
999999999999.99, with at most two decimal places, and no sign, exponent, comma or currency. The summary
gets a last column, `Cost`, and every statement gets its share on a line after its total.

If the main meter has an entry strictly between the period's two days, `--invoice` is refused unless you
give both `--from` and `--to`.

- An apartment's share is the invoice times its `Total`, divided by the main meter's use, rounded to the
  nearest cent. Half a cent rounds up.
- The owner's share is the rest. If the main meter measured nothing, that's all of it.
- If the rounded shares come to more than the invoice, the owner pays 0.00 and not a negative amount.
  As few apartments as it takes are rounded down instead: those that rounding had raised the most, and
  the later in the outline on a tie. So three equal shares of 200.00 are 66.67, 66.67 and 66.66.

[NOTES.md](NOTES.md) has the finer rules, and the choices that the spec left open.

## Limits
The program bills from the outline alone, and keeps no record of the bills that went out.

**It can't catch every mistake in an outline.**
- An outline that's cut short can still be valid. If its last block or the last digit of a reading is
  lost, that water can pass for a loss, so check that the file is whole.
- A rollover's digits are checked only against the reading before, which has to fit in them. So
  `6 digits` typed for a dial of 5 adds 900,000 cubic meters, even if an earlier rollover said 5.
- Any words on a heading that aren't refused or in a comment are part of the name. So
  `apartment Flat 1 behind on rent` prints that remark in the report.

**An estimate or a reading from another day can move water to someone else's bill.**
- A high estimate can bill an apartment for more than its dial shows. Water that a low one misses counts
  as unexplained, so the neighbors may pay for it.
- A neighbor's estimate can move an apartment's share by use, or cause a cut, with no mark on that
  apartment's statement.
- Shares and cuts aren't settled in a later period, and water that's cut from a high estimate is still
  worked off. So an estimate or an early reading can leave a neighbor or the owner paying, though nothing
  leaked.
- An average can rest on a single day, so give `estimate NUMBER` for a meter with a short history.
- An `unread` line counts even if no bill ended on it, so delete such a line. Leave one that a bill did
  end on, so that the next bill can settle it.

**An entry that's added late can change a bill that has gone out.**
- Adding any entry before a billed `unread` can change that bill, so check the estimate and make the
  bill again.
- Each run picks the nearest entry afresh, so make a bill again if you add a nearer one. Say a bill to
  April 1 used a reading of March 29, and you then add one of April 2. The next period starts from
  April 2, so the water between the two is on neither statement's own use until the first bill is made
  again.

**It knows only the invoice's amount.**
- It can't check that the period is the invoice's, whether you give the dates or leave them out.
- The whole invoice is split by water, including any standing charge.

## What's proved, and what's tested
A proved rule holds for every input, and a tested one has been tried on some. `stet prove --thorough`
checks the proofs, and `stet test --thorough --scripts` runs the tests.

The proofs begin once the outline has been read into a tree, and end before the figures are turned
into text. They hold for every calculation that finishes.

Below, what a meter *used* or *measured* includes its estimates.

**Proved of the meters:**
- A reading that's lower than the last real one is accepted only if it's marked as a rollover.
- A meter's use is its count at the end of the period less its count at the start, each taken from the
  nearest entry in its window.
- A meter's uses in two consecutive periods add up to its use over both, if both bills are made from
  the same outline.
- Once a real reading has caught up with the estimates, the meter has counted exactly what its dials
  show since its first entry, across rollovers and replacements.
- A use that isn't marked as estimated is exactly what the dials show between its two entries.
- An estimate is the number given, or else the average described above. The main meter and meters with
  children have no estimates.
- Adding an entry after a meter's last one changes none of its estimates, totals or counts so far.
  Adding one further back can change those that follow it.
- Each meter has its own sharing rule, tolerance and window, or else its parent's.
- A meter that measured less than its children is flagged, where a child that's short itself counts
  as what its own children used. Any other meter with children is flagged exactly when its loss is
  over its tolerance.

**Proved of the bill:**
- The apartments' shares and the owner's add up exactly to what the main meter's real readings show
  for the exact days that were asked for.
- Each apartment gets one statement. It's never billed more for its own use than its meter measured,
  and it's billed all of that if the main meter covers the building's own and common use.
- Every share comes from one meter's own use, common use or unexplained water. No share is negative, or
  more than that water.
- Common or unexplained water is marked as resting on an estimate exactly when its meter, or one under
  it, is estimated. Printing that mark is only tested.
- No apartment pays for a riser that has only other apartments below it, or for a neighbor's own use.
- A meter's water, after any cut, is shared by its rule among the apartments that it serves. Each share
  is less than a liter from its exact part.
- The owner is billed water only under `share owner`, or where there's no apartment to share it, or no
  use to share it by.
- A common meter or a riser with nothing to share is on nobody's statement.
- Nothing is cut unless the main meter measured less than its children. Own and common use are cut
  only once no unexplained water is billed.
- Sharing is never refused if every apartment has an area.

**Proved of the invoice:**
- The apartments' shares and the owner's add up to it exactly.
- It's never split across an entry of the main meter unless both dates were given.
- An apartment's share is less than a cent from its exact part, and is nothing if it's billed no water.
  If the main meter measured nothing, the owner pays it all.
- Each apartment's share is its part to the nearest cent, with half a cent rounded up. If those would
  come to more than the invoice, the owner pays nothing, and no apartment pays more than its rounded
  part.

**Proved of the command:** it hands on all of its input, and the dates and the invoice that the options
give. If it finds a mistake in the outline, it prints no report and exits with 1. It exits with 2 if
reading the input fails, and with 3 if writing the report fails, unless a closed pipe ends it first.

**Checked at run time:** every reading, and every share of the water or the invoice, has a type that
can't hold a negative amount.

**Only tested:**
- The options and the outline are read correctly, a valid outline is accepted, and a mistake is refused
  with its line. That includes a repeated name, which matters because the proofs know a share's meter by
  its name.
- Each statement is printed once, with the same figures as the summary. The proofs that the water and
  the invoice add up are about the figures that the summary is made from. The cost on an apartment's
  statement is proved only to be less than a cent from its exact part.
- The main meter has the default rule, tolerance and window that are given above.
- An area is asked for just where water is shared by area.
- Each meter's common or unexplained water is billed exactly once, and a spare liter goes to the largest
  remainder.
- The cuts on a bill are in proportion. That's proved only of the function that makes them.
- The right apartments are rounded down when their shares would come to more than the invoice.
- An invoice with a date left out is refused only where it spans an entry, and at the main meter's line.
- An invoice changes nothing in a report but its own column and lines.
- The printed text is right, including the tree's dates, the marks for estimates, the entries that a
  statement lists, and what it calls counted earlier or carried forward.
- The help and a wrong option have the right exit codes, and a repeated option is refused.

The printed tree, summary and statements are compared with a separate model, in src/model, on generated
buildings, with and without an invoice. The buildings have rollovers, replacements, late and unread
entries, readings outside the period, and fractional areas and tolerances. Single meters with long
histories, ties and refusals are compared with it too. Slips are made on each of the buildings' lines in
turn, and have to be refused with the right line. So do stray line breaks, names that read the same, and
names that would swallow a remark or a setting. The built program is run on 100,000 apartments and on as
many unread entries, with and without an invoice, and with nowhere to write its output.
