# Reviews

## 2027-01-07, at d9742b2
One bug, and four gaps for the owner to decide. All were seen on the built server.

### Bug: a list of two ordinary sizes is charged 36% too much, and loses prints that the allowance covers
**Input.** There's one rag roll, 1,118 wide and 30,000 long. Awa orders twenty 500 x 700 prints and then
twenty 600 x 600 prints, with no borders.

**Right answer.** 14,000 mm, or a little more: twenty rows of 700, each with one print of either size,
1,100 across. SPEC.md has the service accept "as much of the list as the allowance covers". NOTES.md
lets a long list cost only "a little more than the least", or lose "a print that would just fit".

**What it did.**
- With 28,000 granted, it charged **19,000**. Each 600 x 600 print had a row to itself, with 518 mm
  empty beside it.
- With 14,000 granted, it charged 13,600, and **left out nine prints** (ranks 32 to 40) as
  `over_allowance`.
- The same 14,000 bought all forty as four orders of five and five. A preview of the forty with the
  squares ranked first is 14,000 too, so her ranking alone costs her five meters.

Other lists that show it, with all of the first size ranked first:

| Roll's width | List | `charge_mm` | Least |
|-|-|-|-|
| 1,118 | 6 of 500 x 700, 6 of 600 x 600 | 4,700 | 4,200 |
| 1,118 | 10 of 500 x 700, 10 of 600 x 600 | 9,500 | 7,000 |
| 1,118 | 10 of 297 x 420, 20 of 400 x 400 | 5,434 | 4,200 |
| 914 | 25 of 406 x 508, 15 of 500 x 500 | 14,002 | 10,160 |

Of 18,000 lists of two common sizes, the average was 0.4% over the least, and 107 were more than 10% over.

### For the owner to decide
1. **A roll that was entered too wide can't be corrected once the printer reports the problem.** This is
   the open question in NOTES.md. A 610 roll is entered as 1,118, and Awa's two 500 x 700 prints get a
   row that's 1,000 across. The printer records it as spoiled by the shop, and the reserve pays for a
   copy that's just as wide, on the same roll. Correcting the width to 610 now gets 409 `already_used`,
   and cancelling gets 409 `nothing_to_cancel`. Modibo was then charged 900 for another row 1,000 across.
   The ticket allows any width. Should printed rows be let off, and what becomes of such a reprint?
2. **Cancelling brings a written-off roll back into use.** Writing off is the way out that NOTES.md gives
   for the case above. That roll was cut to its `used_mm` of 2,300, and entered again as 610 wide. Modibo
   cancelled his 900, and the old roll had 900 left again, at 1,118 wide. His next 900 x 1,000 print was
   accepted there and charged, though no real roll holds it. Rule 12 asks for this, so a curator has to
   write the roll off again after each cancel. Should there be a way to retire a roll?
3. **A roll that turns out short can't be corrected to less than its queue.** With 700 printed and 2,300
   used, a length of 700 gets 409 `already_used`, which neither README.md nor NOTES.md mentions. A curator
   first has to cancel whole orders, and can't cancel a queued reprint. Is that wanted?
4. **Two exhibitors can stop someone else from cancelling, for 1,000 mm each.** Behind Awa's row, each
   placed 1,000 orders of 200 prints of 1 x 1, with titles of 200 bytes. Her cancel got 413. The ticket
   accepts README.md's limits on long queues, but those speak of 200,000 rows, and this is 2,000. It takes
   ill will, and the orders show who did it.

### Tried, with nothing else found
- 44,000 previews of up to 200 prints, on up to 600 rolls, checked for fit, charge and rule 5. Those of
  up to six prints on a few rolls, and series of one size, matched a separate search for the least charge.
- 150,000 orders, cancels, prints, spoils, grants and corrections from four callers at once, with the
  server killed 1,100 times and the cut-off requests retried. No order was lost or doubled, no printed
  row moved, each reprint was made once, and the paper added up.
- The limits of a width, each role, another's records and cursors, reused idempotency keys, odd paper
  names, the largest order, and pages of the largest orders and rows.
- Data reached through a link works. A second server on the same data is refused, and so is a journal
  that lacks its last writes.
- A search for slow lists, on a busy machine, reached 7.5 s for a preview of 200 prints on 999 short
  rolls, where README.md has seen 0.7 s. On 100 rolls it reached 1.1 s. None was refused.
