# Reviews

## 2027-01-07, at d9742b2
One bug, and four gaps for the owner to decide. All were seen on the built server.

### Bug: a list of two ordinary sizes is charged 36% too much, and loses prints that the allowance covers
**Input.** There's one rag roll, 1,118 wide and 30,000 long. Awa orders twenty 500 x 700 prints and then
twenty 600 x 600 prints, with no borders.

**Right answer.** 14,000 mm, or a little more: twenty rows of 700, each with one print of either size,
1,100 across. SPEC.md has the service accept "as much of the list as the allowance covers". NOTES.md
lets a long list cost only "a little more than the least", or lose "a print that would just fit".

**What it did.**
- With 28,000 granted, it charged **19,000**. Each 600 x 600 print had a row to itself, with 518 mm
  empty beside it.
- With 14,000 granted, it charged 13,600, and **left out nine prints** (ranks 32 to 40) as
  `over_allowance`.
- The same 14,000 bought all forty as four orders of five and five. A preview of the forty with the
  squares ranked first is 14,000 too, so her ranking alone costs her five meters.

Other lists that show it, with all of the first size ranked first:

| Roll's width | List | `charge_mm` | Least |
|-|-|-|-|
| 1,118 | 6 of 500 x 700, 6 of 600 x 600 | 4,700 | 4,200 |
| 1,118 | 10 of 500 x 700, 10 of 600 x 600 | 9,500 | 7,000 |
| 1,118 | 10 of 297 x 420, 20 of 400 x 400 | 5,434 | 4,200 |
| 914 | 25 of 406 x 508, 15 of 500 x 500 | 14,002 | 10,160 |

Of 18,000 lists of two common sizes, the average was 0.4% over the least, and 107 were more than 10% over.

### For the owner to decide
1. **A roll that was entered too wide can't be corrected once the printer reports the problem.** This is
   the open question in NOTES.md. A 610 roll is entered as 1,118, and Awa's two 500 x 700 prints get a
   row that's 1,000 across. The printer records it as spoiled by the shop, and the reserve pays for a
   copy that's just as wide, on the same roll. Correcting the width to 610 now gets 409 `already_used`,
   and cancelling gets 409 `nothing_to_cancel`. Modibo was then charged 900 for another row 1,000 across.
   The ticket allows any width. Should printed rows be let off, and what becomes of such a reprint?
2. **Cancelling brings a written-off roll back into use.** Writing off is the way out that NOTES.md gives
   for the case above. That roll was cut to its `used_mm` of 2,300, and entered again as 610 wide. Modibo
   cancelled his 900, and the old roll had 900 left again, at 1,118 wide. His next 900 x 1,000 print was
   accepted there and charged, though no real roll holds it. Rule 12 asks for this, so a curator has to
   write the roll off again after each cancel. Should there be a way to retire a roll?
3. **A roll that turns out short can't be corrected to less than its queue.** With 700 printed and 2,300
   used, a length of 700 gets 409 `already_used`, which neither README.md nor NOTES.md mentions. A curator
   first has to cancel whole orders, and can't cancel a queued reprint. Is that wanted?
4. **Two exhibitors can stop someone else from cancelling, for 1,000 mm each.** Behind Awa's row, each
   placed 1,000 orders of 200 prints of 1 x 1, with titles of 200 bytes. Her cancel got 413. The ticket
   accepts README.md's limits on long queues, but those speak of 200,000 rows, and this is 2,000. It takes
   ill will, and the orders show who did it.

### Tried, with nothing else found
- 44,000 previews of up to 200 prints, on up to 600 rolls, checked for fit, charge and rule 5. Those of
  up to six prints on a few rolls, and series of one size, matched a separate search for the least charge.
- 150,000 orders, cancels, prints, spoils, grants and corrections from four callers at once, with the
  server killed 1,100 times and the cut-off requests retried. No order was lost or doubled, no printed
  row moved, each reprint was made once, and the paper added up.
- The limits of a width, each role, another's records and cursors, reused idempotency keys, odd paper
  names, the largest order, and pages of the largest orders and rows.
- Data reached through a link works. A second server on the same data is refused, and so is a journal
  that lacks its last writes.
- A search for slow lists, on a busy machine, reached 7.5 s for a preview of 200 prints on 999 short
  rolls, where README.md has seen 0.7 s. On 100 rolls it reached 1.1 s. None was refused.

## 2027-01-07, second review, at 33f6b08
The code is the same, so all of the above still stands. This looked elsewhere, and found one bug and
two gaps for the owner to decide. All were seen on the built server.

### Bug: a print that's left out makes the others cost 37% more, or pushes eight of them out
**Input.** There are two rag rolls, 610 and 1,118 wide, each 30,000 long. Awa orders a 1,200 x 1,800
print, then fifteen 600 x 600 prints, and then fifteen 500 x 700 prints, with no borders.

**Right answer.** Rank 1 is left out as `too_wide`, and the rest cost 10,500 mm: fifteen rows of 700, each
with one print of either size. That's what the service charges for the same list without rank 1, which
takes no paper. SPEC.md has it accept "as much of the list as the allowance covers", and NOTES.md lets
a long list cost only "a little more than the least".

**What it did.**
- With 20,000 granted, it charged **14,400** for the same thirty prints. Each square had a row to itself
  on the 610 roll.
- With 10,500 granted, it charged all of that, and **left out eight more prints** (ranks 24 to 31) as
  `over_allowance`. Without rank 1, that allowance buys all thirty.
- Both happen too if rank 1 is a 600 x 600 print on a mistyped paper, "rga", or if the wide print is
  ranked 16th. Neither happens if it's ranked last, or if there's only the 1,118 roll.

This differs from the first review's bug, which needs no second roll and no print that's left out. It
also undoes the way round that one, which was to rank the squares first. Other lists that show it:

| Rolls' widths | List | `charge_mm` | With the wide print first |
|-|-|-|-|
| 610 and 1,118 | 20 of 600 x 600, 20 of 500 x 700 | 14,000 | 19,000 |
| 610 and 914 | 15 of 500 x 500, 15 of 400 x 600 | 9,000 | 12,000 |
| 914 and 1,118 | 20 of 400 x 400, 10 of 297 x 420 | 4,200 | 5,434 |

Of 5,040 lists of two common sizes on two rolls, the wide print raised the charge of 149, and of 38 by
more than 10%.

### For the owner to decide
1. **A director who's appointed by mistake can never be removed.** The director gave Kadi the role
   `director`, and got 200. Lowering it then got 403 `outranked` for the director, for Kadi, and for a new
   director made by restarting with another DIRECTOR_NAME. She could still grant herself the whole
   reserve. Neither README.md nor NOTES.md says that the role can be given. Should it be, and for good?
2. **An allowance that's just a list's price may not buy it.** On a 1,118 roll, five prints each of
   130 x 180, 100 x 150 and 200 x 300, in that order, cost 480 when 500 is granted. With 480 granted,
   ranks 14 and 15 are left out as `over_allowance`, and she's charged 380. NOTES.md lets a long list
   "lose a print that would just fit". It happened to 3 of 34,000 lists. Is that still fine?

### Tried, with nothing else found
- 39,000 previews with seven to ten prints on each of up to three papers, on short rolls and tight
  allowances. The charge, the prints left out and their reasons all matched a separate full search.
- 39,000 waiting rows of up to ten prints, given a narrower roll. Each was reprinted when that had just
  the least length, and not with 1 mm less. Laying out 1,000 waiting rows of 46 prints again took 0.4 s.
- 17,000 series of one size on up to three rolls. Eight missed the best, by up to 8% or by one print, all
  with the widest roll nearly finished, as README.md allows. In 34,000 lists of up to 40 prints, dropping
  the lower ones never changed which higher ones were accepted.
- A search for slow lists of 200 prints on up to 20 rolls reached 0.13 s, and an order may take 3 s.
- Data written by each of four earlier releases, with waiting reprints, and then used by this one. Nothing
  changed or was lost, and retries from before the upgrade got their first replies. Going back either
  worked or was refused, and harmed nothing.
- Retries after a new login or a change of role, and twenty at once. Also 30,000 paper names of combining
  and case-changing letters, members' names in Bambara and N'Ko, odd JSON, and README.md's example.
- Writes that hit a limit on file size get 507, and lose nothing. If the data's files are removed or
  replaced while in use, writes get 503. If they're emptied, or data/ is moved aside and copied back, one
  more order gets 201 before that. The emptied store is then refused at startup, and in the other case
  that order is only in the folder that was moved.
