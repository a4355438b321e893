# Notes

## Open questions
SPEC.md is silent on these. Each has the answer that the program gives today.

- **Does the list stop at the first print that doesn't fit?** No. That print is left out, and the
  ones below it are still tried. A photographer who would rather save the length can preview first.
- **Is there an allowance for each paper type?** No, there's one, and a millimeter costs the same on
  every roll, whatever its width. So an allowance doesn't promise any one type of paper.
- **What is the reserve?** All the paper on the rolls that isn't in someone's allowance. Shares and
  extra length come out of it too, so curators have to leave enough for reprints.
- **Who pays for a row that the photographer spoiled,** as with a bad file? The charge stands, and
  nothing is reprinted unless they order it again.
- **What if the reserve or the rolls can't cover a reprint?** The row is recorded as spoiled, and its
  reprint waits for paper.
- **Do the blade or the printer need room?** None is added. Prints touch, and a roll's width and
  length are what can be printed on.
- **How short must a long list's layout be?** More than ten prints of mixed sizes on a paper aren't
  searched in full, so they can cost a few percent more than the least, or lose a print that would
  just fit. Each further print that's searched triples the work, and other orders wait for it.
- **May staff act for themselves?** Yes. A printer who exhibits can blame the shop for their own
  rows, and a curator can grant themselves length. Each is recorded with who did it.
- **Does a waiting reprint have first call on new paper?** No. A curator can grant it away, and an
  order can take the roll, before the printer asks again.
- **May every member see what's left of each roll?** Yes, and anyone may join. So they can tell how
  much paper an order took, though not whose it was.

## Rules that must always hold
1. No print overlaps another, or runs off the side or the end of its roll.
2. Each print comes out at the size, with the border and on the paper that I asked for. It's either
   placed once, or I'm told that it was left out.
3. I'm charged exactly the length of the layout that I get, once, and never more than I have left.
4. A reprint that the print shop caused comes out of the reserve, and never out of my allowance. It has
   just the spoiled row's prints, and is made once. No other row is reprinted.
5. A print that I ranked lower never pushes out one that I ranked higher. One that's left out
   couldn't join a row or start one, even if those below it were taken out of the layout.
6. No paper appears or vanishes: what's on the rolls is the reserve plus what's left of everyone's
   allowances.
7. Only I spend my allowance, only a curator changes it, and no other photographer sees my orders.
8. The grants that are listed for me add up to what I've been granted.
9. I can order any paper by the name that the list of rolls gives it.

## Other rules
- A curator can give any role up to curator, to someone below them. Only a director can dismiss a
  curator.
- An account is never deleted.
- Paper types are the same if they differ only in case or in spaces at either end.
- A member's first grant is their share, and makes them an exhibitor. A grant is refused if the
  reserve can't cover it. A negative grant corrects a mistake, and can only take back what's unspent.
- An order is final, and takes its paper at once. If no print is accepted, no order is saved.
- A row goes on the narrowest roll that holds it, and of those on the one that's nearest its end.
- A reprint is a copy of the spoiled row if a roll holds that, and is otherwise laid out again. It has
  all of the row's prints or none. One that's waiting is only made when the printer asks again.
- A row that was blamed on the photographer can later be blamed on the shop, but not the other way.
- Correcting a roll's length moves the reserve by as much, even below zero. Allowances stay as they
  are, and grants and reprints wait until the reserve covers them.
