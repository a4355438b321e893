# Notes

## Rules that must always hold
"I" is a photographer.

1. No print overlaps another, or runs off the side or the end of its roll. Once a roll's width is
   corrected, my next order is laid out on that width, and every row that's still to be printed fits it.
   A printed row need only have fitted the width that was recorded when it was printed.
2. Each print comes out at the size, with the border and on the paper that I asked for. It's either
   placed once, or I'm told that it was left out.
3. I'm charged exactly the length of the layout that I have, once, and never more than I have left. So
   cancelling gives me back exactly the length of the rows that are withdrawn, once, and puts just that
   paper back on the rolls.
4. A reprint that the print shop caused comes out of the reserve, and costs no photographer a
   millimeter, even when a negative grant or cancelling sets it off. It has just the spoiled row's
   prints and is made once, and no other row is reprinted. It's never withdrawn, and cancelling doesn't
   stop it from being owed. Once paper has been brought, no reprint is left waiting that the printer
   could get by asking.
5. A print that I ranked lower never pushes out one that I ranked higher. One that's left out when I
   order couldn't join a row or start one, even if those below it were taken out of the layout.
6. No paper appears or vanishes: what's on the rolls is the reserve plus what's left of everyone's
   allowances.
7. Only I spend my allowance. Only a curator changes what I'm granted, or a roll's width. Only I or a
   curator can cancel my orders, and no other photographer sees them.
8. The grants that are listed for me add up to what I've been granted.
9. I can order any paper by the name that the list of rolls gives it.
10. A printed row never moves, is never withdrawn and is never refunded, even when printing and
    cancelling come at the same moment.
11. Someone else's cancelling never costs me a print, a millimeter or my place in the queue.
12. Correcting a roll's width moves none of my rows or prints, and changes neither my charge nor my
    allowance.
13. Any role that's given can be taken away again.
14. A print that's too wide, or on an unknown paper, costs me nothing and pushes out none of my others.
15. If an ample allowance buys my whole list for some charge, then so does any allowance of at least that
    charge, on the same rolls. An ample allowance is one that's no limit, so a list has one price on given
    rolls. A little less than that price sometimes buys the list too, but that lower charge isn't promised
    to a smaller allowance.

## Other rules
These are the ones that neither SPEC.md nor README.md gives.

### People
- A curator or a director can only change the role of someone below them.
- An account is never deleted.
- Staff may act for themselves, since each act is recorded with who did it. A printer who exhibits
  can blame the shop for their own rows, and a curator can grant themselves length.

### Paper and allowances
- Paper types are the same if they differ only in case or in spaces at either end.
- An exhibitor has one allowance for all paper types, and a millimeter costs the same on every roll,
  whatever its width. So an allowance doesn't promise any one type of paper.
- A grant is refused if the reserve can't cover it. Nothing is held back for reprints, so curators have
  to leave enough for them.
- A negative grant corrects a mistake, and can only take back what's unspent.
- Correcting a roll's length moves the reserve by as much, even below zero. It takes nothing from any
  allowance, so grants and reprints then wait until the reserve covers them.

### Orders
- A print that doesn't fit is left out, and the ones below it are still tried. A photographer who
  would rather save the length can preview first.
- A print that's left out is never tried again, even if paper is freed or a roll is widened. A
  photographer who wants the better layout can cancel and order again.
- An order takes its paper at once. If no print is accepted, no order is saved.
- No room is added for the blade or the printer. Prints touch, and a roll's width and length are what
  can be printed on.
- A row goes on the narrowest roll that holds it, and of those on the one that's nearest its end.

### Cancelling
- A refund is made even if the reserve is below zero.
- Later rows close up on the roll that they're on, and keep their ids.

### Spoiled rows
- If the photographer spoiled a row, as with a bad file, the charge stands, and nothing is reprinted
  unless they order it again.
- A row that was blamed on the photographer can later be blamed on the shop, but not the other way.
- A reprint is a copy of the spoiled row if a roll holds that, and is otherwise laid out again. It has
  all of the row's prints or none, and goes at the end of the queue.
- If the reserve or the rolls can't cover a reprint, the row is still recorded as spoiled, and waits.
