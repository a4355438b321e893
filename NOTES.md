# Notes

## Open questions
Each has the answer that the program gives today.

- **Which allowance is "ample" in rule 19?** One that's no limit, so a list has one price on given rolls.
  A little less than that price can still buy a long list of many sizes whole, if leaving a print out
  for a while leads to a shorter layout. That lower charge isn't then promised to a smaller allowance.
  At 1 mm under the price, 9 of 12,500 drawn lists were bought whole, and one of those wasn't again at
  its new charge. Refusing the print instead would break rule 5.

## Rules that must always hold
1. No print overlaps another, or runs off the side or the end of its roll. Every row that's still to be
   printed fits its roll's corrected width. A printed one need only have fitted the width that was
   recorded when it was printed.
2. Each print comes out at the size, with the border and on the paper that I asked for. It's either
   placed once, or I'm told that it was left out.
3. I'm charged exactly the length of the layout that I get, once, and never more than I have left.
4. A reprint that the print shop caused comes out of the reserve, and never out of my allowance. It has
   just the spoiled row's prints, and is made once. No other row is reprinted. It costs no
   photographer a millimeter, also when a negative grant or cancelling sets it off. It's never
   withdrawn, and cancelling doesn't stop it from being owed.
5. A print that I ranked lower never pushes out one that I ranked higher. One that's left out when I
   order couldn't join a row or start one, even if those below it were taken out of the layout.
6. No paper appears or vanishes: what's on the rolls is the reserve plus what's left of everyone's
   allowances.
7. Only I spend my allowance, and only a curator changes what I'm granted. Only I or a curator can
   cancel my orders, and no other photographer sees them.
8. The grants that are listed for me add up to what I've been granted.
9. I can order any paper by the name that the list of rolls gives it.
10. Once paper has been brought, no reprint is left waiting that the printer could get by asking.
11. A printed row never moves, is never withdrawn and is never refunded, even when printing and
    cancelling come at the same moment.
12. Cancelling gives me back exactly the length of the rows that were withdrawn, once, and puts just
    that paper back on the rolls. What I'm still charged is the length of the layout that I still have.
13. Someone else's cancelling never costs me a print, a millimeter or my place in the queue.
14. Correcting a roll's width moves none of my rows or prints, and changes neither my charge nor my
    allowance.
15. My next order is laid out on the corrected width.
16. Only a curator changes a roll's width.
17. Any role that's given can be taken away again.
18. A print that's too wide, or on an unknown paper, costs me nothing and pushes out none of my others.
19. If an ample allowance buys my whole list for some charge, then so does any allowance of at least that
    charge, on the same rolls.

## Other rules
### People
- A curator or a director can give any role up to curator, to someone below them. Only a director can
  dismiss a curator.
- An account is never deleted.
- Staff may act for themselves, since each act is recorded with who did it. A printer who exhibits
  can blame the shop for their own rows, and a curator can grant themselves length.
- Anyone may join, and every member may see what's left of each roll. So they can tell how much paper
  an order took, though not whose it was.

### Paper and allowances
- Paper types are the same if they differ only in case or in spaces at either end.
- An exhibitor has one allowance for all paper types, and a millimeter costs the same on every roll,
  whatever its width. So an allowance doesn't promise any one type of paper.
- The reserve is all the paper on the rolls that isn't in someone's allowance. Shares and extra length
  come out of it too, so curators have to leave enough for reprints.
- A member's first grant is their share, and makes them an exhibitor. A grant is refused if the
  reserve can't cover it. A negative grant corrects a mistake, and can only take back what's unspent.
- Correcting a roll's length moves the reserve by as much, even below zero. Allowances stay as they
  are, and grants and reprints wait until the reserve covers them.
- Correcting a roll's width doesn't lay its rows out again, or try the prints that were left out. A
  photographer who wants the better layout can cancel and order again.

### Orders
- A print that doesn't fit is left out, and the ones below it are still tried. A photographer who
  would rather save the length can preview first.
- An order takes its paper at once, and each row is final once it's printed. If no print is accepted,
  no order is saved.
- No room is added for the blade or the printer. Prints touch, and a roll's width and length are what
  can be printed on.
- A row goes on the narrowest roll that holds it, and of those on the one that's nearest its end.
- A long list of three or more sizes, or one on a nearly finished roll, may cost a little more than the
  least, or lose a print that would just fit, as README.md says.

### Printing and cancelling
- A roll is printed from its start. Printing a row, or recording that it's spoiled, marks it and every
  earlier row on its roll as printed, for good. Rows that were saved before there was a queue count as
  printed.
- Cancelling withdraws all of an order's unprinted rows except reprints, so it can only be done once.
  Their prints are left out as `cancelled`, and those that were left out before aren't tried again.
- A refund goes to the order's owner, whoever cancels. It doesn't touch the reserve, and is made even
  if that's below zero.
- Later rows close up on the roll that they're on, and keep their ids and their order.

### Spoiled rows
- If the photographer spoiled a row, as with a bad file, the charge stands, and nothing is reprinted
  unless they order it again.
- A row that was blamed on the photographer can later be blamed on the shop, but not the other way.
- A reprint is a copy of the spoiled row if a roll holds that, and is otherwise laid out again. It has
  all of the row's prints or none.
- If the reserve or the rolls can't cover a reprint, the row is still recorded as spoiled, and waits.
- Waiting reprints have first call on paper that's brought by adding a roll, lengthening or widening
  one, a negative grant or cancelling. That request makes them, in the order that they're listed, and
  is saved with them or not at all. They go at the end of the queue. A row that still can't be made
  holds up no other, and nothing is set aside for it.
