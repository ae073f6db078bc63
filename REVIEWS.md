# Reviews

## 2027-01-09, after "Pay in whole dollars"

**No bug was found.** There are four things for the owner to decide, below.

### What was tried

All of it was on the built page, in Chromium.

- About 3,800 random families with up to seven unknowns, against a model written for this review.
  They covered the four codes, gifts, open lists, cents and whole dollars, and estates from a cent to
  the largest. Every fraction and amount in the table agreed, and every release added up to what's held.
- About 900 more with 11 to 25 unknowns, not all of them in play. Nothing panicked, and past ten in
  play the figures agreed with the model. Corrow's cautious figures were only checked by hand.
- The reasons, tags and releases of ten awkward families, read by hand.
- Double clicks, odd amounts and names, correcting earlier answers, Undo, Reopen over a newer estate,
  two tabs, Back to a page that another tab had changed, and full storage, which the page owns up to.
- A phone's width, and the print's layout at the width of A4.
- Speed. Ten unknowns among 54 relatives take under 2 s for any step. Among 152, with the comparison
  and all the releases showing, ticking the box takes about 5 s.

### For the owner to decide, worst first

README.md allows each of these, but each could hurt a user.

1. **"Name them" can lower an amount that the page has said is safe to pay.** Corrow, $360,000, no
   spouse. The children are Ann, Ben (died earlier) and Jon (unknown). Ben left Eve and Fay (died
   earlier), and Fay's children are "Don't know". Jon has eight children, all unknown and childless.
   That's ten unknowns. Eve has 1/15, $24,000.00, and the page says that "nobody will have to pay
   anything back". Press "Name them", give Fay two childless children whose survival is unknown, and
   clear "There may be others". That's eleven unknowns, so Eve has the cautious figure, 1/30,
   $12,000.00. Her real least is still $24,000, but an office that has paid it now has a statement
   for half of that, with nothing to say that the payment was right. Should naming people be allowed
   to lower an amount?
2. **"No gifts" erases a gift that's already recorded.** Brackwater, $90,000, with children Ann and
   Ben, and a gift of $30,000 to Ann. Add a child, Cy, and the question about gifts comes back. Press
   "No gifts", meaning that Cy had none. Ann's gift goes too, with no warning, and she has $30,000.00
   where she'd have had $10,000.00. Undo brings it back. Should the button keep the old gifts, or ask?
3. **"New estate" doesn't ask first, and a reload makes it final.** Reopen and Undo bring the estate
   back only until the page is reloaded. After that, the whole interview has to be done again.
4. **Two heirs can each be told that they have the estate's odd cents.** Brackwater, $100,000.50, in
   whole dollars, with spouse Sam and children Ann, Ben (unknown) and Cy (unknown), both childless.
   Sam has $33,333.50 and Ann $22,222.50, and both reasons say "has the estate's odd $0.50". What's
   held is $44,444.50. It adds up, but the line above the table allows for just one $0.50, and an
   office that pays in whole dollars has two amounts that it can't pay. This belongs with README.md's
   open question.
