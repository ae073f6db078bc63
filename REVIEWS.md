# Reviews

## 2027-01-09, after "Pay in whole dollars"

**No bug was found.** There are four things for the owner to decide, below.

### What was tried

All of it was on the built page, in Chromium.

- About 3,800 random families with up to seven unknowns, against a model written for this review.
  They covered the four codes, gifts, open lists, cents and whole dollars, and estates from a cent to
  the largest. Every fraction and amount in the table agreed, and every release added up to what's held.
- About 900 more with 11 to 25 unknowns, not all of them in play. Nothing panicked, and past ten in
  play the figures agreed with the model. Corrow's cautious figures were only checked by hand.
- The reasons, tags and releases of ten awkward families, read by hand.
- Double clicks, odd amounts and names, correcting earlier answers, Undo, Reopen over a newer estate,
  two tabs, Back to a page that another tab had changed, and full storage, which the page owns up to.
- A phone's width, and the print's layout at the width of A4.
- Speed. Ten unknowns among 54 relatives take under 2 s for any step. Among 152, with the comparison
  and all the releases showing, ticking the box takes about 5 s.

### For the owner to decide, worst first

README.md allows each of these, but each could hurt a user.

1. **"Name them" can lower an amount that the page has said is safe to pay.** Corrow, $360,000, no
   spouse. The children are Ann, Ben (died earlier) and Jon (unknown). Ben left Eve and Fay (died
   earlier), and Fay's children are "Don't know". Jon has eight children, all unknown and childless.
   That's ten unknowns. Eve has 1/15, $24,000.00, and the page says that "nobody will have to pay
   anything back". Press "Name them", give Fay two childless children whose survival is unknown, and
   clear "There may be others". That's eleven unknowns, so Eve has the cautious figure, 1/30,
   $12,000.00. Her real least is still $24,000, but an office that has paid it now has a statement
   for half of that, with nothing to say that the payment was right. Should naming people be allowed
   to lower an amount?
2. **"No gifts" erases a gift that's already recorded.** Brackwater, $90,000, with children Ann and
   Ben, and a gift of $30,000 to Ann. Add a child, Cy, and the question about gifts comes back. Press
   "No gifts", meaning that Cy had none. Ann's gift goes too, with no warning, and she has $30,000.00
   where she'd have had $10,000.00. Undo brings it back. Should the button keep the old gifts, or ask?
3. **"New estate" doesn't ask first, and a reload makes it final.** Reopen and Undo bring the estate
   back only until the page is reloaded. After that, the whole interview has to be done again.
4. **Two heirs can each be told that they have the estate's odd cents.** Brackwater, $100,000.50, in
   whole dollars, with spouse Sam and children Ann, Ben (unknown) and Cy (unknown), both childless.
   Sam has $33,333.50 and Ann $22,222.50, and both reasons say "has the estate's odd $0.50". What's
   held is $44,444.50. It adds up, but the line above the table allows for just one $0.50, and an
   office that pays in whole dollars has two amounts that it can't pay. This belongs with README.md's
   open question.

## 2027-01-09, a second look

**Two bugs were found, both in how things are shown.** No fraction or amount was wrong.

### Bugs, worst first

1. **With names in Arabic or Hebrew, "Your answers" puts a death or a gift beside the wrong person.**
   Brackwater, $90,000, not married. The children are علي (Ali), سارة (Sara) and عمر (Omar), in that
   order. Omar died earlier and had no children. Ali had a gift of $10,000, and Sara one of $20,000.
   - It should read "Ali, Sara, Omar (died earlier)" and "$10,000 to Ali, $20,000 to Sara", since it's
     the record that the family checks, and it's printed with the statement.
   - From left to right, the screen and the paper have `Omar ,Sara ,Ali (died earlier)`, so the living
     heir Ali is the one beside "(died earlier)". The gifts are `$10,000 to 20,000$ ,Ali to Sara`, so
     Sara's gift is beside Ali, and she has none.

   The names are spelled in Latin letters here to keep their order. Hebrew names and "(unknown)" do the
   same. The cards and the table are right, and so is the page's text, so it has to be looked at.
2. **The paper doesn't fit a tall tree whole,** though README.md says that it does. Brackwater, $90,000,
   in whole dollars, with no spouse or children. The parent is Mo, and the siblings are Al and Bo (died
   earlier). Bo left Cy and Di (died earlier), Di left Ed and Fy (unknown), and Fy has a child, Gus.
   Print it on A4, landscape.
   - The five rows should be on one sheet.
   - Sheet 1 has only the title. The tree runs off the foot of sheet 2, and Gus's tag, "could get
     $5,625", is sliced between that and sheet 3. In portrait, a tree of eight rows is split too.

### For the owner to decide

1. **A wide tree is too small to read on paper.** On A4 portrait, twelve grandchildren side by side
   have their names at about 4 pt and their amounts at 3 pt. With twenty, both are near 2 pt. The table
   is still readable. Should a wide tree be turned, or run over several sheets?
2. **"No children" overrides a ticked "There may be others".** With a living spouse, tick the box and
   write no name. Continue is refused, and "No children" then records "None", with no warning that the
   list is now closed. "Don't know" is the button that was needed. Should the tick hide "No children"?
3. **The table's percentages don't round halves one way.** Brackwater, $300,000, with children Ann,
   Ben, Cy and Di (unknown, childless), and gifts of $10,000, $70,000 and $5,000 to the first three.
   Ann's 23/80 is 28.75% and reads 28.7%, while Ben's 7/80 is 8.75% and reads 8.8%. No money depends on it.

### What was tried

All of it was on the built page, in Chromium, and was chosen from what the first review left out.

- Real PDFs, looked at in Chromium's viewer: A4 and Letter, landscape, wide margins, dark mode, long
  names and fractions, and wide and deep families. The sheets that were looked at lost no text.
- About 13,000 random steps through the forms: answers, corrections, half-written answers, news, codes,
  whole dollars, sorting, Undo and Redo. The saved family always matched a separate record, and where
  the page was compared with a freshly loaded one, they agreed.
- About 6,800 random families against a new model, each with 40 random endings in which the unknowns
  were settled and open lists were given real members. Nobody was overpaid, and where releases were
  listed, just one came true and paid what it should. The tags, "takes nothing" and each "That
  supposes" held. So did the comparison in about 1,900 families, and the rule for Corrow's cautious
  figures in 119.
- Picking a card by keyboard, a held Enter, double taps, and slow double clicks on the news.
- Saves that were older, cut short, empty or damaged. Each opened, or was refused and left as it was.
- Speed with 100 unknowns, ten open lists, and 30 generations. Each step took under a second.
