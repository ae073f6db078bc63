# Who Inherits Without a Will

This page is for a relative of someone who has died without a will. It asks about the parts of the
family that could inherit, and then draws the family tree with each heir's exact fraction, their
amount and the reasons for it. If nobody knows whether a relative is alive, it holds back the money
that depends on them.

It runs in the browser, with no server. Its four codes of succession are invented, so it isn't legal
advice.

## Start it and settle an estate

You need Stet, whose pages are experimental, and Node 22.15 or later. Run this in the project's
folder, and open http://127.0.0.1:8080.

    stet run --watch

Say that Pat left $450,000, a spouse and two children, one of whom can't be found.

1. Type `Pat` under "Who has died?" and `450,000` under "What is the estate worth?". Choose
   "Aldermoor", and press "Begin the interview".
2. The page asks whether Pat was married. Type `Sam`, and press "Continue".
3. It asks about children. Type `Ann`, press "Add a child", and type `Ben`. Choose "Unknown" for Ben,
   and press "Continue".
4. It asks whether Ben had children. Press "No children".
5. It asks whether Pat gave anyone an advance. Press "No gifts".

These shares appear under the family tree, each with its reason.

| Heir | Share of estate | Amount |
|-|-|-|
| Sam | 2/3 | $300,000.00 |
| Ann | 1/6 | $75,000.00 |
| Held back | 1/6 | $75,000.00 |

Sam has the first $150,000 and half of the rest. The children split the other half, and Ben's part
waits for news of him. Press "Living" beside "Is there news of Ben?", and the $75,000.00 is his.

From here you can pick anyone in the tree to see why they get what they do, compare the other codes,
change any answer, undo, or print the statement. The first screen also has four finished examples.

## What is proved

Stet's prover has checked these for every family, code and amount.

- The estate is divided exactly as the chosen code of succession says, and the amounts and what's held
  back add up to it to the cent.
- An heir's amount is less than a cent from their exact share, or in whole dollars, less than a dollar.
- Only someone who is known to be living is paid, or else the state. A branch with no living members
  takes nothing.
- Nobody is paid more than they'd get, however the unknown survivals turn out and whoever else is
  found. News that someone is living or died earlier never lowers an amount.
- While ten or fewer things are unknown, just one of the listed ways to release the held money comes
  true, and it accounts for all of that money.
- The interview leaves out nobody who could change a share, and never asks about the children of
  someone who is living.

The proofs start from the family as the page has recorded it, and end at the figures worked out for
it. [The rules](#the-rules) below mark each one that's proved, with its exceptions.

## What is only tested

- The proofs take the four codes from law.stet and from a table of figures. Only tests show that those
  say what this file does, by cases worked by hand and by a separate, plain model.
- Everything that you do and see is only tested. That includes recording and correcting answers, the
  wording of reasons, drawing the tree and the tables, Undo, saving and printing.
- Only tests show that no more is held back than has to be when there may be unnamed relatives, that
  the page asks about every gift that matters, and that the calculation always finishes.

Only Chromium has been tried. [The tests](#the-tests) are described at the end.

## Limits

- "New estate" can't be undone after a reload.
- The table's percentages may round a half either way, so 28.75% can read 28.7% while 8.75% reads
  8.8%. No amount depends on them.
- A very wide or tall tree prints too small to read.

## The rules

Where an item says *(Proved.)*, all that it has said so far is proved for every family, code and amount,
in cents and in whole dollars, and for any number of unknowns unless it gives a limit. The rest is only
tested, unless it says otherwise. The rules use these terms:

- A relative is *living* if they outlived the person who died. Otherwise they *died earlier*, or their
  survival is unknown.
- A relative is *in play* if the interview's rules say that their part of the family could inherit. A
  correction can put someone out of play, and the proofs still count them.
- An *open list* is a list of children or siblings that may have any number of further members, or
  none. Each of those is living or has living descendants, and has had no gift.
- An *unknown* is a relative in play whose survival isn't known, or an open list in play.
- An *outcome* is one way that the unknowns could turn out. An open list turns out in two ways: no
  others are living, or others are found. If they're found, all the money that they'd share is set
  aside for them, since there could be any number.
- A *release* says where the held money goes if certain news comes.

### Who inherits

| | Spouse's first portion | Spouse's part of the rest, beside descendants | Beside a parent | Beside only siblings | Descent | Earlier gifts | With no descendants |
|-|-|-|-|-|-|-|-|
| Aldermoor | $150,000 | 1/2 | all | all | by branch | counted | parents, or else siblings |
| Brackwater | none | 1/3 | 1/2 | 1/2 | by branch | counted | half to parents, half to siblings |
| Corrow | $60,000 | 1/2 | 3/4 | all | by generation | ignored | parents, or else siblings |
| Dunhollow | $30,000 | a child's share, but at least 1/4 | 2/3 | 2/3 | by branch | ignored | parents, or else siblings |

- By branch, the share of someone who died earlier goes to their own children. By generation, such
  shares are pooled, and the next generation shares the pool equally. A sibling's share descends in
  the same way as a child's.
- Half-siblings and adopted children count in full. Nobody beyond parents, siblings and siblings'
  descendants inherits, and after them the state does.
- An estate is in dollars, from one cent to just under a trillion.
- In each outcome, each share is the one that the code calls for, as law.stet states the codes. The
  shares are exact, and with what's held they make exactly the whole estate. *(Proved.)*
- Only someone who is known to be living is paid, or else the state. The state takes nothing while
  anyone in play could be alive. *(Proved.)*
- A living spouse is paid at least the first portion, or the whole of a smaller estate. *(Proved.)*
- A living child who has had no gift gets a share, unless the list of children is open, or a spouse
  who may be living has a first portion that covers the estate. In each outcome with no other children
  found, it's at least an equal part, among the surviving branches, of what the spouse leaves. In a
  tiny estate it may round to nothing. *(Proved.)*
- A branch with no living members takes nothing. Naming such branches, anywhere and with any gifts,
  changes nobody's exact share in any outcome. *(Proved.)* Nor does it change a fraction that's paid
  today, which is proved for ten or fewer unknowns.

### The interview

- It never descends into the branch of someone who is living, and never repeats a question about who
  is in the family. It only asks about a spouse, children, parents or siblings when a living one would
  get a share, should none of the unknown turn up. *(Proved.)*
- It isn't over until it has asked about every part of the family that's in play, and it makes no
  difference to the shares whether anyone else is alive. Shares are worked out as soon as it's over.
  *(Proved.)*
- Each question about a lower branch could find an heir, though gifts are asked about last, and a
  large one can then leave that branch with nothing.
- A family has at most one spouse. *(Proved.)* The form has room for one, and a check on every answer
  stops a second before it changes the family.
- A correction keeps everyone else in their own branch, with their own answers. Leaving a change before
  you've saved it cancels it.
- An answer that's half written waits while you change an earlier one, but doesn't outlast a reload,
  Undo or a change in another tab.

### Gifts

- A gift to a descendant comes off their share, or their children's if they died earlier. It counts
  only against their own brothers and sisters and those branches. Someone who has had more than their
  share gets no more, and pays nothing back.
- Where a code counts gifts, the interview asks for that of each descendant in play whose branch could
  share with a brother's or a sister's. *(Proved.)* No other gift matters, so it doesn't ask about
  someone known to be an only child, or the child of someone living.
- "Continue" needs an amount in at least one box, even 0, and the empty boxes then mean none. When the
  question comes back with both old and new people, the amount has to be in a new person's box.
- "No gifts" records none for everyone listed, whatever the boxes say.
- If the question comes back by itself, and someone listed has a recorded gift of more than 0, that
  button is "No other gifts" instead. It records the amounts in the boxes and none for the empty ones,
  and refuses a bad amount as "Continue" does. So a recorded gift is then only lost if its box was
  changed. Under "Change" the button is always "No gifts".

### Rounding and whole dollars

Amounts are rounded to the cent, or to the dollar while "Pay in whole dollars" is ticked, above the
table of shares. What this file says of odd cents then goes for odd dollars.

- The amounts add up to the estate to the cent, counting what's held, and so do the rows of the table
  of shares. None is negative. *(Proved.)*
- An heir's amount is less than a cent from their exact share, or in whole dollars, less than a
  dollar. *(Proved.)*
- In each outcome, the odd cents go to those who lost the most by rounding down, and in a tie to
  whoever was named first. *(Proved.)*
- With an open list in play, or more than ten unknowns, every amount is rounded down. The odd cents are
  then held, even if no fraction is. *(Proved.)*
- Paying in whole dollars changes nobody's exact share. *(Proved.)* So the box changes no written
  fraction or percentage.
- In whole dollars, an amount has no cents unless they're the estate's own. In each outcome, only the
  next in line for an odd dollar has those. *(Proved.)* While there are unknowns, cents can show in
  more than one heir's amount, in what's held or in a release. A line above the table says that there
  are such cents, and so does the reason of an heir who has them.
- In whole dollars, the page leaves ".00" off an amount that's paid or held: in the table and its
  total, on the cards and tags, in what's held and its releases, and in the comparison. The estate's
  value, the gifts and the exact steps of a reason don't depend on the box.
- The box is clear for a new estate. Ticking or clearing it can be undone.

### What's held back

- Nobody, the state included, is paid more than they'd get in any outcome, either as a fraction or as
  an amount. That holds however many unnamed relatives are found in the open lists, at any depth and
  with any gifts of their own. *(Proved.)*
- Each heir's fraction is the least that any outcome gives them, unless it's a
  [cautious figure](#more-than-ten-unknowns), and the rest is held. With ten or fewer unknowns and no
  open list in play, their amount is the least too, so an odd cent can be held. With no unknowns,
  nothing is held. *(Proved.)*
- With ten or fewer unknowns, exactly one of the releases comes true, whoever proves to be alive, and
  any of them could. What it pays and what it keeps add up to exactly what's held. *(Proved.)*
- If unnamed relatives would inherit, a release brings everyone named up to their share in that
  outcome, rounded down, and keeps the rest until those are named. That gives nobody named too large a
  fraction, whoever is found. Any other release keeps nothing, and brings everyone up to their amount.
  *(Proved.)*
- News that someone is living or died earlier, or that a list has no others, never lowers an amount,
  even when it brings the unknowns down to ten. *(Proved.)* Other changes can lower one. Ticking or
  clearing "Pay in whole dollars" can, and so can "Name them", if it takes the unknowns past ten and
  leaves an heir with a cautious figure.

### Open lists

- A question about children or siblings leaves its list open if it's answered with "Don't know", which
  names nobody, or with some names and the tick "There may be others". Like "No children", the button
  "Don't know" is there while no name is written.
- While the box is ticked, no button closes the list. "No children" and "No brothers or sisters" aren't
  offered, and "Continue" with no name written means "Don't know".
- The interview treats an open list as it does someone unknown. It goes on to parents and siblings if
  they could inherit, and asks for gifts that would count if others were found. An open list that's out
  of play changes nothing.
- Each heir's fraction is the most that they're sure of, however many are found. So someone whose part
  could be split without end, in their own list, a list above them or one of Corrow's pools, has
  nothing yet, and their reason names the list. Someone whom a gift leaves with no part to split, even
  if there are no others, is told that they take nothing.
- An open list has its buttons for news, even if nothing is held. It has a dashed card in the tree,
  which you can pick to see what waits on it.
- No "up to" on a card is too little. None is given for someone whose pool an open list could share,
  since others can add more to a pool than they take from it.

### More than ten unknowns

Each unknown doubles the work, so every outcome is only tried for up to ten.

- With more, an heir who doesn't take from one of Corrow's pools has the fraction that they'd get if
  everyone unknown were living, and others were found in every open list. That's their least.
  *(Proved.)*
- The page then lists no releases, and no figures for what could come later. It says just who could
  inherit or get more. It awaits news of every unknown, since any of it brings the count nearer to ten.
- Someone who takes from one of Corrow's pools gets a *cautious figure*, and their reason says so. Each
  pool has only the parts that are sure to go into it, and is split among all who might share it. A
  part is sure to go in if its holder and everyone above them died earlier, and someone below them is
  known to be living. Someone might share it if nobody above them is known to be living, and they or
  someone below them may be. If an open list might share it, nobody is sure of any of it.
- A cautious figure is never more than the heir's least. *(Proved.)* It's never nothing if their least
  is above zero, which is proved where no list is open.
- It may be far less, and the gap can widen at each pool. Say that Ann is living, Ben died leaving Eve,
  and Jon and his eleven children are unknown. Only Ben's third is sure to be pooled, and twelve might
  share it, so Eve is paid 1/36, though her least is 1/18. The gap is made up once ten or fewer are
  unknown.

### The statement

- Each named relative in play is in just one of three lists: the table of shares if they have a share
  today, "Who has nothing yet" if an outcome that was worked out gives them one, and otherwise "Who
  takes nothing". *(Proved.)* The page draws those lists on screen and on paper, with the same people
  and reasons as the tree. A list with nobody in it is left out.
- If the calculation finds that a named relative takes nothing, no outcome gives them anything.
  *(Proved.)* The cards and reasons say "takes nothing" of just those people, and they'd still get
  nothing once the others in an open list were named.
- A reason stays true whatever the news, unless the news goes against what it says it supposes.
- In the comparison, a code that would ask more, if only about gifts, reads "not known" until it has.

### The tree

- Pick anyone to see their reasons, or to change whether they survived.
- Fractions are of the whole estate. Where a first portion makes those long, the tree shows fractions
  of the rest and says so, and the table keeps the fractions of the whole.
- A card whose fraction has more than four digits below the line leads with a percentage of the whole
  estate, marked "about" if it's rounded, over the exact fraction of the whole. It has one decimal, or
  more if it would read as 0 or 100. A spouse with a first portion reads as "$150,000 + 1/2" instead.
- A fraction for the tree comes to the exact share that it's made from, whether it's of the whole, of
  the rest, or added to the first portion. *(Proved.)* Writing its digits on the right card is only
  tested.
- The tree opens with its names at 11 px or more. If it then doesn't fit, it starts at the person who
  died, and says that there's more. It keeps to that as it grows, until you zoom it yourself. "Show
  all" fits it whole.

### Names

- No two people are given the same name, counting the person who died. *(Proved.)* Relatives who share
  one are told apart by their place, as in "John (Ann's child)", and then by a number. The page uses
  these names everywhere, though a card cuts a long one short.
- A name reads in its own direction, and one in Arabic or Hebrew leaves the words around it in the
  order that they have with Latin names. It's saved, and offered for correction, as it was typed.

### Printing

- On A4 and Letter, portrait or landscape, the title and the whole tree, with its tags and its note, go
  on the first sheet. The tree shrinks as far as that takes.
- The paper has every release if there are 64 or fewer, or if "Show all" was pressed. Otherwise it has
  the first eight, and says how many there are.
- No button, box, drop-down or sort arrow is printed. If the heirs are paid in whole dollars, the paper
  says so.

### Saving

- One estate is kept in this browser's storage, along with "Pay in whole dollars", until you press "New
  estate". An older save opens with that box clear and every list closed.
- A save is checked each time that it's read. It's refused if it has a second spouse, living or not, if
  anyone in it is their own ancestor, or if an amount is out of range. It's refused too if an open list
  is marked living, has children of its own, or is one of spouses or parents.
- The first screen says when a save couldn't be read, and that save is left as it is until another
  estate is begun. Stet's storage then moves it to the key "desk.unread", which the page never reads.

## The code

    stet test       # some page tests need Chromium, as do the scripts that --scripts adds
    stet prove
    stet release    # writes the site to site/dist

The program is in site/src.

| Where | What it does |
|-|-|
| rules/ | It has the family, the interview and the division, with no vars or views. An open list is kept as a *stand-in*, a nameless member of its group whose survival is unknown. |
| rules/report.stet | The page calls `standing` for a `Report`. The main claims are on those two. |
| rules/prospects.stet | It says whether a seat is an heir, has nothing yet, takes nothing or is an open list, and what may still come to it. The cards, the reasons and the statement all go by it. |
| rules/caution.stet, rules/pools.stet | These settle an estate with more than ten unknowns. |
| rules/naming.stet | Every name that's shown has to come from here, so that a right-to-left one is set apart. |
| rules/law.stet, rules/consequences.stet, rules/proofs/ | These are only for the prover. The first states the codes, and the second claims what a family can count on. proofs/finding.stet shows that a stand-in is safe. |
| words/ | It turns the rules' answers into sentences. schedule.stet has the claims about the statement's parts. |
| chart/ | It lays out the tree, and says what each card reads. |
| session.stet, drafts.stet | These hold the state. |
| gift_boxes.stet | It says what each button of the question about gifts records, or why it's refused. |
| views/ | It draws the page. |
| ruler.stet | It measures the tree's frame. That takes Chromium, so most page tests put `NoRuler` in its place. |

The page uses Stet's look, data_table, zoomable, undo, tabs, toasts and icons. It leaves tree_view,
which draws an indented outline and can't set a spouse beside someone or two parents above them. It
leaves dialog too, since a person's reasons belong next to the tree and not over it.

### The tests

The page tests are at the top of site/src, a file to a subject, and share visitor.tests. In rules/,
helpers.tests builds a family from a line such as "Ann, Ben+, Cat?", families.tests makes up whole
families, and model.tests is a slow, plain model with its own figures.

- Generated families are compared with the model. That covers exact shares and odd cents, each first
  portion and a cent either side of it, up to eleven unknown survivals, corrections, and the comparison
  of the codes. All but corrections are tried in whole dollars too.
- For an open list, the model names three others and then four, and sees whose shares still fall.
- Generated families also try each button about gifts, right-to-left names, and whether reasons stay
  true. With more than ten unknowns, an open list or whole dollars, the wording of a reason is only
  tested on cases worked by hand.
- Other tests cover fractions in lowest terms, two tabs at once, fitting a phone, and the example above.
- The scripts in test/ open the built site in Chromium, to see what a page test can't. They measure
  where right-to-left names are drawn, and print real PDFs of trees up to 42 rows tall. Apart from the
  rules under "Printing", the printed page has only been looked at.
