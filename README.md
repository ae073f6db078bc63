# Who Inherits Without a Will

An estate interview for a relative of someone who has died without a will. It asks only about the
parts of the family that could inherit, and then draws the family tree with each heir's exact
fraction and amount, and the reasons for it. It runs in the browser, with no server.

The rules of succession are invented, so it isn't legal advice. It's written in Stet, and Stet's
pages are experimental.

    stet run --watch    # serves it at http://127.0.0.1:8080 (needs Node 22.15 or later)
    stet test           # some page tests need Chromium, as do the scripts that --scripts adds
    stet prove
    stet release        # writes the site to site/dist

## Using it

Say who died, what the estate is worth and whose rules apply, or open one of the four examples. Then
answer the questions, marking each relative as living, died earlier or unknown. When they're over:

- Pick anyone in the tree to see why they get what they do, or to change whether they survived. Pick
  an open list's card to see what waits on it.
- Read where the money that's held back would go, and release it when there's news.
- Compare the same family under the other rules, change any answer, undo, or print the statement. A
  code that would ask more, if only about gifts, reads "not known" until it has.
- Tick "Pay in whole dollars", above the table of shares.

The question about gifts takes an amount in at least one box, even 0, and the empty boxes then mean
none. With every box empty it stays, until "No gifts" is pressed. That records none for everyone
listed, whatever the boxes say. When the question comes back with both old and new people, the amount
has to be in a new person's box.

If it comes back by itself, and someone listed has a recorded gift of more than 0, the button reads
"No other gifts" instead. That records the amounts in the boxes and none for the empty ones, and
refuses a bad amount as Continue does. Under "Change" it's always "No gifts".

A card whose fraction has more than four digits below the line leads with a percentage of the whole
estate, marked "about" if it's rounded, over the exact fraction of the whole. It has one decimal, or
more if it would read as 0 or 100. A spouse with a first portion reads as "$150,000 + 1/2" instead.

Each named relative on the tree is in just one of the table of shares, "Who has nothing yet" and "Who
takes nothing", on screen and on paper. "Who has nothing yet" has those, living or unknown, who have
no share today but could inherit, each with the reason that their card gives. A list with nobody in it
is left out.

The tree opens with its names at 11 px or more. If it then doesn't fit, it starts at the person who
died, and says that there's more. It keeps to that as it grows, until you zoom it yourself. "Show all"
fits it whole.

On A4 and Letter, portrait or landscape, the title and the whole tree, with its tags and its note, go
on the first sheet. The tree shrinks as far as that takes, so a very wide or tall one prints too small
to read.

The paper has every release if there are 64 or fewer, or if "Show all" was pressed. Otherwise it has
the first eight, and says how many there are. No button, drop-down or sort arrow is printed.

One estate is kept, in this browser's storage, until you press New estate. An answer that's half
written waits while you change an earlier one, but doesn't outlast a reload, Undo or a change in
another tab. Leaving a change before you've saved it cancels it. "New estate" can't be undone after a
reload.

A percentage in the table of shares may round a half either way, so 28.75% can read 28.7% while 8.75%
reads 8.8%. No amount depends on it.

## The four codes

| | Spouse's first portion | Spouse's part of the rest, beside descendants | Beside a parent | Beside only siblings | Descent | Earlier gifts | With no descendants |
|-|-|-|-|-|-|-|-|
| Aldermoor | $150,000 | 1/2 | all | all | by branch | counted | parents, or else siblings |
| Brackwater | none | 1/3 | 1/2 | 1/2 | by branch | counted | half to parents, half to siblings |
| Corrow | $60,000 | 1/2 | 3/4 | all | by generation | ignored | parents, or else siblings |
| Dunhollow | $30,000 | a child's share, but at least 1/4 | 2/3 | 2/3 | by branch | ignored | parents, or else siblings |

By branch, the share of someone who died earlier goes to their own children. By generation, such
shares are pooled, and the next generation shares the pool equally. A sibling's share descends in the
same way as a child's.

The brief left these open, and they were decided as follows.

- **What's held back.** Each heir is paid the least that they'd get in any way that the unknown
  survivals could turn out, and the rest is held. That can include an odd cent.
- **Every outcome is tried for up to ten unknowns,** since each doubles the work. A later section says
  what happens with more.
- **Gifts are asked about last,** so the page can ask about the children of someone whose gift then
  leaves that branch with nothing.
- **A gift** to a descendant comes off their share, or their children's if they died earlier, and
  counts only against their own brothers and sisters and those branches. So a gift to someone known to
  be an only child, or to the child of someone living, isn't asked about. Someone who has had more
  than their share gets no more, and pays nothing back.
- **Odd cents** go to those who lost the most by rounding down, and in a tie to whoever was named first.
- **Living** means outlived the person who died. Half-siblings and adopted children count in full.
- **Nobody beyond parents, siblings and siblings' descendants inherits.** After them the state does.
- **Fractions** are of the whole estate. Where a first portion makes those long, the tree shows
  fractions of the rest and says so, and the table keeps the fractions of the whole.
- **Relatives who share a name** are told apart by their place, as in "John (Ann's child)", and then
  by a number.
- **A name reads in its own direction,** and one in Arabic or Hebrew leaves the words around it in the
  order that they have with Latin names. It's saved, and offered for correction, as it was typed.
- **An estate** is in dollars, from one cent to just under a trillion.

## Whole dollars

The box "Pay in whole dollars" is clear for a new estate and in an older save. It's saved with the
estate, and ticking or clearing it can be undone. While it's ticked, each heir's amount is rounded to
the dollar instead of the cent, and what this file says of rounding and of odd cents goes for dollars.

- **An heir's amount is less than a dollar from the exact share that they're shown.** The box changes
  no fraction or percentage, and while it's clear every amount is to the cent.
- **Odd dollars** go to those who lost the most by rounding down, and in a tie to whoever was named
  first. Where every amount is rounded down, it's down to the dollar, and the rest is held.
- **If the estate itself has cents,** they go to whoever is next in line for an odd dollar, so in each
  outcome just one amount isn't whole. As ever, an heir is paid today the least of their amounts, so
  with unknowns, cents can show in more than one heir's amount, in what's held or in a release. A line
  above the table says that there are such cents, and so does the reason of an heir who has them.
- **A whole amount is written without cents** in the table and its total, on the cards and tags, in
  what's held and its releases, and in the comparison. The estate's value, the gifts and the exact
  steps of a reason are written as they always are.
- **The paper** says that the heirs are paid in whole dollars, and doesn't show the box.

## Open lists

A question about children or siblings can be answered with "Don't know", which names nobody, or with
some names and the tick "There may be others". Either leaves the list *open*: it may have any number
of further members, or none, each living or with living descendants, and without gifts. Like "No
children", the button is there while no name is written. While the box is ticked, "No children" and
"No brothers or sisters" aren't offered, and Continue with no name written means "Don't know". An
older save has every list closed.

- **The interview** treats an open list as it does someone unknown. It goes on to parents and siblings
  if they could inherit, and asks for gifts that would count if others were found. An open list that's
  out of play changes nothing.
- **Each heir's fraction is the most that they're sure of,** however many are found. So someone whose
  part could be split without end, in their own list, a list above them or one of Corrow's pools, has
  nothing yet, and their reason names the list. Someone whom a gift leaves with no part to split, even
  if there are no others, is still told that they take nothing.
- **While an open list is in play, every amount is rounded down,** and the odd cents are held.
- **An open list in play counts as one unknown toward the ten,** and turns out in two ways: no others
  are living, or others are found. Where unnamed relatives would inherit, the release brings each named
  heir to what they'd then be sure of, rounded down, and the rest stays held until those are named.
  Any other release pays out everything.
- **It has its buttons for news,** even if nothing is held, and a dashed card in the tree.
- **No most is given for someone whose pool an open list could share.** Others can add more to a pool
  than they take from it, so no listed outcome is sure to be that person's best.

## More than ten unknowns

Each heir's fraction is still the least that they'd get in any outcome, which is the one where
everyone unknown is living, and others are found in every open list. Their amount is that fraction
rounded down, and the odd cents are held with the rest, even if no fraction is. The page lists no
releases and no figures for what could come later. It only says who could inherit or get more, and it
awaits news of everyone unknown in play, since any of it brings the count nearer to ten.

**The exception is someone who takes from one of Corrow's pools,** whose reason says that it's a
cautious figure. The rule is that *each pool has only the parts that are sure to go into it, and is
split among all who might share it.* A part is sure to go in if its holder and everyone above them
died earlier, and someone below them is known to be living. Someone might share it if nobody above
them is known to be living, and they or someone below them may be. If an open list might share it,
nobody is sure of any of it.

Its limit is that it's never more than the heir's least, and never nothing if that's above zero, but it
may be far less. Say that Ann is living, Ben died leaving Eve, and Jon and his eleven children are
unknown. Only Ben's third is sure to be pooled, and twelve might share it, so Eve is paid 1/36, though
her least is 1/18. The gap can widen at each pool that a share goes through. It's made up once ten or
fewer are unknown.

## The rules that it keeps

### Proved

These hold for every family, code and amount, and for any number of unknowns unless a rule says
otherwise. They hold in whole dollars too, where rounding is to the dollar. They use three terms:

- A relative is *in play* if the interview's rules say that their part of the family could inherit.
  A correction can put someone out of play, and the rules below still count them.
- An *unknown* is a relative in play whose survival isn't known, or an open list in play.
- An *outcome* is one way that the unknowns could turn out. If it has others found in an open list,
  all the money that they'd share is set aside for them, since there could be any number.

The proofs start from the family as the page has recorded it, and end at the figures worked out for
it. Recording the answers, showing the figures, and that the calculation always finishes are only
tested. So is that an open list holds back no more than it has to.

**The shares**

- **In each outcome, each share is the one that the code calls for,** as law.stet states the codes.
  It and the program read the same table of each code's figures and options, which is only tested.
- **The shares are exact,** and together with what's held they make exactly the whole estate.
- **Only someone who is known to be living is paid,** or else the state. The state takes nothing while
  anyone in play could be alive.
- **A branch with no living members takes nothing, and leaves the other shares alone.** Naming such
  branches, anywhere in the family and with any gifts, changes nobody's exact share in any outcome.
  With ten or fewer unknowns, it changes no fraction that's paid today.
- **A living child who has had no gift gets a share,** unless a spouse who may be living has a first
  portion that covers the estate, or the list of children is open. In each outcome with no other
  children found, it's at least an equal part, among the surviving branches, of what the spouse leaves.
  In a tiny estate it may round to nothing.
- **A living spouse is paid at least the code's first portion,** or the whole of a smaller estate.

**The amounts**

- **The amounts add up to the estate to the cent,** counting what's held, and so do the rows of the
  table of shares. None is negative.
- **An heir's amount is less than a cent from their exact share,** or in whole dollars, less than a
  dollar. With more than ten unknowns, or an open list in play, it's rounded down.
- **In each outcome, the odd cents go to those who lost the most by rounding down,** and in a tie to
  whoever was named first.
- **In whole dollars, an amount has no cents, unless they're the estate's own.** In each outcome,
  only the next in line for an odd dollar has those. While there are unknowns, more than one of the
  amounts paid today may have them.
- **Paying in whole dollars changes nobody's exact share.**

**What's held back**

- **Nobody is paid more than they'd get in any outcome,** either as a fraction or as an amount.
- **Nobody, the state included, is paid more than they'd get, however many unnamed relatives are
  found** in the open lists, at any depth and with any gifts of their own. The release that then
  comes true doesn't give anyone named too large a fraction either.
- **Each heir's fraction is the least that any outcome gives them, and the rest is held back.** With
  ten or fewer unknowns and no open list in play, their amount is the least too. With no unknowns,
  nothing is held. The exception is a cautious figure from one of Corrow's pools, which may be less
  than the least. If no list is open, it's only nothing when some outcome gives nothing.
- **If the calculation finds that a named relative can't inherit, no outcome gives them anything.**
  That the cards and reasons say "takes nothing" of just those people is only tested, and so is that
  they'd still get nothing once the others in an open list were named.
- **With ten or fewer unknowns, exactly one of the releases comes true,** whoever proves to be alive,
  and any of them could. What it pays and what it keeps add up to exactly what's held. If unnamed
  relatives would inherit, it brings everyone named up to their share in that outcome, rounded down.
  Otherwise it keeps nothing, and brings everyone up to their amount.
- **News that someone is living or died earlier, or that a list has no others, never lowers an
  amount,** even when it brings the unknowns down to ten. Other changes can lower one. Ticking or
  clearing "Pay in whole dollars" can, and so can "Name them", if it takes the unknowns past ten and
  leaves an heir with a cautious figure.

**The interview and the tree**

- **The interview never descends into the branch of someone who is living,** and never repeats a
  question about who is in the family. It only asks about a spouse, children, parents or siblings when
  a living one would get a share, should none of the unknown turn up.
- **The interview leaves out nobody who matters.** It isn't over until it has asked about every part
  of the family that's in play, and it makes no difference to the shares whether anyone else is alive.
  Shares are worked out as soon as it's over.
- **A family has at most one spouse.**
- **A fraction on the tree comes to the exact share that it's made from,** whether it's of the whole,
  of the rest, or added to the first portion. Percentages, putting the right figure on each card, and
  writing out its digits are only tested.
- **Each named relative in play is in just one part of the statement.** That's the table of shares if
  they have a share today, "Who has nothing yet" if an outcome that was worked out gives them one, and
  otherwise "Who takes nothing". That the page draws those three lists, and that the tree has the
  same people, is only tested.
- **No two people are given the same name,** counting the person who died. That the page uses these
  names everywhere is only tested, and a card on the tree cuts a long one short.

The main claims are in site/src/rules: on `Report` and `standing` in report.stet, which is what the
page calls, and in consequences.stet. Those about the statement's parts are in words/schedule.stet.

### Only tested

- **That law.stet and the table of codes say what this file does.** There are cases worked by hand,
  and generated families are compared with a separate, plain model that has its own figures. That
  covers exact shares and odd cents, each first portion and a cent either side of it, up to eleven
  unknown survivals, corrections, and the comparison of the codes. All but corrections are tried in
  whole dollars too.
- **That an open list holds back no more than it has to,** so that each fraction is the most that its
  heir is sure of. The model names three others and then four, and sees whose shares still fall. That
  also covers when a cautious figure is nothing, the cents of each release, and that a list out of
  play changes no share. It's tested too that no "up to" on a card is too little, and that nobody who
  could inherit with others found is told that they take nothing.
- **With more than ten unknown,** that a cautious figure follows the rule as this file words it, that
  an heir is told they could get more just when they could, and that naming dead branches changes no
  share that's paid today.
- **That each question about a lower branch could find an heir.** Gifts are asked about last, and
  aren't weighed in choosing the questions, so a large one can leave such a branch with nothing.
- **That no other gift matters.** Where a code counts gifts, it's proved that the interview asks for
  that of each descendant in play whose branch could share with a brother's or a sister's. That those
  are enough rests on the model.
- **That a correction keeps everyone else in their own branch,** with their own answers.
- **That answering a question that has come back never loses a recorded gift,** unless its box was
  changed. Each button is tried on generated families.
- **That no button of a question closes its list while "There may be others" is ticked.**
- **That right-to-left names keep their place.** Generated families show that each is set apart
  wherever it's written, and a script measures where the words are drawn, on screen and on paper.
- **That a reason stays true whatever the news,** unless the news goes against what it says it supposes.
  With more than ten unknown, an open list or whole dollars, the wording is only tested on cases
  worked by hand.
- **That the calculation and the interview end without a panic,** and that fractions are in lowest
  terms.
- **Everything else on the page:** reading and writing amounts, the lines and tags of the tree, the
  reasons, what waits on an open list, what each row of a table says, the question about gifts, the
  buttons for news, the box for whole dollars and that it leaves the written fractions and percentages
  alone, half-written answers, Undo, saving, two tabs at once, how the tree opens, fitting a phone,
  and printing the releases, the line about whole dollars and no controls.
- **That the title and the whole tree are on the first sheet.** A script prints real PDFs of trees up
  to 42 rows tall, on both papers and both ways round.

The rest of the printed page has only been looked at, and only Chromium has been tried.

### Checked as it runs

A saved estate is refused if it has a second spouse, living or not, if anyone in it is their own
ancestor, if an open list is marked living, has children of its own or is one of spouses or parents,
or if an amount is out of range. The first screen then says that it couldn't be read, and
it's left as it is until another estate is begun. Stet's storage then moves it to the key
"desk.unread", which the page never reads.

An answer that names two spouses is stopped before it changes the family. The form only has room for
one, which is tested.

## The code

In site/src, rules/ has the family, the interview and the division, with no vars or views. There,
law.stet, consequences.stet and proofs/ are only for the prover, and caution.stet and pools.stet
settle an estate with more than ten unknown. An open list is kept as a *stand-in*, a nameless member
of its group whose survival is unknown, and proofs/finding.stet shows that this is safe. words/ turns
the rules' answers into sentences, chart/ lays out the tree, session.stet and drafts.stet hold the
state, and views/ draws it. A name that's shown has to come from rules/naming.stet, which sets a
right-to-left one apart. ruler.stet measures the tree's frame, which takes Chromium, so most page
tests put `NoRuler` in its place. The scripts in test/ open the built site in Chromium themselves, to
see what a page test can't.

The page uses Stet's look, data_table, zoomable, undo, tabs, toasts and icons. It leaves tree_view,
which draws an indented outline and can't set a spouse beside someone or two parents above them. It
leaves dialog too, since a person's reasons belong next to the tree and not over it.
