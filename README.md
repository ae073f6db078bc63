# Who Inherits Without a Will

An estate interview for a relative of someone who has died without a will. It asks only about the
parts of the family that could inherit, and then draws the family tree with each heir's exact
fraction and amount, and the reasons for it. It runs in the browser, with no server.

The rules of succession are invented, so it isn't legal advice. It's written in Stet, and Stet's
pages are experimental.

    stet run --watch    # serves it at http://127.0.0.1:8080 (needs Node 22.15 or later)
    stet test           # some page tests need Chromium
    stet prove
    stet release        # writes the site to site/dist

## Using it

Say who died, what the estate is worth and whose rules apply, or open one of the four examples. Then
answer the questions, marking each relative as living, died earlier or unknown. When they're over:

- Pick anyone in the tree to see why they get what they do, or to change whether they survived.
- Read where the money that's held back would go, and release it when there's news.
- Compare the same family under the other rules, change any answer, undo, or print the statement.

One estate is kept, in this browser's storage, until you press New estate.

## The four codes

| | Spouse's first portion | Spouse's part of the rest, beside descendants | Beside a parent | Beside only siblings | Descent | Earlier gifts | With no descendants |
|-|-|-|-|-|-|-|-|
| Aldermoor | $150,000 | 1/2 | all | all | by branch | counted | parents, or else siblings |
| Brackwater | none | 1/3 | 1/2 | 1/2 | by branch | counted | half to parents, half to siblings |
| Corrow | $60,000 | 1/2 | 3/4 | all | by generation | ignored | parents, or else siblings |
| Dunhollow | $30,000 | a child's share, but at least 1/4 | 2/3 | 2/3 | by branch | ignored | parents, or else siblings |

By branch, the share of someone who died earlier goes to their own children. By generation, such
shares are pooled, and the next generation shares the pool equally. A sibling's share descends in the
same way as a child's.

The brief left these open, and they were decided as follows.

- **What's held back.** Each heir is paid the least that they'd get in any way that the unknown
  survivals could turn out, and the rest is held. That can include an odd cent.
- **Up to ten unknown survivals are weighed,** since each doubles the work. With more, the page shows
  no shares, and says to treat the whole estate as held back.
- **A gift** to a descendant counts against their branch, and only between brothers and sisters.
  Someone who has had more than their share gets no more, and pays nothing back.
- **Odd cents** go to those who lost the most by rounding down, and in a tie to whoever was named first.
- **Living** means outlived the person who died. Half-siblings and adopted children count in full.
- **Nobody beyond parents, siblings and siblings' descendants inherits.** After them the state does.
- **Fractions** are of the whole estate. Where a first portion makes those long, the tree shows
  fractions of the rest and says so, and the table keeps the fractions of the whole.
- **An estate** is in dollars, from one cent to just under a trillion.

## The rules that it keeps

### Proved

These hold for every family, code and amount, whenever the calculation returns. The main claims are
on `settle` in site/src/rules/settlement.stet and `divide` in succession.stet beside it.

- **The shares are exact.** They're worked out in integers of any size, with no rounding, and together
  with what's held they make exactly the whole estate.
- **The amounts add up to the estate to the cent,** counting what's held. Each heir's amount is their
  exact share rounded down or up, and none is negative.
- **Only someone who is known to be living is paid,** or else the state. So a branch with no living
  members takes nothing. The state takes nothing if anyone in the family being divided could be alive.
- **A share that depends on an unknown survival is held back.** The estate is divided for every way
  that the unknowns could turn out. Each heir's fraction and amount is the least of those, so it's no
  more than any outcome gives them, and no less than the worst. With nothing unknown, nothing is held.
- **A living spouse's exact share is at least the code's first portion,** or the whole of a smaller
  estate.
- **The interview never descends into the branch of someone who is living.**

### Only tested

- **That each share is the one that the code's rules call for,** including that a branch which has
  died out doesn't shrink the others, and who gets an odd cent. There are cases worked by hand, and
  the exact shares of generated families are compared with a separate, plain model.
- **That the interview asks enough, and no more.** The model sees the whole of each generated family,
  so a missing question gives a different answer. Each group that's asked about could hold an heir.
  Leaving out the relatives whom a correction has made irrelevant is tested too.
- **That tracing someone never takes back a cent** when the estate is settled afresh, and that the
  listed releases bring everyone to their final amount.
- **That the calculation ends without a panic,** and that fractions are in lowest terms.
- **Everything on the page:** reading amounts, the figures and lines of the tree, the reasons, the
  tables, Undo, saving, two tabs at once and fitting a phone.

The printed page has only been looked at, and only Chromium has been tried.

## The code

In site/src, rules/ has the family, the interview and the division, with no vars or views. words/
turns those into sentences, chart/ lays out the tree, session.stet holds the state, and views/ draws it.

The page uses Stet's look, data_table, zoomable, undo, tabs, toasts and icons. It leaves tree_view,
which draws an indented outline and can't set a spouse beside someone or two parents above them. It
leaves dialog too, since a person's reasons belong next to the tree and not over it.
