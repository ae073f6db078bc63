// Places the family tree's cards, in pixels. Parents are at the top, the person who died is below
// them with siblings to the left and a spouse to the right, and descendants hang underneath.
import ../rules/estate { Estate }
import ../rules/family { Family, Group, Id }
import ../rules/interview

pub const card_width = 152
pub const card_height = 104
pub const column_step = card_width + 20
pub const row_gap = 44

const row_step = card_height + row_gap
const margin = 20

// `asking` holds the place of a group that the interview is waiting to hear about.
pub type Subject = deceased | person(Id) | asking(Group) | state | held_back

// `x` is the middle of the card, and `y` is its top.
pub data Card { subject: Subject, group: Group?, x: Int = 0, y: Int = 0 }

pub data Chart { cards: List<Card>, width: Int, height: Int }

data Scope { family: read Family, groups: List<Group>, asking: Group? }

// `others` aren't relatives, and go at the end of the deceased's row.
pub fn arrange(estate: Estate, asking: Group?, others: [Subject]) -> Chart {
  scope = Scope { family: estate.family, groups: interview.groups_in_play(estate), asking }
  var cards = side_by_side(scope.branches(:siblings) + [scope.household(others)])

  offspring = cards.filter(card => card.subject == :deceased or card.group == :siblings)
  parents = side_by_side(scope.branches(:parents))
  if not parents.is_empty() {
    cards += moved(parents, middle(offspring) - middle(parents), -row_step)
  }

  framed(cards)
}

// The person who died, with their spouse and their descendants.
fn Scope.household(self, others: [Subject]) -> List<Card> {
  var row = [above(Card { subject: :deceased, group: none }, @branches(:children))].list()
  row += @branches(:spouse)
  for subject in others { row.push([Card { subject, group: none }]) }

  side_by_side(row)
}

// Each member of the group, with all who are drawn below them. If it's open, its stand-in is last.
fn Scope.branches(self, group: Group) -> List<List<Card>> {
  if not @groups.has(group) { return [] }

  var members = @family.named(group)
  if @family.open_list(group) is some(id) { members.push(id) }
  if members.is_empty() and @asking == group { return [[Card { subject: :asking(group), group }]] }

  members.map(id => above(Card { subject: :person(id), group }, @branches(:children_of(id))))
}

fn above(head: Card, branches: [List<Card>]) -> List<Card> {
  if branches.is_empty() { return [head] }

  below = side_by_side(branches)
  [head] + moved(below, -middle(below.filter(card => card.y == 0)), row_step)
}

// Slides each block as far left as it can go, so a short branch can sit over a long one's children.
fn side_by_side(blocks: [List<Card>]) -> List<Card> {
  var placed = List<Card>()
  for block in blocks {
    shifts = block.flat_map(card => {
      placed.filter(other => other.y == card.y).map(other => other.x + column_step - card.x)
    })

    placed += moved(block, shifts.max() else 0, 0)
  }

  placed
}

// Halfway between the outermost of some cards.
pub fn middle(cards: [Card]) -> Int {
  xs = cards.map(card => card.x)
  ((xs.min() else 0) + (xs.max() else 0)).floor_div(2)
}

fn moved(cards: [Card], right: Int, down: Int) -> List<Card> {
  cards.map(card => Card { ..card, x: card.x + right, y: card.y + down })
}

fn framed(cards: [Card]) -> Chart {
  (xs, ys) = (cards.map(card => card.x), cards.map(card => card.y))
  (left, top) = (xs.min() else 0, ys.min() else 0)
  Chart {
    cards: moved(cards, margin + card_width / 2 - left, margin - top),
    width: (xs.max() else 0) - left + card_width + 2 * margin,
    height: (ys.max() else 0) - top + card_height + 2 * margin,
  }
}
