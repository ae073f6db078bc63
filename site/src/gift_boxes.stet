// The question about gifts: what each of its buttons records, or why it's refused.
import ./rules/family { Id }
import ./rules/money { Cents }

// `recorded` is none for someone who is new to the question.
pub data GiftBox { key id: Id, recorded: Cents?, typed: Text }

// An empty box means no gift. This is none if the amount can't be read.
pub fn GiftBox.gift(self) -> Cents? {
  if @typed.is_blank() { 0 } else { money.parse(@typed) }
}

pub table Button | label: Str {
  go_on          | "Continue"
  no_gifts       | "No gifts"
  no_other_gifts | "No other gifts"
}

// The button beside Continue. A question that has come back by itself mustn't erase a gift.
pub fn button_for_none(boxes: [GiftBox], is_changing: Bool) -> Button {
  has_gift = boxes.any(box => (box.recorded else 0) > 0)
  if has_gift and not is_changing { :no_other_gifts } else { :no_gifts }
}

pub type Problem = nothing_for_the_new | nothing_written | bad_amount

// `ids` has the people whose boxes have the problem, and is never empty.
pub data Refusal { problem: Problem, ids: List<Id> }

pub type Answer = record(gifts: List<(Id, Cents)>) | refuse(Refusal)

pub fn answer(button: Button, boxes: [GiftBox]) -> Answer {
  match button {
    :no_gifts => :record(boxes.map(box => (box.id, 0)))
    :no_other_gifts => as_written(boxes)
    :go_on => if nothing_new(boxes) is some(why) { :refuse(why) } else { as_written(boxes) }
  }
}

// A form with nothing new in it is no answer, since a stray Enter can send one unread.
fn nothing_new(boxes: [GiftBox]) -> Refusal? {
  new = boxes.filter(box => box.recorded is none)
  if 0 < new.size < boxes.size and are_empty(new) { return refusal(:nothing_for_the_new, new) }

  if are_empty(boxes) { refusal(:nothing_written, boxes) } else { none }
}

fn as_written(boxes: [GiftBox]) -> Answer {
  bad = boxes.filter(box => box.gift() is none)
  if not bad.is_empty() { return :refuse(refusal(:bad_amount, bad)) }

  :record(boxes.filter_map(box => box.gift().map(gift => (box.id, gift))))
}

fn are_empty(boxes: [GiftBox]) -> Bool { boxes.all(box => box.typed.is_blank()) }

fn refusal(problem: Problem, boxes: [GiftBox]) -> Refusal {
  Refusal { problem, ids: boxes.map(box => box.id) }
}
