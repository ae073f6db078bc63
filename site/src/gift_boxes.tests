// The first person has a recorded gift of $70, and the second is new to the question.
fn pressing(button: Button, to_old: Str, to_new: Str) -> Answer {
  answer(button, [
    GiftBox { id: 0, recorded: 70_00, typed: to_old },
    GiftBox { id: 1, recorded: none, typed: to_new },
  ])
}

test pressing {
  :go_on, "70", "0"          => :record([(0, 70_00), (1, 0)])
  :go_on, "", "5"            => :record([(0, 0), (1, 5_00)])
  :go_on, "abc", " "         => :refuse(Refusal { problem: :nothing_for_the_new, ids: [1] })
  :go_on, "abc", "x"         => :refuse(Refusal { problem: :bad_amount, ids: [0, 1] })
  :no_other_gifts, "70", ""  => :record([(0, 70_00), (1, 0)])
  :no_other_gifts, "abc", "" => :refuse(Refusal { problem: :bad_amount, ids: [0] })
  :no_gifts, "abc", "5"      => :record([(0, 0), (1, 0)])
}
