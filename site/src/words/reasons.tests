import ../rules/codes { Code }
import ../rules/estate { Estate }
import ../rules/families {
  Relative, Sketch, Wealth, grow, grow_deep, grow_uncertain, interviewed, position, with_missing,
}
import ../rules/helpers {
  estate_of, give, id_of, list, list_children, report_on, with_no_other_gifts,
}
import ../rules/interview
import ../rules/model
import ../rules/money { Unit }

fn why(estate: Estate, name: Str) -> List<Text> {
  for_seat(report_on(with_no_other_gifts(estate)), id_of(estate.family, name))
}

test "a spouse's reasons" {
  expect why(estate_of(480_000, :aldermoor, spouse: "Sam", children: "Ann"), "Sam") == [
    "As spouse, Sam has the first $150,000.",
    "There are descendants, so Sam takes 1/2 of the remaining $330,000, which is $165,000.",
  ]
  expect why(estate_of(900, :aldermoor, spouse: "Sam"), "Sam")
    == ["As spouse, Sam has the first $150,000, which covers the whole estate."]
  expect why(estate_of(200_000, :aldermoor, spouse: "Sam"), "Sam")[1]
    == "Nobody survives who would share with a spouse, so Sam takes all of the remaining $50,000."
  expect why(estate_of(30_900, :dunhollow, spouse: "Sam", children: "Ann, Ben"), "Sam")[1]
    == "There are descendants, so Sam takes a child's share, 1/3, of the remaining $900, which is $300."
}

test "a fraction of a cent is owned up to" {
  estate = estate_of(100, :corrow, children: "Ann, Ben, Cat")
  expect why(estate, "Ann") == [
    "The whole estate goes to the descendants. Split 3 ways, Ann's part is about $33.333.",
    "It's rounded up to the cent.",
  ]
  expect why(estate, "Ben")[1] == "It's rounded down to the cent."
}

test "an heir is told of an odd cent that's held" {
  var estate = estate_of(1, :dunhollow, children: "Ben, Cat, Ann?")
  list_children(edit estate.family, "Ann", "Dan, Eve")
  expect why(estate, "Ben")[2] == "An odd cent may follow when the rest is released."
  expect why(estate, "Cat").size == 2
}

test "in whole dollars, it's an odd dollar, or the estate's cents" {
  var estate = Estate { ..estate_of(100, :dunhollow, children: "Ben, Cat, Ann?"), unit: :dollar }
  list_children(edit estate.family, "Ann", "Dan, Eve")
  expect why(estate, "Ben")[1..]
    == ["It's rounded down to the dollar.", "An odd dollar may follow when the rest is released."]
  expect why(Estate { ..estate, value: 99_40 }, "Ben")[2]
    == "An odd dollar, or part of one, may follow when the rest is released."
}

test "in whole dollars, a share of whole cents is rounded, and one of whole dollars isn't" {
  estate = Estate { ..estate_of(101, :corrow, children: "Ann, Ben"), unit: :dollar }
  expect why(estate, "Ann")[1] == "It's rounded up to the dollar."
  expect why(Estate { ..estate, value: 100_00 }, "Ann").size == 1
}

test "in whole dollars, it's odd dollars that wait on a list which gets nothing" {
  var estate = Estate {
    ..estate_of(100, :brackwater, children: "Ann, Ben+, Cy, Di"),
    unit: :dollar,
  }

  list_children(edit estate.family, "Ben", "...")
  give(edit estate, "Ben", 500_00)
  expect for_seat(report_on(with_no_other_gifts(estate)), 4)[1]
    .ends_with("so only odd dollars wait on them.")
}

test "a grandchild's reasons go down the branch, or through the pool" {
  var estate = estate_of(900, :dunhollow, children: "Ann, Ben+, Cat+")
  list_children(edit estate.family, "Ben", "Dan")
  list_children(edit estate.family, "Cat", "Eve, Fay")
  expect why(estate, "Eve") == [
    "The whole estate goes to the descendants. Split 3 ways, Cat's part is $300.",
    "Cat died earlier, so that passes down a generation. Split 2 ways, Eve's part is $150.",
  ]
  expect why(Estate { ..estate, code: :corrow }, "Eve")[1]
    == "The parts of those who died earlier are pooled, so the next generation has $600. Split 3 ways, Eve's part is $200."
  expect why(estate, "Cat") == ["Cat died before Pat. The branch goes on through Eve and Fay."]
}

test "gifts are explained to their holders and to the others" {
  var estate = estate_of(900, :aldermoor, children: "Ann, Ben, Cat")
  give(edit estate, "Ann", 100_00)
  give(edit estate, "Ben", 5000_00)
  expect why(estate, "Ann") == [
    "The whole estate goes to the descendants. With Ben left out for having had more already, earlier gifts of $100 added in and the total split 2 ways, Ann's part is $500. Less the $100 already given, that leaves $400.",
  ]
  expect why(estate, "Ben") == [
    "The whole estate goes to the descendants. Ben has already had $5,000, and the others only come to $500 each, so there's no more for Ben's branch, and nothing to pay back.",
  ]
}

test "a gift is still the reason when a missing spouse might take everything" {
  var estate = estate_of(900, :aldermoor, spouse: "Sam?", children: "Ann, Ben")
  give(edit estate, "Ben", 5000_00)
  expect why(estate, "Ben")[0].contains("Ben has already had $5,000")
}

test "parents and siblings hear why it came to them" {
  var estate = estate_of(1200, :brackwater, spouse: "Sam")
  list(edit estate.family, :parents, "Mum, Dad+")
  list(edit estate.family, :siblings, "Sis, Bro")
  expect why(estate, "Sam")
    == ["A parent survives, but no descendant, so Sam takes 1/2 of the estate, which is $600."]
  expect why(estate, "Sis") == [
    "No descendant survives, so parents and siblings each have half of $600.",
    "The siblings' half is $300. Split 2 ways, Sis's part is $150.",
  ]
  expect why(estate, "Dad") == ["Dad died before Pat, and so doesn't inherit."]
}

test "where parents come first, each side hears who wasn't there before them" {
  var estate = estate_of(1200, :dunhollow)
  list(edit estate.family, :parents, "Mum")
  expect why(estate, "Mum")
    == ["No descendant survives, so the whole estate goes to the parents. It's all Mum's."]

  list(edit estate.family, :spouse, "Sam")
  estate.family.set_fate(id_of(estate.family, "Mum"), :died_earlier)
  list(edit estate.family, :siblings, "Sis+")
  list_children(edit estate.family, "Sis", "Nia")
  estate.value = 31_200_00
  expect why(estate, "Sam")[1]
    == "A sibling's branch survives, but no descendant or parent, so Sam takes 2/3 of the remaining $1,200, which is $800."
  expect why(estate, "Nia")[0]
    == "No descendant or parent survives, so $400 goes to the siblings. Only Sis's branch survives."
}

test "only the survivals that a share depends on are named" {
  var estate = estate_of(900, :dunhollow, children: "Ann, Ben?, Cat?")
  list_children(edit estate.family, "Ben", "Dan")
  list_children(edit estate.family, "Cat", "")
  expect why(estate, "Ann")[1] == "That supposes Cat is living, and is the least that Ann can get."
  expect why(estate, "Dan")[0]
    == "Nothing can be paid yet. Suppose that Ben and Cat died earlier, which gives the largest share."
}

test "a share that's the same either way doesn't call a missing parent a survivor" {
  var estate = estate_of(1200, :brackwater, spouse: "Sam")
  list(edit estate.family, :parents, "Mum?")
  list(edit estate.family, :siblings, "Sis")
  expect why(estate, "Sam") == [
    "A parent survives, but no descendant, so Sam takes 1/2 of the estate, which is $600.",
    "That supposes Mum is living, but Sam's share is the same whatever the news.",
  ]
}

test "someone who takes nothing isn't told that a missing parent died" {
  var estate = estate_of(900, :aldermoor, children: "Ann, Ben?")
  list_children(edit estate.family, "Ben", "Eve, Fay")
  give(edit estate, "Eve", 5000_00)
  expect why(estate, "Eve")[1].starts_with("Ben died earlier")
  expect why(estate, "Eve")[2..]
    == ["That supposes Ben died earlier, but Eve takes nothing whatever the news."]
}

test "a branch isn't said to go on through someone who is missing" {
  var estate = estate_of(900, :dunhollow, children: "Ann+, Ben+")
  list_children(edit estate.family, "Ann", "Cat?")
  list_children(edit estate.family, "Cat", "")
  list_children(edit estate.family, "Ben", "Dan?, Eve")
  list_children(edit estate.family, "Dan", "")
  expect why(estate, "Ann") == ["Ann died before Pat. The branch may go on through Cat."]
  expect why(estate, "Ben")
    == ["Ben died before Pat. The branch goes on through Eve. It may also go on through Dan."]
}

test "everyone in play is given a reason" (relatives: List<Relative>, code: Code, wealth: Wealth) {
  estate = interviewed(grow(relatives), code, wealth)
  found = report_on(estate)
  for id in interview.people_in_play(estate) {
    sentences = for_seat(found, id)
    expect not sentences.is_empty()
    expect sentences.all(sentence => not sentence.contains(" ,") and not sentence.contains(" ."))
  }
}

test "with eleven unknown, only those who can't inherit hear so, and only a pool is cautious" (
  relatives: [Relative; 6],
  extras: [u8; 11],
  has_descendants: Bool,
  code: Code,
  wealth: Wealth,
) {
  set_time_limit(120s)
  family = grow_deep(relatives, if has_descendants { :children } else { :siblings })
  truth = with_missing(family, 11, extras, code, wealth)
  estate = interviewed(truth, code, wealth)
  found = report_on(estate)
  if not found.is_past_ten() { return }

  most = model.most_shares(truth, code, wealth.cents)
  for id, person in estate.family.people {
    if person.fate == :died_earlier { continue }

    said = for_seat(found, id).join(" ")
    expect said.contains("takes nothing") == (most[position(person)].top == 0)
    expect said.contains("cautious figure")
      == (found.is_heir(id) and code == :corrow and person.group is :children_of(_))
    expect not (said.contains("could still inherit") and said.contains("$"))
    expect not said.contains("()")
  }
}

test "someone whose part could be split without end is told by which list" {
  var estate = estate_of(900, :dunhollow, children: "Ann, Ben+, Jon+")
  list_children(edit estate.family, "Ben", "Eve ...")
  list_children(edit estate.family, "Jon", "...")
  expect why(estate, "Eve")[0]
    == "Nothing can be paid yet, since Eve's part could be split among any number of others until Ben's children have all been traced. Suppose that there are no others among Ben's children and Jon's children, which gives the largest share."
  expect why(Estate { ..estate, code: :corrow }, "Eve")[0]
    == "Nothing can be paid yet, since Eve's part could be split among any number of others until Ben's children and Jon's children have all been traced. Suppose that there are no others among Ben's children and Jon's children."
  expect why(estate, "Ann")[1]
    == "That supposes others are found among Jon's children, and is the least that Ann can get."
  expect why(estate, "Ben") == [
    "Ben died before Pat. The branch goes on through Eve. Others may yet be found among Ben's children.",
  ]
  expect why(estate, "Jon")
    == ["Jon died before Pat. Others may yet be found among Jon's children."]
}

test "a spouse who counts as a child isn't told that one more child would do" {
  expect why(estate_of(130_000, :dunhollow, spouse: "Sam", children: "Ann ..."), "Sam")[1..] == [
    "There are descendants, so Sam takes 1/4 of the remaining $100,000, which is $25,000.",
    "That supposes enough others are found among Pat's children, and is the least that Sam can get.",
  ]
}

test "a gift is still the reason for nothing in an open list" {
  var estate = estate_of(900, :aldermoor, children: "Ann, Ben ...")
  give(edit estate, "Ben", 5000_00)
  expect why(estate, "Ben")[0].contains("Ben has already had $5,000")
}

test "with open lists, only those who can't inherit hear so, and no most is too little" (
  sketch: Sketch,
  code: Code,
  wealth: Wealth,
  unit: Unit,
  news: [Bool; 11],
  count: u8,
) {
  set_time_limit(120s)
  truth = sketch.truth()
  estate = interviewed(truth, code, wealth, unit: unit)
  found = report_on(estate)
  most = model.most_shares(truth.filter(person => not person.is_stand_in), code, wealth.cents)

  var traced = copy truth
  for at, edit person in traced {
    if person.fate == :unknown {
      person.fate = if news[at] { :living } else { :died_earlier }
    }
  }

  final = model.with_others(traced, code, wealth.cents, count % 3 + 1)
  for id, person in estate.family.people {
    said = for_seat(found, id).join(" ")
    expect not said.is_empty() and not said.contains(" ,") and not said.contains(" .")
    expect not said.contains("Up to $0 ")
    if person.is_stand_in or person.fate == :died_earlier { continue }

    at = position(person)
    expect said.contains("Nothing can be paid yet") == (not found.is_heir(id) and most[at].top > 0)
    expect (most[at].top == 0 and final[at].top == 0) or not said.contains("takes nothing")
    expect prospects.lists_over(found, id).is_empty() or not found.is_heir(id)
    if prospects.most_to_come(found, id) is some(cents) {
      expect final[at].is_below(model.exact(found.share(id).cents + cents + unit.cents))
    }
  }
}

test "others who are found can add to a pool, so no most is given for it" {
  // With no others Eve has $15, but if Jon left one child she has $16.
  var estate = estate_of(120, :corrow, children: "Ann, Ben+, Jon+")
  list_children(edit estate.family, "Ben", "Eve, Fay, Gus, Hal")
  list_children(edit estate.family, "Jon", "...")
  expect prospects.most_to_come(report_on(estate), id_of(estate.family, "Eve")) is none
}

test "in whole dollars, the most to come allows for rounding up, but not past what's held" {
  // If Jon is living he has a third. Ann wins the tie for the odd dollar, but with others found
  // it's not known who has one.
  var estate = Estate { ..estate_of(100, :dunhollow, children: "Ann, Jon?, Ben+"), unit: :dollar }
  list_children(edit estate.family, "Jon", "")
  list_children(edit estate.family, "Ben", "Eve ...")
  expect prospects.most_to_come(report_on(estate), id_of(estate.family, "Jon")) == 34_00

  // A gift leaves Ben's branch 20 cents of $100.50, so Ann's $100.30 can't become $101.
  var small = Estate {
    ..estate_of(1, :brackwater, children: "Ann, Ben+"),
    value: 100_50,
    unit: :dollar,
  }

  list_children(edit small.family, "Ben", "...")
  give(edit small, "Ben", 100_10)
  found = report_on(with_no_other_gifts(small))
  expect found.share(0).cents == 100_00 and prospects.most_to_come(found, 0) == 50
}

// The people named in some text, in a family whose names are numbers.
fn named_in(text: Str, estate: Estate) -> List<Id> {
  words = text.replace(",", "").replace(".", "").words().list()
  words.filter(word => word.to_int() is not none).map(word => id_of(estate.family, word))
}

// Reads "… 1 and 2 are living, and 3 died earlier, …", and says whether that's so.
fn comes_true(supposing: Str, traced: Estate) -> Bool {
  people = traced.family.people
  (alive, dead) = match supposing.cut_text(" living") {
    (before, some(after)) => (before, after)
    (all, none) => ("", all)
  }

  named_in(alive, traced).all(id => people[id].fate == :living)
    and (not dead.contains(" died")
      or named_in(dead.cut_text(" died").0, traced).all(id => people[id].fate == :died_earlier))
}

test "no news makes a reason false, unless it goes against what the reason says it supposes" (
  relatives: [Relative; 9],
  has_descendants: Bool,
  code: Code,
  wealth: Wealth,
) {
  estate = interviewed(grow_uncertain(relatives, 3, has_descendants), code, wealth)
  before = report_on(estate)
  for outcome in before.settlement.outcomes {
    var traced = copy estate
    for id in before.unknown {
      traced.family.set_fate(id, if outcome.is_alive[id] { :living } else { :died_earlier })
    }

    after = report_on(traced)
    for id in interview.people_in_play(estate) {
      said = for_seat(before, id)
      if estate.family.people[id].fate == :died_earlier {
        through = said[0].cut_text("goes on through").1 else continue
        survives = traced.family.lines_alive(traced.family.known_alive())
        expect named_in(through.cut('.').0, traced).all(child => survives[child])
        continue
      }

      is_supposition = said.map(it => it.contains("Suppose that") or it.contains("That supposes"))
      if is_supposition.find(true) is some(at) and not comes_true(said[at], traced) { continue }

      truth = trail(after, steps_to(after, after.settlement.outcomes[0], id), id)
      for at, sentence in said {
        is_about_rounding = sentence.ends_with("to the cent.") or sentence.contains("odd cent")
        expect is_supposition[at] or is_about_rounding or truth.has(sentence)
      }
    }
  }
}
