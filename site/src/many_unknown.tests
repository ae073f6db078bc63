// What the page shows when more than ten survivals are unknown.
import test_tabs { css }
import ./rules/helpers { completed, estate_of, give, list_children, missing }
import ./ruler { Ruler }
import ./visitor { NoRuler, cards, resume, shares, whys }

with test_tabs, Ruler = NoRuler {}

test "missing grandchildren only hold up their own branch, however many there are" {
  var estate = estate_of(450_000, :aldermoor, spouse: "Sam", children: "Ann, Ben+")
  list_children(edit estate.family, "Ben", missing(each(11, 40, 200)))
  expect shares(resume(completed(estate)))
    == ["Sam 2/3 $300,000.00", "Ann 1/6 $75,000.00", "Held back 1/6 $75,000.00"]
}

test "amounts are rounded down and no releases are listed, until news leaves ten unknown" {
  tab = resume(completed(estate_of(100_000, :brackwater, children: "Ann {missing(11)}")))
  expect shares(tab) == ["Ann 1/12 $8,333.33", "Held back 11/12 $91,666.67"]
  expect tab.count(css(".releases li")) == 0

  tab.click("U4 died earlier")
  expect shares(tab) == ["Ann 1/11 $9,090.91", "Held back 10/11 $90,909.09"]
  expect tab.count(css(".releases li")) == 8
}

test "a gift still counts" {
  var estate = estate_of(110_000, :brackwater, children: "Ann, Ben {missing(11)}")
  give(edit estate, "Ann", 7000_00)
  expect shares(resume(completed(estate)))
    == ["Ann 1/55 $2,000.00", "Ben 9/110 $9,000.00", "Held back 9/10 $99,000.00"]
}

test "someone who takes from a pool has a cautious figure" {
  // Eve's least is 1/18. Only Ben's third is sure to be pooled, and twelve could share it.
  var estate = estate_of(300_000, :corrow, children: "Ann, Ben+, Jon?")
  list_children(edit estate.family, "Ben", "Eve")
  list_children(edit estate.family, "Jon", missing(11))
  tab = resume(completed(estate))
  expect shares(tab) == ["Ann 1/3 $100,000.00", "Eve 1/36 $8,333.33", "Held back 23/36 $191,666.67"]
  expect not whys(tab)[0].contains("cautious")
  expect whys(tab)[1]
    == "The descendants are sure of $300,000. Split among all 3 who might share it, Ben's part is $100,000. Counting only the parts that are sure to be pooled, the next generation has $100,000. Split among all 12 who might share it, Eve's part is about $8,333.333. It's rounded down to the cent. This is a cautious figure, since too many survivals are unknown to try every outcome. Whatever the news, Eve gets no less."
}

test "the rest of the statement is there, with no figures for what could come later" {
  var estate = estate_of(450_000, :aldermoor, spouse: "Sam", children: "Ann, Ben+")
  list_children(edit estate.family, "Ben", missing(11))
  tab = resume(completed(estate))
  expect cards(tab)[1] == "Ann | Child | 1/6 | $75,000.00" and tab.is_visible("Print")
  expect tab.texts(css(".tag"))
    == List<Text>.filled(1, "could get more") + List<Text>.filled(11, "could inherit")
  expect whys(tab) == [
    "As spouse, Sam has the first $150,000. There are descendants, so Sam takes 1/2 of the remaining $300,000, which is $150,000. That supposes everyone whose survival is unknown is living, but Sam's share is the same whatever the news.",
    "After the spouse's share, $150,000 goes to the descendants. Split 2 ways, Ann's part is $75,000. That supposes everyone whose survival is unknown is living, and is the least that Ann can get.",
    "Who gets this depends on survivals that aren't known. It includes any odd cents.",
  ]

  expect tab.texts(css(".held-back > :is(h2, p)")) == [
    "$75,000.00 is held back",
    "It waits for news of U1, U2, U3, U4, U5, U6, U7, U8, U9, U10 and U11. Each heir is paid no more than the least that they could get, so nobody will have to pay anything back.",
    "The survival of 11 relatives is unknown, which makes too many outcomes to list. Until it's 10 or fewer, this can't say where the money would go, and every amount is rounded down.",
  ]

  expect tab.count(css(".news")) == 11 and tab.texts(css(".passed-over dt")) == ["Ben"]
  expect tab.texts(css(".other-codes :is(strong, .compared)"))[5..10]
    == ["Ann", "$75,000.00", "$150,000.00", "$97,500.00", "$140,000.00"]

  tab.click(css(".kin[aria-label^='U3,']"))
  expect tab.texts(css(".person-panel li"))
    == ["Nothing can be paid yet, but U3 could still inherit, depending on the news."]
}

test "a gift only means nothing if no news could change that" {
  var estate = estate_of(12_000, :brackwater, children: "Ann, Ben, Cat {missing(11)}")
  give(edit estate, "Ben", 11_999_00)
  give(edit estate, "Cat", 12_000_00)
  tab = resume(completed(estate))
  expect cards(tab)[2..4]
    == ["Ben | Child, had $11,999 | Nothing yet", "Cat | Child, had $12,000 | Takes nothing"]
  expect tab.texts(css(".passed-over dd")) == [
    "After what was given earlier ($12,000 to Cat), Cat takes nothing whatever the news, and has nothing to pay back.",
  ]
}

test "the comparison says \"nothing yet\" where another code would hold an heir's share" {
  estate = estate_of(120_000, :brackwater, spouse: "Sam?", children: "Ann {missing(11)}")
  expect resume(completed(estate)).texts(css(".other-codes :is(strong, .compared)"))[..5]
    == ["Ann", "nothing yet", "$6,666.66", "$2,500.00", "$5,625.00"]
}

test "an odd cent is shown as held, even when no fraction is" {
  var estate = estate_of(100, :brackwater, children: "Ann, Ben, Cat, Dan+")
  list_children(edit estate.family, "Dan", missing(11))
  give(edit estate, "Dan", 500_00)
  tab = resume(completed(estate))
  expect shares(tab) == ["Ann 1/3 $33.33", "Ben 1/3 $33.33", "Cat 1/3 $33.33", "Held back 0 $0.01"]
  expect whys(tab)[3] == "These are the odd cents, left by rounding every share down."

  tab.click("U1 is living")
  expect shares(tab) == ["Ann 1/3 $33.34", "Ben 1/3 $33.33", "Cat 1/3 $33.33"]
}

test "with an open list as the eleventh unknown, the spouse has the least and every child waits" {
  estate = estate_of(130_000, :dunhollow, spouse: "Sam", children: "Ann {missing(10)} ...")
  tab = resume(completed(estate))
  expect shares(tab) == ["Sam 11/26 $55,000.00", "Held back 15/26 $75,000.00"]
  expect whys(tab)[0].ends_with(
    "That supposes everyone whose survival is unknown is living, and enough others are found in every open list, and is the least that Sam can get."
  )
  expect whys(tab)[1]
    == "Who gets this depends on relatives who haven't been traced. It includes any odd cents."
  expect cards(tab).has("Held back | Until all are traced | 15/26 | $75,000.00")
  expect tab.texts(css(".nothing-yet dt")) == ["Ann"] + List.filled_by(10, at => "U{at + 1}")
  expect tab.is_visible("Who has nothing yet") and not tab.is_visible("Who takes nothing")
}
