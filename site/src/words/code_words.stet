// Each code in plain words. The sentences are made from the same figures that divide the estate.
import ../rules/codes { Code, Ratio, Rules, everything }
import ../rules/money

// Such as "1/3".
pub fn ratio_text(ratio: Ratio) -> Text {
  if ratio == everything { "all" } else { "{ratio.top}/{ratio.bottom}" }
}

// What sets the code apart, in a line.
pub fn summary(code: Code) -> Text {
  portion = money.short_text(code.rules().first_portion)
  match code {
    :aldermoor => "The spouse has the first {portion}. Earlier gifts count."
    :brackwater => "No first portion. Gifts count, and siblings share with parents."
    :corrow => "The spouse has the first {portion}. Cousins share equally."
    :dunhollow => "The spouse has the first {portion}, then a child's share."
  }
}

pub data Article { title: Text, text: Text }

pub fn articles(code: Code) -> List<Article> {
  rules = code.rules()
  [
    Article { title: "Spouse", text: spouse_article(rules) },
    Article { title: "Descendants", text: descent_article(rules) },
    Article { title: "Earlier gifts", text: gifts_article(rules) },
    Article { title: "Other relatives", text: kin_article(rules) },
  ]
}

fn spouse_article(rules: Rules) -> Text {
  has_portion = rules.first_portion > 0
  first = if has_portion {
    "the first {money.short_text(rules.first_portion)}, and then "
  } else {
    ""
  }

  pot = if has_portion { "the rest" } else { "the estate" }
  least = ratio_text(rules.beside_descendants)
  part = if rules.spouse_counts_as_child {
    "a child's share of {pot}, but at least {least},"
  } else {
    "{least} of {pot}"
  }

  "Takes {first}{part} if there are descendants. {spouse_without_descendants(rules)}"
}

fn spouse_without_descendants(rules: Rules) -> Text {
  if rules.beside_parents == everything { return "If there are none, takes it all." }

  others = if rules.beside_siblings == everything {
    "a parent"
  } else {
    "parents, siblings or their descendants"
  }

  "If there are none, takes {ratio_text(rules.beside_parents)} beside {others}, and otherwise all."
}

fn descent_article(rules: Rules) -> Text {
  match rules.descent {
    :by_branch =>
      "Children share equally. The share of one who died earlier goes down their own branch."
    :by_generation => "Children share equally. The shares of those who died earlier are pooled, and the next generation shares the pool equally."
  }
}

fn gifts_article(rules: Rules) -> Text {
  if not rules.counts_gifts { return "They aren't counted." }

  "A gift to a descendant counts toward their share, against their own brothers and sisters. Nobody pays one back."
}

fn kin_article(rules: Rules) -> Text {
  order = match rules.next_of_kin {
    :parents_first => "parents inherit, or failing them siblings and their branches"
    :half_each =>
      "parents have half and siblings and their branches have half, or one side has both"
  }

  "If there are no descendants, {order}. If there's no heir at all, the state takes the estate."
}
