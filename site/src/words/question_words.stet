// How each question is put, and how its answer is written down.
import ../gift_boxes { Button, Refusal }
import ../rules/estate { Estate }
import ../rules/family { Fate, Group, Id }
import ../rules/interview { Question }
import ../rules/money { Cents }
import ../rules/naming
import ./kinship

pub data Wording {
  heading: Text,

  // Why the interview needs to know.
  reason: Text,

  // One member of the group, as in "Add a child".
  member: Text = "child",
  nobody: Text = "No children",
  most: Int? = none,
}

pub fn for_group(estate: Estate, group: Group) -> Wording {
  deceased = naming.deceased(estate)
  match group {
    :spouse => Wording {
      heading: "Was {deceased} married?",
      reason: "A spouse comes first. Count a civil partner, but not someone who was divorced from {deceased}.",
      member: "spouse",
      nobody: "Not married",
      most: 1,
    }
    :children => Wording {
      heading: "Did {deceased} have children?",
      reason: "Name them all, born or adopted, including any who died earlier or can't be found.",
    }
    :children_of(head) => for_children_of(estate, head)
    :parents => Wording {
      heading: "Who were {deceased}'s parents?",
      reason: "No descendant is known to be living, so a parent could inherit.",
      member: "parent",
      nobody: "Both died earlier",
      most: 2,
    }
    :siblings => Wording {
      heading: "Did {deceased} have brothers or sisters?",
      reason: "No descendant is known to be living, and under these rules a sibling could inherit. Count half-siblings, and any who died earlier.",
      member: "sibling",
      nobody: "No brothers or sisters",
    }
  }
}

fn for_children_of(estate: Estate, head: Id) -> Wording {
  name = naming.names(estate)[head]
  died = if estate.family.people[head].fate == :unknown { "may have died" } else { "died" }
  Wording {
    heading: "Did {name} have children?",
    reason: "{name} {died} before {naming.deceased(estate)}, so any children could inherit in {name}'s place.",
  }
}

// Why an answer about gifts wasn't taken. `for_none` is the button beside Continue.
pub fn for_refusal(refusal: Refusal, names: [Text], for_none: Button) -> Text {
  press = "press \"{for_none.label}\""
  match refusal.problem {
    :nothing_for_the_new => {
      new = kinship.joined(refusal.ids.map(id => names[id]))
      caveat = if for_none == :no_gifts { " if nobody listed had one" } else { "" }
      "Nothing is recorded yet for {new}. Write a gift there, even 0, or {press}{caveat}."
    }
    :nothing_written => "Write a gift, or {press}."
    :bad_amount => "Write each gift as an amount, such as 40,000 or 950.25."
  }
}

pub fn title(estate: Estate, question: Question) -> Text {
  match question {
    :who(:spouse) => "Spouse"
    :who(:children) => "Children"
    :who(:children_of(head)) => "{naming.names(estate)[head]}'s children"
    :who(:parents) => "Parents"
    :who(:siblings) => "Siblings"
    :gifts => "Earlier gifts"
  }
}

pub fn answer(estate: Estate, question: Question) -> Text {
  people = estate.family.people
  names = naming.names(estate)
  parts = match question {
    :who(group) => estate.family.named(group).map(id => with_fate(names[id], people[id].fate))
    :gifts => interview.gift_candidates(estate)
      .filter_map(id => with_gift(names[id], people[id].gift else 0))
  }

  if question is :who(group) and estate.family.open_list(group) is not none {
    return if parts.is_empty() {
      "Don't know"
    } else {
      "{parts.join(", ")}, and there may be others"
    }
  }

  if not parts.is_empty() { return parts.join(", ") }

  if question == :who(:parents) { "None living" } else { "None" }
}

fn with_fate(name: Str, fate: Fate) -> Text {
  match fate {
    :living => name
    :died_earlier => "{name} (died earlier)"
    :unknown => "{name} (unknown)"
  }
}

fn with_gift(name: Str, gift: Cents) -> Text? {
  if gift > 0 { "{money.short_text(gift)} to {name}" } else { none }
}

// Why the interview didn't ask about the rest of the family, if it didn't.
pub fn left_out(estate: Estate) -> Text? {
  groups = interview.groups_in_play(estate)
  family = estate.family
  if not groups.has(:children) {
    return "Nobody else was asked about, since the spouse's first portion is the whole estate."
  }

  if groups.has(:siblings) { return none }

  if not family.surviving_lines(:children, family.known_alive()).is_empty() {
    "Parents and siblings weren't asked about, since a descendant is living."
  } else if not groups.has(:parents) {
    "Parents and siblings weren't asked about, since the spouse comes before them."
  } else if family.surviving_lines(:parents, family.known_alive()).is_empty() {
    "Siblings weren't asked about, since the spouse comes before them."
  } else {
    "Siblings weren't asked about, since a parent is living."
  }
}
