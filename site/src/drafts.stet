// What has been typed for questions that aren't answered yet.
import ./rules/family { Entry, Group, Id, renumbered }

pub data GroupDraft { entries: List<Entry>, is_open: Bool }

pub data Drafts { groups: Map<Group, GroupDraft> = Map(), gifts: Map<Id, Text> = Map() }

// Keeps each draft with its person when ids change, and drops those about anyone who has gone.
pub fn Drafts.follow(edit self, new_ids: [Id?]) {
  var moved = Drafts {}
  for group, draft in @groups {
    if renumbered(group, new_ids) is some(now) { moved.groups[now] = draft }
  }

  for id, typed in @gifts {
    if new_ids[id] is some(now) { moved.gifts[now] = typed }
  }

  self = moved
}
