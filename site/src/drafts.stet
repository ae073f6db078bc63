// What has been typed for questions that aren't answered yet.
import ./rules/family { Entry, Group, Id, renumbered }

pub data Drafts { groups: Map<Group, List<Entry>> = Map(), gifts: Map<Id, Text> = Map() }

// Keeps each draft with its person when ids change, and drops those about anyone who has gone.
pub fn Drafts.follow(edit self, new_ids: [Id?]) {
  var moved = Drafts {}
  for group, entries in @groups {
    if renumbered(group, new_ids) is some(now) { moved.groups[now] = entries }
  }

  for id, typed in @gifts {
    if new_ids[id] is some(now) { moved.gifts[now] = typed }
  }

  self = moved
}
