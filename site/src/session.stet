// The estate that's open, and where the interview has got to. The estate is kept in the browser, so
// it outlasts a reload.
import json { Json }
import storage
import extra/undo { History }
import ./drafts { Drafts, GroupDraft }
import ./rules/codes { Code }
import ./rules/estate { Estate }
import ./rules/family { Entry, Fate, Group, Id }
import ./rules/interview { Question }
import ./rules/money { Cents, Unit }
import ./rules/report { Standing }

data Desk { open: Estate? = none }
Desk is Json

// What the interview's card can show.
pub type Topic = details | question(Question)

live desk = storage.slot("desk", Desk {}, on.outside_change: follow_other_tab())

var history = History<Desk>.new()

// An earlier answer that's being corrected.
pub var revising: Topic? = none

// A half-written answer waits here while an earlier one is being corrected.
pub var unfinished = Drafts {}

// The person whose reasons are showing.
pub var picked: Id? = none

// This changes whenever people's ids may have, so that a form starts afresh.
pub var edition = 0

pub live can_undo = @history.can_undo()
pub live can_redo = @history.can_redo()

pub live open_estate = @desk.value.open

// Whether something is saved that can't be opened. It stays there until another estate is.
pub live has_refused_save = @desk.is_unreadable

pub live next_question: Question? = if @open_estate is some(estate) {
  interview.next_question(estate)
} else {
  none
}

pub live standing: Standing = if @open_estate is some(estate) {
  report.standing(estate)
} else {
  :unfinished
}

pub live topic: Topic? = if @revising is some(chosen) {
  chosen
} else {
  @next_question.map(next => Topic.question(next))
}

pub fn open(take estate: Estate) {
  save(estate)
  start_afresh()
}

// Replaces the open estate with a later version of it.
pub fn update(take estate: Estate) {
  save(estate)
  turn_page()
}

pub fn close() {
  save(none)
  start_afresh()
}

pub fn undo() {
  var earlier = copy @desk.value
  if @history.undo(edit earlier) { restore(earlier) }
}

pub fn redo() {
  var later = copy @desk.value
  if @history.redo(edit later) { restore(later) }
}

pub fn pick(id: Id?) { @picked = id }

pub fn revise(earlier: Topic?) { @revising = earlier }

// A correction goes on, as long as the new code still asks that question.
pub fn set_code(code: Code) {
  estate = @open_estate else return
  changed = Estate { ..estate, code }
  if @revising is some(:question(asked)) and not interview.questions(changed).has(asked) {
    @revising = none
  }

  save(changed)
}

// No question depends on the unit, so whatever is being asked or read stays as it is.
pub fn set_unit(unit: Unit) {
  estate = @open_estate else return
  save(Estate { ..estate, unit })
}

// A correction has no draft, since leaving it cancels it.
pub fn draft_group(group: Group, take draft: GroupDraft) {
  if @revising is none { @unfinished.groups[group] = draft }
}

pub fn draft_gift(id: Id, typed: Str) {
  if @revising is none { @unfinished.gifts[id] = typed }
}

pub fn list_group(group: Group, entries: [Entry], is_open: Bool) {
  var estate = @open_estate else return
  _ = @unfinished.groups.swap_remove(group)
  estate.family.set_open(group, is_open)
  @unfinished.follow(estate.family.list(group, entries))
  update(estate)
}

// Nobody's id changes, so whoever was picked can stay so.
pub fn set_fate(id: Id, fate: Fate) {
  var estate = @open_estate else return
  was_picked = @picked
  estate.family.set_fate(id, fate)
  update(estate)
  @picked = was_picked
}

pub fn close_list(group: Group) {
  var estate = @open_estate else return
  estate.family.set_open(group, false)
  update(estate)
}

pub fn set_gifts(gifts: [(Id, Cents)]) {
  var estate = @open_estate else return
  for (id, gift) in gifts {
    _ = @unfinished.gifts.swap_remove(id)
    estate.family.set_gift(id, gift)
  }

  update(estate)
}

fn save(take estate: Estate?) {
  if estate == @open_estate { return }

  @history.record(@desk.value)
  @desk.set(Desk { open: estate })
}

fn restore(version: Desk) {
  @desk.set(version)
  start_afresh()
}

// Undo would otherwise erase the other tab's work.
fn follow_other_tab() {
  @history.clear()
  start_afresh()
}

// The ids in a draft mean nothing in another version of the family.
fn start_afresh() {
  @unfinished = Drafts {}
  turn_page()
}

fn turn_page() {
  @revising = none
  @picked = none
  @edition += 1
}
