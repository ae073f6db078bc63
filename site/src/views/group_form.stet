// Asks who is in one group of relatives, whether each is living, and whether there may be others.
import icons { Icon }
import unicode
import ../drafts { GroupDraft }
import ../rules/estate { Estate }
import ../rules/family { Entry, Group, can_be_open }
import ../rules/naming
import ../session
import ../words/question_words
import ./fate_picker { FatePicker }

data Row { key number: Int, entry: Entry }

fn first_draft(estate: Estate, group: Group) -> GroupDraft {
  session.unfinished.groups.get(group) else GroupDraft {
    entries: estate.family.entries(group),
    is_open: estate.family.open_list(group) is not none,
  }
}

fn first_rows(entries: [Entry]) -> List<Row> {
  if entries.is_empty() { return [Row { number: 0, entry: Entry {} }] }

  List.filled_by(entries.size, number => Row { number, entry: entries[number] })
}

fn is_nameless(row: Row) -> Bool { unicode.trim(row.entry.name).is_empty() }

// The children go beside the buttons.
pub view GroupForm(estate: Estate, group: Group, children: view()) {
  var rows = first_rows(first_draft(estate, group).entries)
  var is_open = first_draft(estate, group).is_open
  var rows_made = @rows.size
  var has_tried = false

  live wording = question_words.for_group(estate, group)
  live has_room = @wording.most is none or @rows.size < (@wording.most else 0)
  live means_dont_know = @is_open and @rows.all(is_nameless)
  live lacks_a_name = @has_tried and not @means_dont_know and @rows.any(is_nameless)

  task keep_draft {
    restart on @rows, @is_open

    session.draft_group(group, GroupDraft {
      entries: @rows.map(row => row.entry),
      is_open: @is_open,
    })
  }

  fn add_row() {
    @rows.push(Row { number: @rows_made, entry: Entry {} })
    Window.focus("name-{@rows_made}")
    @rows_made += 1
    @has_tried = false
  }

  fn submit() {
    if @means_dont_know { return session.list_group(group, [], true) }

    // A row with no name is never dropped silently, since it may stand for an heir.
    @has_tried = true
    if @rows.first_where(is_nameless) is some(row) { return Window.focus("name-{row.number}") }

    entries = @rows.map(row => Entry { ..row.entry, name: unicode.trim(row.entry.name) })
    session.list_group(group, entries, @is_open)
  }

  <form tabindex="-1" on.submit={submit()}>
    <hgroup><h2>{@wording.heading}</h2><p>{@wording.reason}</p></hgroup>
    for at, row in @rows {
      <PersonRow
        number={row.number}
        title="{@wording.member} {at + 1}"
        entry={edit @rows[at].entry}
        is_first={at == 0}
        is_invalid={@lacks_a_name and is_nameless(row)}
        on.remove={@rows.retain(other => other.number != row.number)}
      />
    }
    <p class="hint">"Choose Living for anyone who outlived {naming.deceased(estate)}."</p>
    if @lacks_a_name {
      <p class="problem" role="alert">"Give each person a name, or remove the empty row."</p>
    }
    if @has_room {
      <button type="button" class="add ghost" on.click={add_row()}>
        <Icon name={icons.plus}/>"Add a {@wording.member}"
      </button>
    }
    if can_be_open(group) {
      <label><input type="checkbox" checked={edit @is_open}/>"There may be others"</label>
    }
    <footer>
      children()
      if @rows.all(is_nameless) {
        if not @is_open {
          <button type="button" on.click={session.list_group(group, [], false)}>
            {@wording.nobody}
          </button>
        }
        if can_be_open(group) {
          <button type="button" on.click={session.list_group(group, [], true)}>"Don't know"</button>
        }
      }
      <button class="primary">"Continue"</button>
    </footer>
  </form>
}

view PersonRow(
  number: Int,
  title: Str,
  edit entry: Entry,
  is_first: Bool,
  is_invalid: Bool,
  on.remove,
) {
  <div class="person">
    <input
      id="name-{number}"
      aria-label="Name of {title}"
      placeholder="Name"
      autocomplete="off"
      autofocus={is_first}
      aria-invalid={is_invalid}
      value={edit @entry.name}
    />
    <button type="button" class="icon ghost" aria-label="Remove {title}" on.click={on.remove()}>
      <Icon name={icons.x}/>
    </button>
    <FatePicker fate={@entry.fate} title={title} number={number} on.pick={@entry.fate = value}/>
  </div>
}
