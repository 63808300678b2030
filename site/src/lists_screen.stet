// The cast and the other lists that answers are matched to. Everyone can read them, and hosts can
// edit them.
import avatar { Avatar }
import calls
import icons { Icon }
import locale
import widgets/dialog
import widgets/tabs
import ../../src/account
import ../../src/entries { ListedEntry }
import ../../src/entry { EntryName, Source }
import ../../src/lists
import ./entry_forms { EntryEditor, NewEntryDialog, PasteDialog }
import ./layout { Shell }
import ./list_forms { ListButtons, NewListDialog }
import ./unmatched_answers { UnmatchedAnswers }

// `list` is the id of the list that's shown, or none for the cast. Every list is at /cast, which
// people may have bookmarked.
view ListsScreen(edit list: Text? = none) at "/cast" in Shell {
  live on_list = await Server.entries.on_list(source_of(@list))
  live others = await Server.lists.all()
  live is_host = await Server.account.is_host()
  live source = source_of(@list)
  live shown = @others.first_where(it => it.id == @list)
  live title = if @shown is some(other) { Text(other.name) } else { "The cast" }
  live ids: List<Text?> = [none] + @others.map(it => some(copy it.id))
  var is_adding = false
  var is_pasting = false
  var is_making_list = false

  <title>{@title}</title>
  <div class="row lists">
    <tabs.Tabs
      id="lists"
      aria-label="Lists"
      items={@ids}
      selected={@list}
      on.select={@list = value}
    >
      view label(id) {
        if @others.first_where(it => it.id == id) is some(other) { {other.name} } else { "Cast" }
      }
    </tabs.Tabs>
    if @is_host {
      <button class="ghost" on.click={@is_making_list = true}>
        <Icon name={icons.list_plus}/>"New list"
      </button>
    }
  </div>
  <tabs.Panel id="lists" class="stack">
    <header class="row">
      <hgroup>
        <h1>{@title}</h1>
        <p>"A name and its nicknames all count as the same answer."</p>
      </hgroup>
      if @is_host {
        if @shown is some(other) { <ListButtons shown={other} on.delete={@list = none}/> }
        <button on.click={@is_pasting = true}>"Paste entries"</button>
        <button class="primary" on.click={@is_adding = true}>
          <Icon name={icons.plus}/>
          if @source is :cast { "Add a character" } else { "Add an entry" }
        </button>
      }
    </header>
    if @on_list.is_empty() {
      <p class="empty">
        if @source is :cast { "Nobody is on the list yet." } else { "Nothing is on the list yet." }
      </p>
    } else {
      <AnswerTester list={@source}/>
    }
    <div class="entries">
      <ul class="entry-cards" tabindex="-1">
        for listed in @on_list key listed.entry.id {
          <EntryCard list={@source} listed={listed} may_edit={@is_host}/>
        }
      </ul>
      if @is_host {
        <UnmatchedAnswers key={@source} list={@source} on_list={@on_list}/>
      }
    </div>
  </tabs.Panel>
  if @is_adding {
    <NewEntryDialog list={@source} on.close={@is_adding = false}/>
  }
  if @is_pasting {
    <PasteDialog list={@source} on.close={@is_pasting = false}/>
  }
  if @is_making_list {
    <NewListDialog on.create={@list = value} on.close={@is_making_list = false}/>
  }
}

fn source_of(list_id: Text?) -> Source {
  if list_id is some(id) { :list(id) } else { :cast }
}

view AnswerTester(list: Source) {
  var typed = ""

  <div class="tester row">
    <label for="tester">"Try an answer"</label>
    <input
      id="tester"
      maxlength="60"
      autocomplete="off"
      data-never-store=""
      placeholder="Typos are welcome"
      value={edit @typed}
    />
    <output>
      if EntryName.of(@typed) is some(answer) { <Verdict list={list} answer={answer}/> }
    </output>
  </div>
}

view Verdict(list: Source, answer: EntryName) {
  live closest = Server.entries.try_answer(list, answer)

  names = @closest else return

  match names {
    [] if list is :cast => "Nobody on the list. It would be a write-in."
    [] => "Nothing on the list. It would be a write-in."
    [name] => "Counts as {name}."
    else => "Could be {locale.list(names, :disjunction)}, so the host would rule."
  }
}

view EntryCard(list: Source, listed: ListedEntry, may_edit: Bool) {
  live names = listed.entry.names
  live decision = calls.deciding_on(listed.entry)
  var is_editing = false

  action remove() {
    skip if running

    detail = "Past results will stay as they are."
    if await dialog.confirm(
      "Remove {@names.name}?",
      detail,
      accept: "Remove",
      is_destructive: true,
    ) {
      await Server.entries.remove(@decision.seen)
    }
  }

  <li class="card" tabindex="-1">
    <header>
      <Avatar name={@names.name}/>
      <h2>{@names.name}</h2>
      if may_edit {
        <button
          class="ghost icon small"
          aria-label="Edit {@names.name}"
          data-tip="Edit"
          on.click={@is_editing = true}
        >
          <Icon name={icons.pencil}/>
        </button>
        <button
          class="ghost icon small"
          aria-label="Remove {@names.name}"
          data-tip="Remove"
          on.click={remove()}
        >
          <Icon name={icons.trash}/>
        </button>
      }
    </header>
    <p class="row">
      if @names.nicknames.is_empty() { <small class="muted">"No nicknames"</small> }
      for i, nickname in @names.nicknames key i {
        if listed.shared.has(nickname) {
          <span class="badge warning" data-tip="This answer would wait for the host's ruling.">
            "{nickname} (shared)"
          </span>
        } else {
          <span class="badge">{nickname}</span>
        }
      }
    </p>
    if @is_editing {
      <EntryEditor list={list} entry={listed.entry} on.close={@is_editing = false}/>
    }
  </li>
}
