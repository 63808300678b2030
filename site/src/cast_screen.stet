// The characters that answers are matched to. Everyone can read the list, and hosts can edit it.
import avatar { Avatar }
import calls
import icons { Icon }
import locale
import widgets/dialog
import ../../src/account
import ../../src/entries { ListedMember }
import ../../src/entry { EntryName }
import ./entry_forms { EntryEditor, NewEntryDialog }
import ./layout { Shell }

view CastScreen() at "/cast" in Shell {
  live members = await Server.entries.on_list(:cast)
  live is_host = await Server.account.is_host()
  var is_adding = false

  <title>"The cast"</title>
  <header>
    <hgroup>
      <h1>"The cast"</h1>
      <p>"A name and its nicknames all count as the same answer."</p>
    </hgroup>
    if @is_host {
      <button class="primary" on.click={@is_adding = true}>
        <Icon name={icons.plus}/>"Add a character"
      </button>
    }
  </header>
  if @members.is_empty() {
    <p class="empty">"Nobody is on the list yet."</p>
  } else {
    <AnswerTester/>
  }
  <ul class="cast" tabindex="-1">
    for listed in @members key listed.member.id {
      <CastCard listed={listed} may_edit={@is_host}/>
    }
  </ul>
  if @is_adding { <NewEntryDialog on.close={@is_adding = false}/> }
}

view AnswerTester() {
  var typed = ""

  <div class="tester row">
    <label for="tester">"Try an answer"</label>
    <input
      id="tester"
      maxlength="60"
      autocomplete="off"
      data-never-store=""
      placeholder="Typos are welcome"
      value={edit @typed}
    />
    <output>
      if EntryName.of(@typed) is some(answer) { <Verdict answer={answer}/> }
    </output>
  </div>
}

view Verdict(answer: EntryName) {
  live closest = Server.entries.try_answer(:cast, answer)

  names = @closest else return

  match names {
    [] => "Nobody on the list. It would be a write-in."
    [name] => "Counts as {name}."
    else => "Could be {locale.list(names, :disjunction)}, so the host would rule."
  }
}

view CastCard(listed: ListedMember, may_edit: Bool) {
  live names = listed.member.names
  live decision = calls.deciding_on(listed.member)
  var is_editing = false

  action remove() {
    skip if running

    detail = "Past results will stay as they are."
    if await dialog.confirm(
      "Remove {@names.name}?",
      detail,
      accept: "Remove",
      is_destructive: true,
    ) {
      await Server.entries.remove(@decision.seen)
    }
  }

  <li class="card" tabindex="-1">
    <header>
      <Avatar name={@names.name}/>
      <h2>{@names.name}</h2>
      if may_edit {
        <button
          class="ghost icon small"
          aria-label="Edit {@names.name}"
          data-tip="Edit"
          on.click={@is_editing = true}
        >
          <Icon name={icons.pencil}/>
        </button>
        <button
          class="ghost icon small"
          aria-label="Remove {@names.name}"
          data-tip="Remove"
          on.click={remove()}
        >
          <Icon name={icons.trash}/>
        </button>
      }
    </header>
    <p class="row">
      if @names.nicknames.is_empty() { <small class="muted">"No nicknames"</small> }
      for i, nickname in @names.nicknames key i {
        if listed.shared.has(nickname) {
          <span class="badge warning" data-tip="This answer would wait for the host's ruling.">
            "{nickname} (shared)"
          </span>
        } else {
          <span class="badge">{nickname}</span>
        }
      }
    </p>
    if @is_editing {
      <EntryEditor member={listed.member} on.close={@is_editing = false}/>
    }
  </li>
}
