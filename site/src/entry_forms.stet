// The dialogs in which a host adds an entry to a list, or edits one.
import drafts
import editing { Draft }
import widgets/combobox
import widgets/dialog
import ../../src/entries { Member, Names }
import ../../src/entry { Source }
import ./layout { Field, FormButtons }

fn noun(list: Source) -> Str {
  if list is :cast { "character" } else { "entry" }
}

pub view NewEntryDialog(list: Source, on.close) {
  var draft = Draft<Names>.blank()

  <dialog.Dialog aria-label="New {noun(list)}" on.close={on.close()}>
    <form
      edits={edit @draft}
      key="new"
      on.submit={
        _ = await Server.entries.add(list, form)
        on.close()
      }
    >
      <h2>"New {noun(list)}"</h2>
      <drafts.Autosave
        name={if list is :list(id) { "new entry on {id}" } else { "new character" }}
      />
      <NameFields names={edit @draft} on.cancel={on.close()}/>
    </form>
  </dialog.Dialog>
}

pub view EntryEditor(list: Source, member: Member, on.close) {
  var draft = Draft.of(member.names)

  <dialog.Dialog aria-label="Edit {noun(list)}" on.close={on.close()}>
    <form
      edits={edit @draft}
      key={member.id}
      on.submit={
        await Server.entries.update(member.id, form)
        on.close()
      }
    >
      <h2>"Edit {noun(list)}"</h2>
      <drafts.Autosave name="{noun(list)} {member.id}"/>
      <NameFields names={edit @draft} on.cancel={on.close()}/>
    </form>
  </dialog.Dialog>
}

view NameFields(edit names: Draft<Names>, on.cancel) {
  live chips = @names.nicknames.map(it => combobox.Option { value: it.text(), label: it.text() })

  fn set_nicknames(chosen: [combobox.Option]) {
    @names.nicknames.clear()
    for chip in chosen { editing.enter(edit @names.nicknames.add(), chip.value) }
  }

  <Field label="Name" value={edit @names.name} required autofocus autocomplete="off"/>
  <div class="stack" style.gap="0.375rem">
    <label for="nicknames">"Nicknames"</label>
    <combobox.MultiSelect
      id="nicknames"
      allows_custom={true}
      options={[]}
      chosen={@chips}
      on.change={set_nicknames(value)}
    />
    <small class="muted">
      "Put a comma after each. Include the first name, if fans use it alone."
    </small>
  </div>
  <FormButtons label="Save" on.cancel={on.cancel()}/>
}
