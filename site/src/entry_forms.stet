// The dialogs in which a host adds a character or edits one.
import drafts
import editing { Draft }
import widgets/combobox
import widgets/dialog
import ../../src/entries { Member, Names }
import ./layout { Field }

pub view NewEntryDialog(on.close) {
  var draft = Draft<Names>.blank()

  <dialog.Dialog aria-label="New character" on.close={on.close()}>
    <form
      edits={edit @draft}
      key="new"
      on.submit={
        _ = await Server.entries.add(:cast, form)
        on.close()
      }
    >
      <h2>"New character"</h2>
      <drafts.Autosave name="new character"/>
      <NameFields names={edit @draft} on.cancel={on.close()}/>
    </form>
  </dialog.Dialog>
}

pub view EntryEditor(member: Member, on.close) {
  var draft = Draft.of(member.names)

  <dialog.Dialog aria-label="Edit character" on.close={on.close()}>
    <form
      edits={edit @draft}
      key={member.id}
      on.submit={
        await Server.entries.update(member.id, form)
        on.close()
      }
    >
      <h2>"Edit character"</h2>
      <drafts.Autosave name="character {member.id}"/>
      <NameFields names={edit @draft} on.cancel={on.close()}/>
    </form>
  </dialog.Dialog>
}

view NameFields(edit names: Draft<Names>, on.cancel) {
  live chips = @names.nicknames.map(it => combobox.Option { value: it.text(), label: it.text() })

  fn set_nicknames(chosen: [combobox.Option]) {
    @names.nicknames.clear()
    for chip in chosen { editing.enter(edit @names.nicknames.add(), chip.value) }
  }

  <Field label="Name" value={edit @names.name} required autofocus autocomplete="off"/>
  <div class="stack" style.gap="0.375rem">
    <label for="nicknames">"Nicknames"</label>
    <combobox.MultiSelect
      id="nicknames"
      allows_custom={true}
      options={[]}
      chosen={@chips}
      on.change={set_nicknames(value)}
    />
    <small class="muted">
      "Put a comma after each. Include the first name, if fans use it alone."
    </small>
  </div>
  <footer>
    <button
      type="button"
      on.click={
        form.reset()
        on.cancel()
      }
    >
      "Cancel"
    </button>
    <button class="primary">"Save"</button>
  </footer>
}
