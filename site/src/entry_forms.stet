// The dialogs in which a host adds entries to a list, or edits one.
import drafts
import editing { Draft }
import widgets/combobox
import widgets/dialog
import ../../src/entries { Names, ShownEntry }
import ../../src/entry { Source }
import ./layout { Field, FormButtons }

fn noun(list: Source) -> Str {
  if list is :cast { "character" } else { "entry" }
}

pub view NewEntryDialog(list: Source, on.close) {
  var draft = Draft<Names>.blank()

  <dialog.Dialog aria-label="New {noun(list)}" on.close={on.close()}>
    <form
      edits={edit @draft}
      key="new"
      on.submit={
        _ = await Server.entries.add(list, form)
        on.close()
      }
    >
      <h2>"New {noun(list)}"</h2>
      <drafts.Autosave
        name={if list is :list(id) { "new entry on {id}" } else { "new character" }}
      />
      <NameFields names={edit @draft} on.cancel={on.close()}/>
    </form>
  </dialog.Dialog>
}

pub view EntryEditor(list: Source, entry: ShownEntry, on.close) {
  var draft = Draft.of(entry.names)

  <dialog.Dialog aria-label="Edit {noun(list)}" on.close={on.close()}>
    <form
      edits={edit @draft}
      key={entry.id}
      on.submit={
        await Server.entries.update(entry.id, form)
        on.close()
      }
    >
      <h2>"Edit {noun(list)}"</h2>
      <drafts.Autosave name="{noun(list)} {entry.id}"/>
      <NameFields names={edit @draft} on.cancel={on.close()}/>
    </form>
  </dialog.Dialog>
}

pub view PasteDialog(list: Source, on.close) {
  var draft = Draft<Text>.blank()

  <dialog.Dialog aria-label="Paste entries" on.close={on.close()}>
    <form
      edits={edit @draft}
      key="paste"
      on.submit={
        await Server.entries.paste(list, form)
        on.close()
      }
    >
      <h2>"Paste entries"</h2>
      <drafts.Autosave name={if list is :list(id) { "paste on {id}" } else { "paste" }}/>
      <LinesField label="Entries" most={500} value={edit @draft} required autofocus/>
      <FormButtons label="Add all" on.cancel={on.close()}/>
    </form>
  </dialog.Dialog>
}

// The lines don't wrap, so that a host can count to the one that a message names.
pub view LinesField(label: Str, most: Int, ...textarea) {
  <div>
    <label>
      {label}
      <textarea
        aria-label={label}
        class="lines"
        wrap="off"
        spellcheck="false"
        placeholder="Name | Nickname | Another nickname"
        ...
      ></textarea>
      <small>"Up to {most}, one on each line. Put a | before each nickname."</small>
    </label>
  </div>
}

view NameFields(edit names: Draft<Names>, on.cancel) {
  live chips = @names.nicknames.map(it => combobox.Option { value: it.text(), label: it.text() })

  fn set_nicknames(chosen: [combobox.Option]) {
    @names.nicknames.clear()
    for chip in chosen { editing.enter(edit @names.nicknames.add(), chip.value) }
  }

  <Field label="Name" value={edit @names.name} required autofocus autocomplete="off"/>
  <div class="stack" style.gap="0.375rem">
    <label for="nicknames">"Nicknames"</label>
    <combobox.MultiSelect
      id="nicknames"
      allows_custom={true}
      options={[]}
      chosen={@chips}
      on.change={set_nicknames(value)}
    />
    <small class="muted">
      "Put a comma after each. Include the first name, if fans use it alone."
    </small>
  </div>
  <FormButtons label="Save" on.cancel={on.cancel()}/>
}
