// Where a host makes, renames or deletes a list.
import calls
import editing { Draft }
import widgets/dialog
import ../../src/lists { ShownList }
import ./layout { Field, FormButtons }

// `on.create` is given the new list's id.
pub view NewListDialog(on.create: Text, on.close) {
  <dialog.Dialog aria-label="New list" on.close={on.close()}>
    <form
      on.submit={
        id = await Server.lists.create(form)
        on.create(id)
        on.close()
      }
    >
      <h2>"New list"</h2>
      <Field label="Name" name="name" placeholder="Episodes" required autofocus autocomplete="off"/>
      <FormButtons label="Save" on.cancel={on.close()}/>
    </form>
  </dialog.Dialog>
}

pub view ListButtons(shown: ShownList, on.delete) {
  live decision = calls.deciding_on(shown)
  var is_renaming = false

  action delete() {
    skip if running

    detail = "Past results will stay as they are."
    if await dialog.confirm(
      "Delete {shown.name}?",
      detail,
      accept: "Delete",
      is_destructive: true,
    ) {
      await Server.lists.delete(@decision.seen)
      await on.delete()
    }
  }

  <button class="ghost" on.click={@is_renaming = true}>"Rename list"</button>
  <button class="ghost" on.click={delete()}>"Delete list"</button>
  if @is_renaming {
    <RenameDialog shown={shown} on.close={@is_renaming = false}/>
  }
}

view RenameDialog(shown: ShownList, on.close) {
  var draft = Draft.of(shown.name)

  <dialog.Dialog aria-label="Rename list" on.close={on.close()}>
    <form
      edits={edit @draft}
      key={shown.id}
      on.submit={
        await Server.lists.rename(shown.id, form)
        on.close()
      }
    >
      <h2>"Rename list"</h2>
      <Field label="Name" value={edit @draft} required autofocus autocomplete="off"/>
      <FormButtons label="Save" on.cancel={on.close()}/>
    </form>
  </dialog.Dialog>
}
