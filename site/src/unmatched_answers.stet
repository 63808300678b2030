// The answers that matched nothing on a list, which a host can add to its entries as nicknames.
import text_search
import extra/data_table
import widgets/combobox
import widgets/dialog
import widgets/toasts
import ../../src/entries { ListedEntry, ShownEntry }
import ../../src/entry { EntryName, Source }
import ../../src/unmatched { Row }

const rows_at_first = 20

// The query isn't awaited, so the list doesn't wait for it, and still shows if it fails.
pub view UnmatchedAnswers(list: Source, on_list: [ListedEntry]) {
  live rows = Server.unmatched.on_list(list)
  var adding: EntryName? = none

  if @rows is some(found) and not found.is_empty() {
    <a class="jump" href="#unmatched">
      "Answers that matched nothing ({found.size.with_commas()})"
    </a>
    <section id="unmatched" class="unmatched card stack" aria-labelledby="unmatched-title">
      <h2 id="unmatched-title">"Answers that matched nothing"</h2>
      <p class="muted">"From the latest eight rounds that used this list."</p>
      <RowTable rows={found} on.add={@adding = value}/>
    </section>
  } else if @rows.failure is some(failure) {
    <p class="unmatched alert">
      "The answers that matched nothing couldn't be loaded. {failure.message}"
    </p>
  }

  // This is outside the rows, so that it stays open if another host's change takes its row away.
  if @adding is some(text) {
    <EntryPicker text={text} on_list={on_list} on.close={@adding = none}/>
  }
}

view RowTable(rows: List<Row>, on.add: EntryName) {
  var shows_all = false
  live shown: List<Row> = rows[..if @shows_all { rows.size } else { min(rows.size, rows_at_first) }]
  live columns = [
    data_table.column("text", "Answer", sortable: false, cell_class: "wrap"),
    data_table.column("count", "Times", sortable: false, width: 72),
    data_table.actions_column("Add as a nickname", width: 72),
  ]
  live table = data_table.table(@shown, row => Text(row.text), @columns, is_paged: false)

  <data_table.Table
    table={@table}
    label="Answers that matched nothing"
    cards={false}
    class="rows"
    class.all={@shows_all}
  >
    view cell(row, field) {
      if field == "actions" {
        <button
          class="small"
          aria-label="Add “{row.text}” as a nickname"
          on.click={on.add(row.text)}
        >
          "Add"
        </button>
      } else {
        "{@table.cell_text(row, field)}"
      }
    }
  </data_table.Table>
  if @shown.size < rows.size {
    <button on.click={@shows_all = true}>"Show all {rows.size.with_commas()}"</button>
  }
}

view EntryPicker(text: EntryName, on_list: [ListedEntry], on.close) {
  var search = ""
  var refusal = ""
  live offered = on_list.filter(it => text_search.contains(it.entry.names.name, @search))

  action add(entry: ShownEntry) {
    skip if running

    @refusal = ""
    await Server.unmatched.add_nickname(entry.id, text) catch e {
      @refusal = e.message
      return
    }

    toasts.show("“{text}” now counts as {entry.names.name}.", kind: :success)
    await on.close()
  }

  <dialog.Dialog aria-label="Add a nickname" on.close={on.close()}>
    <div class="stack">
      <h2>"Make “{text}” a nickname of…"</h2>
      <p class="muted">"Past results will stay as they are."</p>
      if not @refusal.is_empty() { <p class="alert danger" role="alert">{@refusal}</p> }
      <combobox.Combobox
        aria-label="Entry"
        placeholder="Search"
        mode={:always_open}
        text={@search}
        options={@offered}
        no_options="Nothing on the list has that name."
        on.input={@search = value}
        on.pick={add(value.entry)}
      >
        view row(listed) { {listed.entry.names.name} }
      </combobox.Combobox>
      <button on.click={on.close()}>"Cancel"</button>
    </div>
  </dialog.Dialog>
}
