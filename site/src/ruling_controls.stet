// The buttons with which a host regroups an answer, or accepts one.
import calls
import text_search
import widgets/combobox
import widgets/dialog
import ../../src/board { Group }
import ../../src/results { BoardResult, GroupResult, NamedGroup, Spelled }
import ../../src/rulings

// Which prompt of which round is being ruled on.
pub data Bench { round_id: Text, position: Int }

// Each of `suggested` gets a button, and the other groups are in a dialog.
pub view MoveButtons(
  bench: Bench,
  shown: BoardResult,
  answer: Spelled,
  suggested: [NamedGroup] = [],
) {
  live decision = calls.deciding_on(answer)
  var is_choosing = false

  action move(to: Group?) {
    skip if running

    @is_choosing = false
    await Server.rulings.regroup(bench.round_id, bench.position, @decision.seen, to)
  }

  for choice in suggested {
    <button
      class="small"
      aria-label="Count “{answer.text}” as {choice.name}"
      on.click={move(choice.group)}
    >
      {choice.name}
    </button>
  }
  <button
    class="ghost small"
    aria-label="Move “{answer.text}” in prompt {bench.position + 1}"
    on.click={@is_choosing = true}
  >
    if suggested.is_empty() { "Move" } else { "Other…" }
  </button>
  if @is_choosing {
    <GroupPicker
      bench={bench}
      shown={shown}
      answer={answer}
      on.pick={move(value.group)}
      on.close={@is_choosing = false}
    />
  }
}

data Destination { group: Group?, name: Text }

view GroupPicker(
  bench: Bench,
  shown: BoardResult,
  answer: Spelled,
  on.pick: Destination,
  on.close,
) {
  var search = ""
  live listed = Server.rulings.entries_for(bench.round_id, bench.position)
  live offered = destinations(shown, answer, @listed else [])

  <dialog.Dialog aria-label="Move an answer" on.close={on.close()}>
    <div class="stack">
      <h2>"Count “{answer.text}” as…"</h2>
      <p class="muted">
        "This moves {answer.players.size.with_noun("answer", "answers")}, and rescores the whole round."
      </p>
      <combobox.Combobox
        aria-label="Group"
        placeholder="Search"
        mode={:always_open}
        text={@search}
        options={@offered.filter(it => text_search.contains(it.name, @search))}
        on.input={@search = value}
        on.pick={on.pick(value)}
      >
        view row(destination) { {destination.name} }
      </combobox.Combobox>
      if @listed is not none and @offered.is_empty() { <p>"There's no other group to choose."</p> }
      <button on.click={on.close()}>"Cancel"</button>
    </div>
  </dialog.Dialog>
}

// The prompt's other groups, then a new one unless it has that already, and then the entries that
// nobody named.
fn destinations(shown: BoardResult, answer: Spelled, listed: [NamedGroup]) -> List<Destination> {
  others = shown.groups.filter(it => answer.place != :grouped(it.group))
  var found = others.map(it => Destination { group: it.group, name: "{it.name} ({it.size})" })
  has_own_group = shown.groups.any(it => {
    answer.place == :grouped(it.group) and it.group is :write_in(_) and it.answers.size == 1
  })

  if not has_own_group {
    found.push(Destination { group: none, name: "A group of its own" })
  }

  for named in listed {
    if not shown.groups.any(it => it.group == named.group) {
      found.push(Destination { group: named.group, name: named.name })
    }
  }

  found
}

pub view AcceptButton(bench: Bench, group: GroupResult) {
  live decision = calls.deciding_on(group)
  live verb = if group.is_accepted { "Reject" } else { "Accept" }

  <button
    class="small"
    aria-label="{@verb} {group.name} in prompt {bench.position + 1}"
    on.click={
      await Server.rulings.set_accepted(
        bench.round_id,
        bench.position,
        @decision.seen,
        not group.is_accepted,
      )
    }
  >
    {@verb}
  </button>
}
