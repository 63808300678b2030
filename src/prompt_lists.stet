// The entries that a prompt is answered from. Other files can treat every prompt alike, since this
// one deals with those on anything. Such a prompt's list is just what its host typed for it, and
// those entries have no rows.
import calls
import ./access
import ./board { Board }
import ./entry { Entry, Source, TakenNames }
import ./matching { Target }
import ./pasting
import ./round { Prompt }
import ./state { State }

// An entry that a host typed for a prompt has its name as its id.
fn with_ids(typed: [Entry]) -> List<(Text, Entry)> { typed.map(it => (Text(it.name), copy it)) }

// This also finds an entry that has been taken off its list.
pub fn name_of(db: State, list: Source, id: Str) -> Text {
  if list is :anything { return id }
  db.entries.get(id)?.name else panic("an entry's row is never removed")
}

fn entries_of(db: State, prompt: Prompt, or_named_in: [Board] = []) -> List<(Text, Entry)> {
  if prompt.source is :anything { return with_ids(prompt.own_list()) }
  access.entries_on(db, prompt.source, or_named_in)
}

// The ids of the entries that a draft's prompt accepts: all that the host typed for it, or those
// that they picked from its list. A refusal names the prompt by its `number`.
pub fn ids_to_accept(db: State, prompt: Prompt, number: Int) -> List<Text> {
  if prompt.source is :anything {
    typed = pasting.new_entries(prompt.own_lines, :anything, TakenNames([]), 50) catch bad {
      fail calls.invalid("Prompt {number}, line {bad.number}: {bad.reason}")
    }

    return ids_of(with_ids(typed))
  }

  if not access.has_list(db, prompt.source) {
    fail calls.invalid("The list for prompt {number} has been deleted.")
  }

  ids_of(entries_of(db, prompt)).filter(id => prompt.goal is :lone and prompt.accepted.has(id))
}

// All that this prompt's answers are matched to.
pub fn targets(db: State, prompt: Prompt) -> List<Target> {
  claim every target in result {
    if prompt.source is :anything {
      prompt.own_list().any(it => it.name == target.id)
    } else {
      db.entries.row(target.id)?.list == prompt.source
    }
  }

  entries_of(db, prompt).map(((id, named)) => Target(id, named))
}

// The ids of the entries that a host may count an answer to this prompt as. Its list may have
// been deleted, and an entry removed if the round's `boards` name it.
pub fn ids_to_rule_for(db: State, prompt: Prompt, boards: [Board]) -> List<Text> {
  claim every id: Text { result.has(id) == may_rule_for(db, prompt, boards, id) }

  ids_of(entries_of(db, prompt, or_named_in: boards))
}

pub spec fn may_rule_for(db: State, prompt: Prompt, boards: [Board], id: Text) -> Bool {
  if prompt.source is :anything { return prompt.own_list().any(it => it.name == id) }
  db.entries.row(id) is some(saved)
    and saved.list == prompt.source
    and (not saved.is_removed or boards.any(it => it.names_entry(id)))
}

fn ids_of(entries: [(Text, Entry)]) -> List<Text> { entries.map(((id, _)) => copy id) }
