// What the server saves, and the rules that it follows. Rows are held in memory, and each change is
// synced to a log on disk before the reply is sent.
import server/members
import server/private_rows { Private }
import server/saved_state
import server/store
import ./character { Character }
import ./roles { Role }
import ./round { Round, Sheet }

// A form shows the message that follows each `where`.
pub type UserName = Text
  where not it.is_blank() and it.char_count() <= 100, "Enter a name of up to 100 characters."

pub type State {
  // By user id. Show these to others, and not email addresses.
  pub names: store.Table<Text, UserName> = store.Table(),
  pub characters: store.Table<Text, Character> = store.Table(),           // by id
  pub rounds: store.Table<Text, Round> = store.Table(),                   // by id
  pub sheets: store.Table<(Text, Text), Private<Sheet>> = store.Table(),  // by round and player
}

pub State is store.Tables

pub const database = saved_state.Database<State>.new()

// Users sign in with an email address that they've shown is theirs. Their session is in a cookie.
pub const store_options: saved_state.Options = saved_state.Options {
  members: members.Options {
    token_transport: :cookie,
    names: :confirmed_emails,
    // So that an admin who leaves can be removed by another. Any admin can then demote or disable
    // the rest.
    top_role: Role.admin.rank(),
  },
}

pub State is saved_state.Stored {
  keeps_members = true
  keeps_jobs = true
  staff_role = Role.host.rank()  // The lowest rank for an export that takes `Staff`.

  // This runs after every change, whichever mutation, job or sign-up made it. If a rule is broken,
  // nothing is saved. Each `proved require` shows that nothing in this program can break its rule.
  fn rules(before: State, after: State, edit tx: saved_state.Tx) {
    State { names, characters, rounds, sheets } = after
    is_host = tx.role >= Role.host.rank()

    only_own_name = names.all_changes(before.names, (member_id, _, _) => member_id == tx.user_id)
    tx.guard_rule("only a host can set someone else's name", only_own_name or is_host)

    hosts_keep_cast = characters.all_changes(before.characters, (_, _, _) => is_host)
    kept_cast = tx.keeps_rule("only a host changes the cast", hosts_keep_cast)
    proved require kept_cast

    hosts_run_rounds = rounds.all_changes(before.rounds, (_, _, _) => is_host)
    kept_hosts = tx.keeps_rule("only a host changes a round", hosts_run_rounds)
    proved require kept_hosts

    // A host may still take back a round that nobody has answered.
    prompts_stay = rounds.all_changes(before.rounds, (id, old_round, new_round) => {
      was = old_round else return true
      if was.stage is :draft { return true }
      now = new_round else return was.stage is :open(_) and sheets.count_under(id) == 0
      now.plan == was.plan and now.stage is not :draft
    })

    kept_prompts = tx.keeps_rule("a posted round's prompts never change", prompts_stay)
    proved require kept_prompts

    only_own_sheet = sheets.all_changes(before.sheets, ((_, player_id), _, sheet) => {
      player_id == tx.user_id and not is_host and (sheet is none or sheet?.owner == player_id)
    })

    kept_owners = tx.keeps_rule("only a player can give or change their answers", only_own_sheet)
    proved require kept_owners

    in_time = sheets.all_changes(before.sheets, ((round_id, _), _, _) => {
      before.rounds.get(round_id)?.stage is some(:open(closes)) and tx.now < closes
    })

    kept_deadline = tx.keeps_rule("answers change only while their round is open", in_time)
    proved require kept_deadline
  }
}
