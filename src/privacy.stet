// Proves that each of these queries gives the same reply whatever is on someone else's sheet.
// That's so even after closing, when answers are shown from the boards. Nothing calls this code.
//
// `rounds.one` is left to access.tests. It walks the sheets to list who has answered, and a proof
// can't tell that a walk finds the same keys once a row has changed.
import server/backend { Staff, User }
import server/private_rows { Private }
import ./answers
import ./entry { Source }
import ./leaderboard { Span }
import ./results
import ./round { Sheet }
import ./rounds
import ./rulings
import ./state { State }
import ./unmatched

// What a player might have answered instead.
pub data Secret { round_id: Text, player_id: Text, sheet: Sheet }

pub fn hidden_from_own_answers(
  edit db: State,
  viewer: User,
  secret: Secret,
  id: Text,
) -> ProofOnly<Bool> fails nothing {
  claim result

  is_hidden(edit db, viewer.id, secret, saved => answers.mine(viewer, saved, id))
}

pub fn hidden_from_round_list(edit db: State, viewer: User, secret: Secret) -> ProofOnly<Bool>
    fails nothing {
  claim result

  is_hidden(edit db, viewer.id, secret, saved => rounds.list(viewer, saved))
}

pub fn hidden_from_results(
  edit db: State,
  viewer: User,
  secret: Secret,
  id: Text,
) -> ProofOnly<Bool> fails nothing {
  claim result

  is_hidden(edit db, viewer.id, secret, saved => results.of_round(viewer, saved, id))
}

pub fn hidden_from_rulings(
  edit db: State,
  viewer: User,
  secret: Secret,
  id: Text,
) -> ProofOnly<Bool> fails nothing {
  claim result

  is_hidden(edit db, viewer.id, secret, saved => rulings.of_round(viewer, saved, id))
}

pub fn hidden_from_entries_to_rule_for(
  edit db: State,
  host: Staff,
  secret: Secret,
  id: Text,
  position: Int,
) -> ProofOnly<Bool> fails nothing {
  claim result

  is_hidden(edit db, host.id, secret, saved => rulings.entries_for(host, saved, id, position))
}

pub fn hidden_from_leaderboard(
  edit db: State,
  viewer: User,
  secret: Secret,
  span: Span,
) -> ProofOnly<Bool> fails nothing {
  claim result

  is_hidden(edit db, viewer.id, secret, saved => leaderboard.over(viewer, saved, span))
}

pub fn hidden_from_unmatched_answers(
  edit db: State,
  host: Staff,
  secret: Secret,
  list: Source,
) -> ProofOnly<Bool> fails nothing {
  claim result

  is_hidden(edit db, host.id, secret, saved => unmatched.on_list(host, saved, list))
}

fn is_hidden<T: Owned, E: Owned>(
  edit db: State,
  viewer_id: Str,
  secret: Secret,
  ask: fn(State) -> T fails E,
) -> ProofOnly<Bool> {
  // Everyone may know who has answered, so this changes only what.
  key: (Text, Text) = (secret.round_id, secret.player_id)
  if viewer_id == secret.player_id or not db.sheets.has(key) { return proof_only(true) }

  before = outcome(() => ask(db))
  db.sheets.put(key, Private(secret.player_id, secret.sheet))
  after = outcome(() => ask(db))
  proof_only(identical(before, after))
}

// A refusal can give a secret away too, so it's compared like any other reply.
type Outcome<T, E> = replied(T) | refused(E)

fn outcome<T, E>(ask: fn() -> T fails E) -> Outcome<T, E> {
  :replied(ask() catch refusal { return :refused(refusal) })
}
