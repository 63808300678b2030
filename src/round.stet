// One week's game: its prompts, and how far along it is.
import calls
import ./entry { Entry, Source }
import ./pasting

pub type Title = Text
  where not it.is_blank() and it.char_count() <= 80, "Enter a title of up to 80 characters."

pub type Question = Text
  where not it.is_blank() and it.char_count() <= 200, "Enter a prompt of up to 200 characters."

// A crowd prompt rewards matching the most people. A lone prompt rewards being the only one with
// an accepted answer.
pub type Goal = crowd | lone

// `accepted` has the ids of the entries that are right answers to a lone prompt. If that's on
// anything, they're all of those in `own_lines`, which the host typed as for a paste.
pub data Prompt {
  key id: Int,
  question: Question,
  goal: Goal = :crowd,
  accepted: List<Text> = [],
  source: Source = :cast,
  own_lines: Text = "",
}

pub fn Prompt.has_own_list(self) -> Bool { @source is :anything and @goal is :lone }

pub fn Prompt.own_list(self) -> List<Entry> {
  // So every answer to a crowd prompt on anything is a write-in.
  claim if @goal is :crowd { result.is_empty() }

  if not @has_own_list() { return [] }
  pasting.saved_entries(@own_lines, :anything) catch _ { panic("a bad line is never saved") }
}

pub type Prompts = List<Prompt> where 1 <= it.size <= 12, "A round has from 1 to 12 prompts."

// What a host writes.
pub data Plan { title: Title, prompts: Prompts }

pub type Stage = draft | open(closes: Moment) | closed(at: Moment)

pub data Round { plan: Plan, stage: Stage = :draft }

pub type AnswerText = Text where it.char_count() <= 60, "Keep your answer to 60 characters."

// One player's answers to a round, by prompt id.
pub data Sheet { answers: Map<Int, AnswerText> = Map() }

// This goes by the clock as well as the stage, since the job that closes a round may run late.
pub fn Round.is_open(self, now: Moment) -> Bool { @stage is :open(closes) and now < closes }

// Refuses the call unless the round is open, and returns when it closes.
pub fn Round.check_open(self, now: Moment) -> ignorable Moment {
  claim succeeds == @is_open(now)

  match @stage {
    :open(closes) if now < closes => closes
    :draft => fail calls.invalid("This round hasn't been posted yet.")
    else => fail calls.invalid("This round has closed.")
  }
}
