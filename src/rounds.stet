// The rounds, as everyone reads about them.
import unicode
import server/backend { User }
import ./access
import ./account
import ./lists { NamedSource }
import ./prompt_lists
import ./round { Plan, Round, Stage }
import ./state { State }

// `sources` has what each prompt is answered from. `accepted_names` has the name of each entry that
// the plan accepts, by id, and `players` has the names of those who have answered.
pub data Overview {
  key id: Text,
  plan: Plan,
  stage: Stage,
  sources: List<NamedSource>,
  accepted_names: Map<Text, Text>,
  players: List<Text>,
}

// `answered` is how many of its prompts this user has answered, and `points` is what they scored.
pub data Summary {
  key id: Text,
  title: Text,
  stage: Stage,
  prompt_count: Int,
  player_count: Int,
  waiting: Int,
  answered: Int,
  points: Int?,
}

export query one(user: User, db: State, id: Text) -> Overview {
  // Until it closes, a player is sent no accepted answer, and nothing that counts them.
  claim if succeeds and not access.is_host(user) and result.stage is not :closed(_) {
    result.accepted_names.is_empty() and every prompt in result.plan.prompts {
      prompt.accepted.is_empty() and prompt.own_lines.is_empty()
    }
  }

  shown = access.round_for(db, user, id)
  var accepted_names = Map<Text, Text>()
  for prompt in shown.plan.prompts {
    for it in prompt.accepted {
      accepted_names[it] = prompt_lists.name_of(db, prompt.source, it)
    }
  }

  players = access.player_ids(db, id)
    .map(it => account.name_of(db, it))
    .sorted_by(name => unicode.name_key(name))
  sources = shown.plan.prompts.map(prompt => lists.named(db, prompt.source))
  Overview { id, plan: shown.plan, stage: shown.stage, sources, accepted_names, players }
}

// Drafts come first, then the open rounds that close soonest, and then the latest results. Of
// two that tie, the newer comes first, since the leaderboard takes that as the later one.
export query list(user: User, db: State) -> List<Summary> {
  newest_first = access.rounds_for(db, user).reversed()
  summaries = newest_first.map(((id, shown)) => summary_of(db, user, id, shown))
  summaries.sorted_by(summary => match summary.stage {
    :draft => (0, 0)
    :open(closes) => (1, closes.ms())
    :closed(at) => (2, -at.ms())
  })
}

fn summary_of(db: State, user: User, id: Str, shown: Round) -> Summary {
  scores = access.scores(db, id)
  Summary {
    id,
    title: shown.plan.title,
    stage: shown.stage,
    prompt_count: shown.plan.prompts.size,
    player_count: access.player_count(db, id),
    waiting: scores?.waiting else 0,
    answered: access.own_sheet(db, user, id).answers.size,
    points: scores?.points.get(user.id),
  }
}
