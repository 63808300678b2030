// Adds up the closed rounds.
import fields
import json { Json }
import server/backend { User }
import ./access
import ./scoring { Scores }
import ./standings { Standing, rank_of }
import ./state { State }

// The short span gives a newcomer something to win.
pub type Span = all_time | last_four

// `latest` is their points in the last round, if they played it. `climb` is how many ranks that
// round moved them up, if they had a rank before it.
pub data PlayerLine { standing: Standing, played: Int, wins: Int, latest: Int?, climb: Int? }

pub PlayerLine is fields.Fields

pub data Leaderboard { lines: List<PlayerLine>, round_count: Int, waiting: Int }

// A tab that was opened under an earlier release still reads them by that name.
pub Leaderboard is Json { lines as "entries" }

export query over(_user: User, db: State, span: Span) -> Leaderboard {
  claim succeeds
  claim if succeeds and span is :all_time {
    every line in result.lines {
      line.standing.points == access.saved_total(db, line.standing.player_id)
    }
  }

  // Nobody who has scored is left off.
  claim if succeeds and span is :all_time {
    every id: Text {
      access.saved_total(db, id) == 0 or result.lines.any(line => line.standing.player_id == id)
    }
  }

  history = access.scores_by_closing(db)
  counted = within(span, history)
  earlier_totals = totals_of(within(span, history[..max(0, history.size - 1)]))
  winners = counted.flat_map(scores => scores.winners())
  lines = standings.ranked(db, totals_of(counted)).map(standing => {
    id = standing.player_id
    PlayerLine {
      standing,
      played: counted.count(scores => scores.points.has(id)),
      wins: winners.count(winner => winner == id),
      latest: counted.last()?.points.get(id),
      climb: earlier_totals.get(id).map(points => rank_of(points, earlier_totals) - standing.rank),
    }
  })

  Leaderboard { lines, round_count: counted.size, waiting: counted.sum(scores => scores.waiting) }
}

fn within(span: Span, history: [Scores]) -> [Scores] {
  match span {
    :all_time => history
    :last_four => history[max(0, history.size - 4)..]
  }
}

fn totals_of(history: [Scores]) -> Map<Text, Int> {
  claim every id: Text {
    (result.get(id) else 0) == history.sum(scores => scores.points.get(id) else 0)
  }

  var totals = Map<Text, Int>()
  for scores in history {
    for id, points in scores.points { totals.get_or_insert(id, 0) += points }
  }

  totals
}
