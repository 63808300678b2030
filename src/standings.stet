// Who is ahead, in one round or over several.
import fields
import unicode
import ./account
import ./state { State }

pub data Standing { key player_id: Text, rank: Int, name: Text, points: Int }

pub Standing is fields.Fields

// Players who tie share a rank, and the next rank is skipped.
pub fn rank_of(points: Int, everyone: Map<Text, Int>) -> Int {
  1 + everyone.count((_, theirs) => theirs > points)
}

// `totals` has each player's points, by id. The leader comes first, and ties go by name.
pub fn ranked(db: State, totals: Map<Text, Int>) -> List<Standing> {
  claim result.size == totals.size
  claim every id, _ in totals { result.any(row => row.player_id == id) }
  claim every row in result {
    totals.get(row.player_id) == row.points
      and row.rank == 1 + totals.count((_, theirs) => theirs > row.points)
  }

  claim every i in 1..result.size { result[i - 1].rank <= result[i].rank }

  rows = totals.map((player_id, points) => Standing {
    player_id,
    rank: rank_of(points, totals),
    name: account.name_of(db, player_id),
    points,
  })

  rows.sorted_by(row => (row.rank, unicode.name_key(row.name)))
}
