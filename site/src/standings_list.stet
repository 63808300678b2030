// A short list of players in order of their points.
import avatar { Avatar }
import ../../src/standings { Standing }

pub view StandingsList(standings: [Standing], my_id: Str) {
  <ol class="standings">
    for row in standings {
      <li>
        <span class="rank">{row.rank}</span>
        <PlayerName name={row.name} is_me={row.player_id == my_id}/>
        <strong class="points number end">{row.points}</strong>
      </li>
    }
  </ol>
}

pub view PlayerName(name: Str, is_me: Bool) {
  <span class="player">
    <Avatar name={name}/>
    <span class="name">{name}</span>
    if is_me { <mark>"You"</mark> }
  </span>
}

pub fn ordinal(rank: Int) -> Text {
  match rank % 10 {
    _ if rank % 100 is 11..=13 => "{rank}th"
    1 => "{rank}st"
    2 => "{rank}nd"
    3 => "{rank}rd"
    else => "{rank}th"
  }
}

expect [1, 2, 3, 4, 11, 13, 21, 112].map(ordinal).join(" ")
  == "1st 2nd 3rd 4th 11th 13th 21st 112th"
