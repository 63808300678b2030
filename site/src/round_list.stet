// A list of rounds, and the words for how far along each one is.
import locale
import widgets/relative_time { RelativeTime }
import ../../src/round { Stage }
import ../../src/rounds { Summary }

pub view RoundList(summaries: [Summary]) {
  <ul class="list rounds">
    for summary in summaries {
      <li>
        <div>
          <a href="/rounds/{summary.id}">{summary.title}</a>
          <small>
            <Timing stage={summary.stage}/>
            if summary.stage is not :draft {
              " · {summary.player_count.with_noun("player", "players")}"
            }
          </small>
        </div>
        if summary.waiting > 0 { <span class="badge warning">"Awaiting a ruling"</span> }
        if summary.points is some(points) {
          <span class="badge primary">"You scored {points}"</span>
        } else {
          <StageBadge stage={summary.stage}/>
        }
      </li>
    }
  </ul>
}

pub view StageBadge(stage: Stage) {
  match stage {
    :draft => <span class="badge">"Draft"</span>
    :open(_) => <span class="badge success">"Open"</span>
    :closed(_) => <span class="badge">"Closed"</span>
  }
}

pub view Timing(stage: Stage) {
  match stage {
    :draft => "Only hosts can see this"
    :open(closes) => {
      "Closes {locale.date_time(closes)} (" <RelativeTime at={closes}/> ")"
    }
    :closed(at) => "Closed {locale.moment_date(at)}"
  }
}
