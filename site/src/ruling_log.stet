// Every ruling on a round, so that players can see why a score changed.
import widgets/relative_time { RelativeTime }
import ../../src/board { Decision }
import ../../src/rulings { ShownRuling }

pub view RulingLog(log: [ShownRuling]) {
  <div class="card stack">
    <h2>"Rulings"</h2>
    <ul class="list rulings" style.overflow-wrap="anywhere">
      for ruling in log {
        <li>
          <div>
            <p>"{ruling.host} {describe(ruling.decision)}."</p>
            <small>
              "Prompt {ruling.position + 1}, " <RelativeTime at={ruling.at} is_past={true}/>
            </small>
          </div>
        </li>
      }
    </ul>
  </div>
}

fn describe(decision: Decision) -> Text {
  match decision {
    :counted_as(answer, group) => "counted “{answer}” as {group}"
    :set_apart(answer) => "gave “{answer}” a group of its own"
    :accepted(group) => "accepted {group}"
    :rejected(group) => "rejected {group}"
  }
}
