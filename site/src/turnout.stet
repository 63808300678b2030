// Who has answered a round so far.
import avatar { Avatar }

pub view Turnout(players: [Text]) {
  <div class="card stack turnout">
    <h2>
      if players.is_empty() {
        "Nobody has answered yet"
      } else {
        "{players.size.with_noun("fan has", "fans have")} answered"
      }
    </h2>
    if not players.is_empty() {
      <ul class="row">
        for i, name in players key i {
          <li><Avatar name={name}/><span class="name">{name}</span></li>
        }
      </ul>
    }
  </div>
}
