// The characters that answers are matched to.
import ../../src/cast
import ./layout { Shell }

view CastScreen() at "/cast" in Shell {
  live members = await Server.cast.list()

  <title>"The cast"</title>
  <h1>"The cast"</h1>
  if @members.is_empty() { <p class="empty">"Nobody is on the list yet."</p> }
  <ul class="list">
    for member in @members { <li>{member.names.name}</li> }
  </ul>
}
