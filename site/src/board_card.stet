// One prompt's results: a bar for each group, with who was in it.
import locale
import ../../src/results { BoardResult, GroupResult, Spelled }
import ../../src/round { Goal }
import ./goals { PromptCard }

pub view BoardCard(board: BoardResult, position: Int, my_id: Str) {
  live biggest = board.groups.map(group => group.size).max() else 1

  <PromptCard position={position} goal={board.goal} id="prompt-{position + 1}">
    <h2 class="question">{board.question}</h2>
    if board.groups.is_empty() and board.ties.is_empty() {
      <p class="muted">"Nobody answered this one."</p>
    }
    <ul>
      for tie in board.ties key tie.answer.spelling {
        <li class="tie">
          <p>
            <strong>"Waiting for a ruling: "</strong>
            "{locale.list(tie.between.map(it => copy it.name), :disjunction)}?"
          </p>
          <AnswerLine answer={tie.answer} my_id={my_id}/>
        </li>
      }
      for group in board.groups {
        <li class="group">
          <Bar group={group} goal={board.goal} biggest={@biggest}/>
          for answer in group.answers { <AnswerLine answer={answer} my_id={my_id}/> }
        </li>
      }
    </ul>
    if not board.unclaimed.is_empty() {
      <p class="muted unclaimed">
        "Nobody thought of {locale.list(board.unclaimed, :disjunction)}."
      </p>
    }
  </PromptCard>
}

view Bar(group: GroupResult, goal: Goal, biggest: Int) {
  <div class="bar" class.scored={group.points > 0}>
    <span class="fill" style.width="{group.size * 100 / biggest}%"></span>
    <span class="size" title={group.size.with_noun("player", "players")}>{group.size}</span>
    <strong>{group.name}</strong>
    <span class="verdict">{verdict(group, goal)}</span>
  </div>
}

fn verdict(group: GroupResult, goal: Goal) -> Text {
  match goal {
    :crowd if group.points > 0 => "+{group.points} each"
    :crowd => "No match"
    :lone if group.points > 0 => "+{group.points}"
    :lone if group.is_accepted => "Right, but not alone"
    :lone => "Not accepted"
  }
}

view AnswerLine(answer: Spelled, my_id: Str) {
  <p class="answer">
    <span class="typed">"“{answer.text}” "</span>
    for i, player in answer.players {
      if i > 0 { ", " }
      if player.id == my_id { <mark>"You"</mark> } else { {player.name} }
    }
  </p>
}
