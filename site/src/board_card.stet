// One prompt's results: a bar for each group, with who was in it.
import locale
import ../../src/results { BoardResult, GroupResult, Spelled }
import ../../src/round { Goal }
import ./goals { PromptCard }
import ./ruling_controls { AcceptButton, Bench, MoveButtons }

// Only a host has a `bench`.
pub view BoardCard(board: BoardResult, position: Int, my_id: Str, bench: Bench?) {
  live biggest = board.groups.map(group => group.size).max() else 1

  <PromptCard
    position={position}
    goal={board.goal}
    source={board.source}
    id="prompt-{position + 1}"
  >
    <h2 class="question">{board.question}</h2>
    if board.groups.is_empty() and board.ties.is_empty() {
      <p class="muted">"Nobody answered this one."</p>
    }
    <ul tabindex="-1">
      for tie in board.ties key tie.answer.spelling {
        <li class="tie">
          <p>
            <strong>"Waiting for a ruling: "</strong>
            "{locale.list(tie.between.map(it => copy it.name), :disjunction)}?"
          </p>
          <AnswerLine answer={tie.answer} my_id={my_id}/>
          if bench is some(at) {
            <div class="row">
              <MoveButtons bench={at} shown={board} answer={tie.answer} suggested={tie.between}/>
            </div>
          }
        </li>
      }
      for group in board.groups {
        <li class="group">
          <Bar group={group} goal={board.goal} biggest={@biggest}>
            if board.goal is :lone and bench is some(at) {
              <AcceptButton bench={at} group={group}/>
            }
          </Bar>
          for answer in group.answers {
            <div class="line">
              <AnswerLine answer={answer} my_id={my_id}/>
              if bench is some(at) {
                <MoveButtons bench={at} shown={board} answer={answer}/>
              }
            </div>
          }
        </li>
      }
    </ul>
    if not board.unclaimed.is_empty() {
      <p class="muted unclaimed">
        "Nobody thought of {locale.list(board.unclaimed.map(it => copy it.name), :disjunction)}."
      </p>
    }
  </PromptCard>
}

view Bar(group: GroupResult, goal: Goal, biggest: Int, children: view()) {
  <div class="bar" class.scored={group.points > 0}>
    <span class="fill" style.width="{group.size * 100 / biggest}%"></span>
    <span class="size" title={group.size.with_noun("player", "players")}>{group.size}</span>
    <strong>{group.name}</strong>
    <span class="verdict">{verdict(group, goal)}</span>
    children()
  </div>
}

fn verdict(group: GroupResult, goal: Goal) -> Text {
  match goal {
    :crowd if group.points > 0 => "+{group.points} each"
    :crowd => "No match"
    :lone if group.points > 0 => "+{group.points}"
    :lone if group.is_accepted => "Right, but not alone"
    :lone => "Not accepted"
  }
}

view AnswerLine(answer: Spelled, my_id: Str) {
  <p class="answer">
    <span class="typed">"“{answer.text}” "</span>
    for i, player in answer.players {
      if i > 0 { ", " }
      if player.id == my_id { <mark>"You"</mark> } else { {player.name} }
    }
  </p>
}
