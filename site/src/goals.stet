// How the two kinds of prompt are named and explained.
import icons { Icon }
import ../../share/points
import ../../src/lists { NamedSource }
import ../../src/round { Goal }

pub table goal_name(goal: Goal) -> Str {
  :crowd => "Match the crowd"
  :lone  => "Right and alone"
}

pub fn goal_hint(goal: Goal) -> Text {
  match goal {
    :crowd => "{points.biggest_group} points for the most popular answer, and {points.other_match} for matching anyone else."
    :lone => "{points.right_and_alone} points for an accepted answer that nobody else gives."
  }
}

pub view GoalBadge(goal: Goal) {
  <span class="badge goal goal-{goal.name}">
    if goal is :crowd { <Icon name={icons.users}/> } else { <Icon name={icons.gem}/> }
    {goal_name(goal)}
  </span>
}

fn source_hint(named: NamedSource) -> Text {
  match named.source {
    :cast => "Answered from the cast"
    :list(_) => "Answered from “{named.name}”"
    :anything => "Answer with anything"
  }
}

// A card for the prompt at this position, whatever stage its round is at.
pub view PromptCard(position: Int, goal: Goal, source: NamedSource, children: view(), ...article) {
  <article class="card stack prompt goal-{goal.name}" ...>
    <p class="row">
      <GoalBadge goal={goal}/>
      <span class="badge source">{source_hint(source)}</span>
      <small class="muted">"Prompt {position + 1}"</small>
    </p>
    children()
  </article>
}
