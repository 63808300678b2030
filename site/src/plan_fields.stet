// The fields in which a host writes a round.
import editing { Draft }
import icons { Icon }
import text_search
import extra/sortable { Sortable }
import widgets/combobox { Option }
import ../../src/round { Goal, Plan, Prompt }
import ./goals { goal_hint, goal_name }
import ./layout { Field }

// `characters` has an option for each member of the cast.
pub view PlanFields(edit plan: Draft<Plan>, characters: [Option]) {
  live ids = @plan.prompts.filter_map(prompt => prompt.id.value())

  fn move_prompt(move: sortable.Move<Int>) {
    moved = @plan.prompts.remove(move.from.index)
    @plan.prompts.insert(move.to.index, moved)
  }

  <Field label="Title" placeholder="Week 1: The pilot" value={edit @plan.title} autocomplete="off"/>
  <Sortable
    class="prompt-editors"
    label="Prompts"
    items={@ids}
    id={id => id}
    name={id => "Prompt {(@ids.find(id) else 0) + 1}"}
    by_handle_only={true}
    on.move={move_prompt(value)}
  >
    view row(id) {
      if @ids.find(id) is some(i) {
        <PromptFields prompt={edit @plan.prompts[i]} number={i + 1} characters={characters}/>
        <button
          type="button"
          class="ghost icon"
          aria-label="Remove prompt {i + 1}"
          disabled={@ids.size == 1}
          on.click={_ = @plan.prompts.remove(i)}
        >
          <Icon name={icons.trash}/>
        </button>
      }
    }
  </Sortable>
  <div>
    <button type="button" on.click={@plan.prompts.add().id.set(Random.below(1 << 50))}>
      <Icon name={icons.plus}/>"Add a prompt"
    </button>
  </div>
}

table example(goal: Goal) -> Str {
  :crowd => "Name the best sidekick"
  :lone  => "Name someone who has steered the ship"
}

view PromptFields(edit prompt: Draft<Prompt>, number: Int, characters: [Option]) {
  live goal = @prompt.goal.value() else Goal.crowd

  <div class="prompt-fields">
    <Field
      label="Prompt {number}"
      placeholder={example(@goal)}
      value={edit @prompt.question}
      autocomplete="off"
    />
    <div class="row">
      <select aria-label="Goal of prompt {number}" value={edit @prompt.goal}>
        for choice in Goal.all { <option value={choice.name}>{goal_name(choice)}</option> }
      </select>
      <small class="muted">{goal_hint(@goal)}</small>
    </div>
    if @goal is :lone {
      <AcceptedField accepted={edit @prompt.accepted} number={number} characters={characters}/>
    }
  </div>
}

view AcceptedField(edit accepted: Draft<List<Text>>, number: Int, characters: [Option]) {
  var search = ""
  live chosen = @accepted.filter_map(id => characters.first_where(it => it.value == id.text()))

  <combobox.MultiSelect
    aria-label="Accepted answers for prompt {number}"
    placeholder="Add an accepted answer"
    chosen={@chosen}
    options={characters.filter(it => text_search.contains(it.label, @search))}
    no_options="Nobody in the cast has that name."
    on.search={@search = value}
    on.change={@accepted.set(value.map(it => copy it.value))}
  />
}
