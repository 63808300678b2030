// The fields in which a host writes a round.
import editing { Draft }
import icons { Icon }
import text_search
import extra/sortable { Sortable }
import widgets/combobox { Option }
import ../../src/entries
import ../../src/entry { Source }
import ../../src/lists { ShownList }
import ../../src/round { Goal, Plan, Prompt }
import ./entry_forms { LinesField }
import ./goals { goal_hint, goal_name }
import ./layout { Field }

// `lists` has those beside the cast.
pub view PlanFields(edit plan: Draft<Plan>, lists: [ShownList]) {
  live ids = @plan.prompts.filter_map(prompt => prompt.id.value())

  fn move_prompt(move: sortable.Move<Int>) {
    moved = @plan.prompts.remove(move.from.index)
    @plan.prompts.insert(move.to.index, moved)
  }

  <Field label="Title" placeholder="Week 1: The pilot" value={edit @plan.title} autocomplete="off"/>
  <Sortable
    class="prompt-editors"
    label="Prompts"
    items={@ids}
    id={id => id}
    name={id => "Prompt {(@ids.find(id) else 0) + 1}"}
    by_handle_only={true}
    on.move={move_prompt(value)}
  >
    view row(id) {
      if @ids.find(id) is some(i) {
        <PromptFields prompt={edit @plan.prompts[i]} number={i + 1} lists={lists}/>
        <button
          type="button"
          class="ghost icon"
          aria-label="Remove prompt {i + 1}"
          disabled={@ids.size == 1}
          on.click={_ = @plan.prompts.remove(i)}
        >
          <Icon name={icons.trash}/>
        </button>
      }
    }
  </Sortable>
  <div>
    <button type="button" on.click={@plan.prompts.add().id.set(Random.below(1 << 50))}>
      <Icon name={icons.plus}/>"Add a prompt"
    </button>
  </div>
}

table example(goal: Goal) -> Str {
  :crowd => "Name the best sidekick"
  :lone  => "Name someone who has steered the ship"
}

view PromptFields(edit prompt: Draft<Prompt>, number: Int, lists: [ShownList]) {
  live goal = @prompt.goal.value() else Goal.crowd
  live source = @prompt.source.value() else Source.cast

  fn change_source(to: Source) {
    if to == @source { return }
    @prompt.source.set(to)
    @prompt.accepted.clear()
    @prompt.own_lines.set("")
  }

  <div class="prompt-fields">
    <Field
      label="Prompt {number}"
      placeholder={example(@goal)}
      value={edit @prompt.question}
      autocomplete="off"
    />
    <div class="row">
      <select aria-label="Goal of prompt {number}" value={edit @prompt.goal}>
        for choice in Goal.all { <option value={choice.name}>{goal_name(choice)}</option> }
      </select>
      <small class="muted">{goal_hint(@goal)}</small>
    </div>
    <SourceField source={@source} number={number} lists={lists} on.change={change_source(value)}/>
    if @goal is :lone and @source is :anything {
      <LinesField
        label="Accepted answers for prompt {number}"
        most={50}
        value={edit @prompt.own_lines}
      />
    } else if @goal is :lone {
      <AcceptedField accepted={edit @prompt.accepted} number={number} list={@source}/>
    }
  </div>
}

fn option_value(source: Source) -> Text {
  match source {
    :cast => "cast"
    :list(id) => id
    :anything => "anything"
  }
}

table source_chosen(option: Str) -> Source {
  "cast"     => :cast
  "anything" => :anything
  else       => :list(option)
}

view SourceField(source: Source, number: Int, lists: [ShownList], on.change: Source) {
  <label class="source-field">
    "Answered from"
    <select
      aria-label="Prompt {number} is answered from"
      value={option_value(source)}
      on.change={on.change(source_chosen(value))}
    >
      <option value="cast">"Cast"</option>
      <option value="anything">"Anything"</option>
      if not lists.is_empty() {
        <optgroup label="Lists">
          for list in lists { <option value={list.id}>{list.name}</option> }
        </optgroup>
      }
      if source is :list(id) and not lists.any(it => it.id == id) {
        <option value={id}>"A deleted list"</option>
      }
    </select>
  </label>
}

view AcceptedField(edit accepted: Draft<List<Text>>, number: Int, list: Source) {
  var search = ""
  live on_list = Server.entries.on_list(list)

  // Until the list has come, a change would drop what's already accepted.
  listed = @on_list else return
  options = listed.map(it => Option { value: it.entry.id, label: it.entry.names.name })

  <combobox.MultiSelect
    aria-label="Accepted answers for prompt {number}"
    placeholder="Add an accepted answer"
    chosen={@accepted.filter_map(id => options.first_where(it => it.value == id.text()))}
    options={options.filter(it => text_search.contains(it.label, @search))}
    no_options={
      if list is :cast {
        "Nobody in the cast has that name."
      } else {
        "Nothing on the list has that name."
      }
    }
    on.search={@search = value}
    on.change={@accepted.set(value.map(it => copy it.value))}
  />
}
