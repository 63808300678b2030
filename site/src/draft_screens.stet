// The screens where a host starts a round or edits its draft.
import drafts as unsaved
import editing { Draft }
import router
import ../../src/drafts
import ../../src/lists
import ../../src/round { Plan }
import ./layout { FormButtons, Shell }
import ./plan_fields { PlanFields }

view NewRoundScreen() at "/rounds/new" in Shell {
  live choices = await Server.lists.all()
  live title = await Server.drafts.next_title()
  var draft = Draft<Plan>.blank().preset((edit new) => {
    editing.enter(edit new.title, @title)
    new.prompts.add().id.set(1)
  })

  <title>"New round"</title>
  <Heading title="New round"/>
  <form
    edits={edit @draft}
    key="new"
    on.submit={
      id = await Server.drafts.create(form)
      router.replace("/rounds/{id}")
    }
  >
    <PlanFields plan={edit @draft} lists={@choices}/>
    <unsaved.Autosave name="round"/>
    <FormButtons label="Save draft" on.cancel={router.push("/rounds")}/>
  </form>
}

view EditRoundScreen(id: Text) at "/rounds/{id}/edit" in Shell {
  live choices = await Server.lists.all()
  live plan = await Server.drafts.plan_of(id)
  var draft = Draft.of(@plan)

  <title>"Edit round"</title>
  <Heading title="Edit round"/>
  <form
    edits={edit @draft}
    key={id}
    on.submit={
      await Server.drafts.save(id, form)
      router.push("/rounds/{id}")
    }
  >
    <PlanFields plan={edit @draft} lists={@choices}/>
    <unsaved.Autosave name="round"/>
    <FormButtons label="Save draft" on.cancel={router.push("/rounds/{id}")}/>
  </form>
}

view Heading(title: Str) {
  <hgroup><h1>{title}</h1><p>"Players see none of this until you post it."</p></hgroup>
}
