// The committee's forms for adding a chore and editing one.
import editing { Draft }
import ../../src/chores { Chore, ListedChore }
import ./form_parts { Field, FormButtons, FormDialog }

pub view NewChoreDialog(on.close) {
  var draft = Draft<Chore>.blank()

  <FormDialog title="New chore" on.close={on.close()}>
    <form
      edits={edit @draft}
      key={1}
      on.submit={
        _ = await Server.chores.add(form)
        on.close()
      }
    >
      <ChoreFields chore={edit @draft}/>
      <FormButtons submit="Add to the list" on.cancel={on.close()}/>
    </form>
  </FormDialog>
}

pub view EditChoreDialog(listed: ListedChore, on.close) {
  var draft = Draft.of(listed.chore)

  <FormDialog title="Edit this chore" on.close={on.close()}>
    <form
      edits={edit @draft}
      key={listed.id}
      on.submit={
        await Server.chores.update(listed.id, form)
        on.close()
      }
    >
      <ChoreFields chore={edit @draft}/>
      <small class="muted">
        "If the wording or credit changes, offers that include it have to be revised."
      </small>
      <FormButtons submit="Save" on.cancel={on.close()}/>
    </form>
  </FormDialog>
}

view ChoreFields(edit chore: Draft<Chore>) {
  <Field label="Chore" value={edit @chore.job.title} placeholder="Repaint the porch" required/>
  <label>"What it takes" <textarea value={edit @chore.job.details}></textarea></label>
  <div class="field-row">
    <Field label="Credit, in dollars" inputmode="decimal" value={edit @chore.job.credit} required/>
    <Field label="Was due on" type="date" value={edit @chore.due} required/>
  </div>
  <label><input type="checkbox" checked={edit @chore.is_urgent}/> "This one is urgent"</label>
}
