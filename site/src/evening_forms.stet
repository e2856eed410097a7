// The committee's forms for posting evenings and editing one.
import editing { Draft }
import widgets/toasts
import ../../src/evenings { ListedEvening }
import ./form_parts { Field, FormButtons, FormDialog }

pub view PostEveningsDialog(on.close) {
  <FormDialog title="New evenings" on.close={on.close()}>
    <form
      on.submit={
        count = await Server.evenings.post(form)
        toasts.show("Posted {count.with_noun("evening", "evenings")}.", kind: :success)
        on.close()
      }
    >
      <div class="field-row">
        <Field label="Date" name="date" type="date" required/>
        <Field label="Weeks in a row" name="weeks" type="number" value="1" required/>
      </div>
      <div class="field-row">
        <Field label="From" name="evening.terms.starts" type="time" value="18:00" required/>
        <Field label="Until" name="evening.terms.ends" type="time" value="22:00" required/>
      </div>
      <Field label="Price, in dollars" name="evening.terms.price" inputmode="decimal" required/>
      <Field label="Note" name="evening.note" placeholder="Kitchen included"/>
      <FormButtons submit="Post" on.cancel={on.close()}/>
    </form>
  </FormDialog>
}

pub view EditEveningDialog(listed: ListedEvening, on.close) {
  var draft = Draft.of(listed.evening)

  <FormDialog title="Edit this evening" on.close={on.close()}>
    <form
      edits={edit @draft}
      key={listed.date}
      on.submit={
        await Server.evenings.update(listed.date, form)
        on.close()
      }
    >
      <div class="field-row">
        <Field label="From" type="time" value={edit @draft.terms.starts} required/>
        <Field label="Until" type="time" value={edit @draft.terms.ends} required/>
      </div>
      <Field
        label="Price, in dollars"
        inputmode="decimal"
        value={edit @draft.terms.price}
        required
      />
      <Field label="Note" value={edit @draft.note}/>
      <small class="muted">
        "If the price or hours change, each waiting offer has to be revised."
      </small>
      <FormButtons submit="Save" on.cancel={on.close()}/>
    </form>
  </FormDialog>
}
