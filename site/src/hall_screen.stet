// The committee's form for the hall's details.
import editing { Draft }
import widgets/toasts
import ../../share/hall_details { HallDetails, Zone }
import ../../src/account
import ../../src/hall
import ./form_parts { Field }
import ./layout { Shell }

view HallScreen() at "/hall" in Shell {
  live viewer = await Server.account.viewer()
  live details = await Server.hall.details()

  <title>"Hall details"</title>
  <h1>"Hall details"</h1>
  if @viewer.is_on_committee {
    <HallForm details={@details}/>
  } else {
    <p>"Only the committee can change these."</p>
  }
}

view HallForm(details: HallDetails) {
  var draft = Draft.of(details)

  <form
    class="card form-card"
    edits={edit @draft}
    key={1}
    on.submit={
      await Server.hall.update(form)
      toasts.show("The hall's details are saved.", kind: :success)
    }
  >
    <Field label="Name" value={edit @draft.name} required/>
    <label>
      "About the hall"
      <textarea
        value={edit @draft.about}
        placeholder="Its address, how many it seats, whom to call"
      ></textarea>
    </label>
    <label>
      "How to pay"
      <textarea value={edit @draft.how_to_pay} placeholder="This goes on each bill"></textarea>
    </label>
    <label>
      "Time zone"
      <select value={edit @draft.zone}>
        for zone in Zone.all { <option value={zone.name}>{zone.label}</option> }
      </select>
    </label>
    <p class="muted">"Anyone can read these."</p>
    <footer><button class="primary">"Save"</button></footer>
  </form>
}
