// The committee's list of accounts. Anyone else's query is refused, and they get the error page.
import avatar { Avatar }
import icons { Icon }
import widgets/menus
import ../../src/account
import ../../src/people { Person }
import ../../src/roles { Role }
import ./form_parts { Field, FormButtons, FormDialog }
import ./layout { Shell }

table role_label(role: Role) -> Str {
  :renter    => "Renter"
  :committee => "Committee"
  :admin     => "Admin"
}

view PeopleScreen() at "/people" in Shell {
  live everyone = await Server.people.list()
  live viewer = await Server.account.viewer()
  var is_inviting = false

  <title>"People"</title>
  <header>
    <hgroup>
      <h1>"People"</h1>
      <p>"Renters join by themselves. An admin chooses the committee."</p>
    </hgroup>
    <button class="primary" on.click={@is_inviting = true}>"Invite someone"</button>
  </header>
  <ul class="list">
    for person in @everyone { <PersonRow person={person} is_admin={@viewer.is_admin}/> }
  </ul>
  if @is_inviting {
    <InviteDialog is_admin={@viewer.is_admin} on.close={@is_inviting = false}/>
  }
}

view PersonRow(person: Person, is_admin: Bool) {
  <li tabindex="-1">
    <Avatar name={person.name}/>
    <div>{person.name} <small>{person.email}</small></div>
    if person.is_invited { <span class="badge warning">"Invited"</span> }
    if person.is_disabled { <span class="badge danger">"Disabled"</span> }
    <span class="badge" class.primary={person.role is not :renter}>{role_label(person.role)}</span>
    if person.may_change { <PersonMenu person={person} is_admin={is_admin}/> }
  </li>
}

view PersonMenu(person: Person, is_admin: Bool) {
  <menus.Menu aria-label="Change {person.email}" class="ghost icon">
    view label() { <Icon name={icons.ellipsis}/> }
    for role in Role.all if is_admin and role != person.role {
      <menus.MenuItem on.click={await Server.people.set_role(person.id, role)}>
        "Change to {role_label(role)}"
      </menus.MenuItem>
    }
    <menus.MenuItem on.click={await Server.people.set_disabled(person.id, not person.is_disabled)}>
      if person.is_disabled { "Enable" } else { "Disable" }
    </menus.MenuItem>
    if person.is_invited {
      <menus.MenuItem on.click={await Server.people.withdraw(person.id)}>
        "Withdraw the invitation"
      </menus.MenuItem>
    }
  </menus.Menu>
}

view InviteDialog(is_admin: Bool, on.close) {
  <FormDialog title="New invitation" on.close={on.close()}>
    <form
      on.submit={
        await Server.people.invite(form)
        on.close()
      }
    >
      <Field label="Their name" name="name" required autocomplete="off"/>
      <Field label="Their email" name="email" type="email" required autocomplete="off"/>
      <label>
        "Their role"
        <select name="role">
          for role in Role.all if is_admin or role is :renter {
            <option value={role}>{role_label(role)}</option>
          }
        </select>
      </label>
      if is_admin {
        <p class="muted">"An admin can demote or disable any other admin, including you."</p>
      }
      <FormButtons submit="Invite" on.cancel={on.close()}/>
    </form>
  </FormDialog>
}
