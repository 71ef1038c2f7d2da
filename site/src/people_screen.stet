// The leads' list of accounts. For anyone else the query is refused, and they get the error page.
import avatar { Avatar }
import icons { Icon }
import widgets/menus
import widgets/toasts
import ../../src/account
import ../../src/people { Person }
import ../../src/roles { Role }
import ./layout { Field, Shell }

table describe(role: Role) -> Str {
  :observer => "Follows recoveries, and can't see phone numbers."
  :pilot    => "Lists skippers, logs calls and hands over."
  :lead     => "Also opens recoveries, moves deadlines and confirms boats."
  :admin    => "Also gives roles, and can demote or disable any other admin."
}

view PeopleScreen() at "/people" in Shell {
  live everyone = await Server.people.list()
  live me = await Server.account.me()

  <title>"Team"</title>
  <main class="flow">
    <header><h1>"Team"</h1></header>
    <div class="columns">
      <ul class="list wide">
        for person in @everyone {
          <PersonRow person={person} may_give_roles={@me.may_give_roles}/>
        }
      </ul>
      <InviteForm may_give_roles={@me.may_give_roles}/>
    </div>
  </main>
}

view InviteForm(may_give_roles: Bool) {
  <form
    class="card"
    on.submit={
      await Server.people.invite(form)
      form.reset()
      toasts.show("The invitation is on its way.", kind: :success)
    }
  >
    <h2>"Invite someone"</h2>
    <Field label="Their name" name="name" required autocomplete="off"/>
    <Field label="Their email" name="email" type="email" required autocomplete="off"/>
    <label>
      "Their role"
      <select name="role" value="pilot">
        for role in Role.all.filter(it => may_give_roles or it is :observer | :pilot) key role {
          <option value={role}>{role.name}</option>
        }
      </select>
    </label>
    <dl class="roles">
      for role in Role.all key role { <dt>{role.name}</dt> <dd>{describe(role)}</dd> }
    </dl>
    <button class="primary">"Invite"</button>
  </form>
}

view PersonRow(person: Person, may_give_roles: Bool) {
  <li tabindex="-1">
    <Avatar name={person.name}/>
    <div>{person.name} <small>{person.email}</small></div>
    if person.is_invited { <span class="badge warning">"invited"</span> }
    if person.is_disabled { <span class="badge danger">"disabled"</span> }
    <span class="badge">{person.role.name}</span>
    if person.may_change {
      <PersonMenu person={person} may_give_roles={may_give_roles}/>
    }
  </li>
}

view PersonMenu(person: Person, may_give_roles: Bool) {
  <menus.Menu class="ghost icon" aria-label="Change {person.email}">
    view label() { <Icon name={icons.ellipsis}/> }
    for role in Role.all.filter(it => may_give_roles and it != person.role) key role {
      <menus.MenuItem on.click={await Server.people.set_role(person.id, role)}>
        "Make {role.name}"
      </menus.MenuItem>
    }
    <menus.MenuItem on.click={await Server.people.set_disabled(person.id, not person.is_disabled)}>
      if person.is_disabled { "Enable" } else { "Disable" }
    </menus.MenuItem>
    if person.is_invited {
      <menus.MenuItem on.click={await Server.people.withdraw(person.id)}>
        "Withdraw the invitation"
      </menus.MenuItem>
    }
  </menus.Menu>
}
