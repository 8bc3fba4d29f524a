// The stage manager's list of the crew. For anyone else the query is refused.
import avatar { Avatar }
import icons { Icon }
import widgets/menus
import widgets/toasts
import ../../src/people { Person }
import ../../src/roles { Role }
import ./layout { Backstage, Field }

view PeopleScreen() at "/people" in Backstage {
  live everyone = await Server.people.list()

  <title>"Crew"</title>
  <h1>"Crew"</h1>
  <div class="columns top">
    <ul class="list wide">
      for person in @everyone { <PersonRow person={person}/> }
    </ul>
    <InvitationForm/>
  </div>
}

view PersonRow(person: Person) {
  <li tabindex="-1">
    <Avatar name={person.name}/>
    <div>{person.name} <small>{person.email}</small></div>
    if person.is_invited { <span class="badge warning">"Invited"</span> }
    if person.is_disabled { <span class="badge danger">"Disabled"</span> }
    <span class="badge">{person.role.title}</span>
    <menus.Menu
      class="ghost icon"
      aria-label="Change {person.email}"
      disabled={not person.may_change}
    >
      view label() { <Icon name={icons.ellipsis}/> }
      for role in Role.all if role != person.role key role {
        <menus.MenuItem on.click={await Server.people.set_role(person.id, role)}>
          "Make {role.title.lower_ascii()}"
        </menus.MenuItem>
      }
      <menus.MenuItem
        on.click={await Server.people.set_disabled(person.id, not person.is_disabled)}
      >
        if person.is_disabled { "Enable" } else { "Disable" }
      </menus.MenuItem>
      if person.is_invited {
        <menus.MenuItem on.click={await Server.people.withdraw(person.id)}>
          "Withdraw the invitation"
        </menus.MenuItem>
      }
    </menus.Menu>
  </li>
}

table duties(role: Role) -> Str {
  :front_of_house => "Prints the slips, and sees no sightings."
  :technician     => "Sees the sightings and logs lighting changes, but sees no codes."
  :stage_manager  => "Can do everything, including demoting or disabling you."
}

view InvitationForm() {
  var role = Role.technician

  <form
    class="card"
    on.submit={
      await Server.people.invite(form)
      form.reset()
      toasts.show("The invitation is on its way.", kind: :success)
    }
  >
    <h2>"Invite someone"</h2>
    <Field label="Their name" name="name" required autocomplete="off"/>
    <Field label="Their email" name="email" type="email" required autocomplete="off"/>
    <label>
      "Their role"
      <select name="role" value={edit @role}>
        for choice in Role.all key choice { <option value={choice}>{choice.title}</option> }
      </select>
    </label>
    <p class="muted">{duties(@role)}</p>
    <footer><button class="primary">"Invite"</button></footer>
  </form>
}
