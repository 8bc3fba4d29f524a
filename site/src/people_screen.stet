// The stage manager's list of the crew. For anyone else the query is refused.
import avatar { Avatar }
import editing { Draft }
import icons { Icon }
import widgets/dialog
import widgets/menus
import widgets/toasts
import ../../src/people { Person }
import ../../src/roles { Role }
import ./layout { Backstage, Field }

view PeopleScreen() at "/people" in Backstage {
  live everyone = await Server.people.list()
  var renaming_id: Text? = none

  <title>"Crew"</title>
  <h1>"Crew"</h1>
  <div class="columns top">
    <ul class="list wide">
      for person in @everyone {
        <PersonRow person={person} on.rename={@renaming_id = person.id}/>
      }
    </ul>
    <InvitationForm/>
  </div>
  if @everyone.first_where(person => person.id == @renaming_id) is some(person) {
    <NameEditor person={person} on.close={@renaming_id = none}/>
  }
}

view PersonRow(person: Person, on.rename) {
  <li tabindex="-1">
    <Avatar name={person.name}/>
    <div>{person.name} <small>{person.email}</small></div>
    if person.is_invited { <span class="badge warning">"Invited"</span> }
    if person.is_disabled { <span class="badge danger">"Disabled"</span> }
    <span class="badge">{person.role.title}</span>
    <menus.Menu class="ghost icon" aria-label="Change {person.email}">
      view label() { <Icon name={icons.ellipsis}/> }
      <menus.MenuItem on.click={on.rename()}>"Change name"</menus.MenuItem>
      if person.may_change_access {
        for role in Role.all if role != person.role key role {
          <menus.MenuItem on.click={await Server.people.set_role(person.id, role)}>
            "Make {role.title.lower_ascii()}"
          </menus.MenuItem>
        }
        <menus.MenuItem
          on.click={await Server.people.set_disabled(person.id, not person.is_disabled)}
        >
          if person.is_disabled { "Enable" } else { "Disable" }
        </menus.MenuItem>
      }
      if person.is_invited {
        <menus.MenuItem on.click={await Server.people.withdraw(person.id)}>
          "Withdraw the invitation"
        </menus.MenuItem>
      }
    </menus.Menu>
  </li>
}

view NameEditor(person: Person, on.close) {
  var name = Draft.of(person.name)

  <dialog.Dialog aria-label="Change a name" on.close={on.close()}>
    <hgroup>
      <h2>"Change a name"</h2>
      <p>"The lighting log will show it on all that {person.email} has logged or withdrawn."</p>
    </hgroup>
    <form
      edits={edit @name}
      key={person.id}
      on.submit={
        await Server.people.rename(person.id, form)
        on.close()
      }
    >
      <Field label="Name" value={edit @name} required autofocus autocomplete="off"/>
      <footer>
        <button type="button" on.click={on.close()}>"Cancel"</button>
        <button class="primary">"Save name"</button>
      </footer>
    </form>
  </dialog.Dialog>
}

table duties(role: Role) -> Str {
  :front_of_house => "Prints the slips, and sees no sightings."
  :technician     => "Sees the sightings and logs lighting changes, but sees no codes."
  :stage_manager  => "Can do everything, including demoting or disabling you."
}

view InvitationForm() {
  var role = Role.technician

  <form
    class="card"
    on.submit={
      await Server.people.invite(form)
      form.reset()
      toasts.show("The invitation is on its way.", kind: :success)
    }
  >
    <h2>"Invite someone"</h2>
    <Field label="Their name" name="name" required autocomplete="off"/>
    <Field label="Their email" name="email" type="email" required autocomplete="off"/>
    <label>
      "Their role"
      <select name="role" value={edit @role}>
        for choice in Role.all key choice { <option value={choice}>{choice.title}</option> }
      </select>
    </label>
    <p class="muted">{duties(@role)}</p>
    <footer><button class="primary">"Invite"</button></footer>
  </form>
}
