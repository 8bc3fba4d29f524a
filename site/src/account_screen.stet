// A crew member's own account.
import editing { Draft }
import widgets/toasts
import ../../src/account
import ./layout { Backstage, Field }

view AccountScreen() at "/account" in Backstage {
  live me = await Server.account.me()

  <title>"Your account"</title>
  <hgroup><h1>"Your account"</h1><p>{@me.role.title}</p></hgroup>
  <div class="columns top">
    if @me.allowed.has(:manage) {
      <NameForm saved={@me.name}/>
    } else {
      <div class="card stack">
        <div class="wording"><small class="muted">"Your name"</small><b>{@me.name}</b></div>
        <p class="muted">"Ask a stage manager to change your name."</p>
      </div>
    }
    <PasswordForm/>
  </div>
}

view NameForm(saved: account.UserName) {
  var name = Draft.of(saved)

  <form
    class="card"
    edits={edit @name}
    key={1}
    on.submit={
      await Server.account.rename(form)
      toasts.show("Your name has been changed.", kind: :success)
    }
  >
    <Field label="Your name" value={edit @name} required autocomplete="name"/>
    <footer><button>"Change name"</button></footer>
  </form>
}

view PasswordForm() {
  <form
    class="card"
    on.submit={
      await Server.account.change_password(form)
      form.reset()
      toasts.show("Your password has been changed.", kind: :success)
    }
  >
    <Field
      label="Current password"
      name="old_password"
      type="password"
      required
      autocomplete="current-password"
    />
    <Field
      label="New password"
      name="new_password"
      type="password"
      required
      autocomplete="new-password"
    />
    <footer><button>"Change password"</button></footer>
  </form>
}
