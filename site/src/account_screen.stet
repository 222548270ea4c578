// A user's own account.
import editing { Draft }
import widgets/toasts
import ../../src/account
import ../../src/people
import ./layout { Field, Shell }

view AccountScreen() at "/account" in Shell {
  live me = await Server.account.me()

  <title>"Your account"</title>
  <div class="stack narrow-column">
    <header class="row">
      <h1>"Your account"</h1>
      <button class="end" on.click={Server.sign_out("/")}>"Sign out"</button>
    </header>
    if @me.role is :admin {
      <NameForm id={@me.id} name={@me.name}/>
    } else {
      <div class="card stack">
        <p>"Others see you as " <b>{@me.name}</b> "."</p>
        <small class="muted">"An admin can change your name."</small>
      </div>
    }
    <PasswordForm/>
  </div>
}

view NameForm(id: Str, name: account.UserName) {
  var draft = Draft.of(name)

  <form
    class="card field-and-button"
    edits={edit @draft}
    key={1}
    on.submit={
      await Server.people.rename(id, form)
      toasts.show("Your name is saved.", kind: :success)
    }
  >
    <Field label="The name that others see" value={edit @draft} required/>
    <button>"Save name"</button>
  </form>
}

view PasswordForm() {
  var is_changed = false

  <form
    class="card"
    on.submit={
      @is_changed = false
      await Server.account.change_password(form)
      form.reset()
      @is_changed = true
    }
  >
    <Field
      label="Current password"
      name="old_password"
      type="password"
      required
      autocomplete="current-password"
    />
    <Field
      label="New password"
      name="new_password"
      type="password"
      required
      autocomplete="new-password"
    />
    <button class="primary">"Change password"</button>
    <p role="status">
      if @is_changed { "Your password has been changed." }
    </p>
  </form>
}
