// The admins' screen. For anyone else its queries are refused, and they get the error page.
import avatar { Avatar }
import editing { Draft }
import icons { Icon }
import extra/data_table { DataTable }
import widgets/dialog
import widgets/menus
import widgets/toasts
import ../../src/account { UserName }
import ../../src/agency
import ../../src/people { Person }
import ../../src/roles { Role }
import ./layout { Field, Shell }
import ./time_zone_form { TimeZoneForm }

view PeopleScreen() at "/people" in Shell {
  live everyone = await Server.people.list()
  live zone = await Server.agency.time_zone()
  live columns = [
    data_table.column("name", "Name", cell_class: "name"),
    data_table.column("email", "Email"),
    data_table.column("role", "Role", filter: true),
    data_table.actions_column("Actions"),
  ]
  live table = data_table.table(@everyone, person => person.id, @columns, default_sort: "name")
  var is_inviting = false
  var renaming_id: Text? = none

  <title>"People"</title>
  <header>
    <hgroup><h1>"People"</h1><p>"Only admins see these addresses."</p></hgroup>
    <button class="primary" on.click={@is_inviting = true}>
      <Icon name={icons.plus}/>"Invite someone"
    </button>
  </header>
  <DataTable table={@table} label="People">
    view cell(person, field) {
      <PersonCell person={person} field={field} on.rename={@renaming_id = person.id}/>
    }
  </DataTable>
  <section>
    <h2>"The agency's day"</h2>
    <TimeZoneForm zone={@zone}/>
  </section>
  if @is_inviting { <InviteDialog on.close={@is_inviting = false}/> }
  if @everyone.first_where(it => it.id == @renaming_id) is some(person) {
    <RenameDialog id={person.id} name={person.name} on.close={@renaming_id = none}/>
  }
}

view PersonCell(person: Person, field: Text, on.rename) {
  match field {
    "name" => <span class="row">
      <Avatar name={person.name}/>
      {person.name}
      if person.is_invited { <span class="badge">"Invited"</span> }
      if person.is_disabled { <span class="badge warning">"Disabled"</span> }
    </span>
    "email" => "{person.email}"
    "role" => "{role_label(person.role)}"
    else => <menus.Menu class="ghost icon" aria-label="Change {person.email}">
      view label() { <Icon name={icons.ellipsis}/> }
      <menus.MenuItem on.click={on.rename()}>"Change name"</menus.MenuItem>
      if person.may_change { <AccessItems person={person}/> }
    </menus.Menu>
  }
}

table role_label(role: Role) -> Str {
  :performer => "Performer"
  :manager   => "Manager"
  :admin     => "Admin"
}

view AccessItems(person: Person) {
  for role in Role.all.filter(it => it != person.role) key role {
    <menus.MenuItem on.click={await Server.people.set_role(person.id, role)}>
      "Make {role.name}"
    </menus.MenuItem>
  }
  <menus.MenuItem on.click={await Server.people.set_disabled(person.id, not person.is_disabled)}>
    if person.is_disabled { "Enable" } else { "Disable" }
  </menus.MenuItem>
  if person.is_invited {
    <menus.MenuItem on.click={await Server.people.withdraw(person.id)}>
      "Withdraw invitation"
    </menus.MenuItem>
  }
}

view RenameDialog(id: Str, name: UserName, on.close) {
  var draft = Draft.of(name)

  <dialog.Dialog aria-label="Change a name" on.close={on.close()}>
    <form
      edits={edit @draft}
      key={id}
      on.submit={
        await Server.people.rename(id, form)
        toasts.show("The name is saved.", kind: :success)
        await on.close()
      }
    >
      <h2>"Change {name}'s name"</h2>
      <Field label="The name that others see" value={edit @draft} required autocomplete="off"/>
      <footer>
        <button type="button" on.click={on.close()}>"Back"</button>
        <button class="primary">"Save name"</button>
      </footer>
    </form>
  </dialog.Dialog>
}

view InviteDialog(on.close) {
  <dialog.Dialog aria-label="Send an invitation" on.close={on.close()}>
    <form
      on.submit={
        await Server.people.invite(form)
        toasts.show("The invitation is on its way.", kind: :success)
        await on.close()
      }
    >
      <h2>"Send an invitation"</h2>
      <Field label="Their name" name="name" required autocomplete="off"/>
      <Field label="Their email" name="email" type="email" required autocomplete="off"/>
      <label>
        "Their role"
        <select name="role">
          for role in Role.all key role { <option value={role}>{role_label(role)}</option> }
        </select>
      </label>
      <p class="muted">
        "For a performer, give their character's name. An admin can demote or disable any other admin, including you."
      </p>
      <footer>
        <button type="button" on.click={on.close()}>"Back"</button>
        <button class="primary">"Invite"</button>
      </footer>
    </form>
  </dialog.Dialog>
}
