// The plot leader's list of accounts.
import editing { Draft }
import icons { Icon }
import extra/data_table
import widgets/dialog
import widgets/menus
import widgets/toasts
import ../../src/account { UserName }
import ../../src/people { Person }
import ../../src/roles { Role }
import ./layout { Field, Shell }

table role_title(role: Role) -> Str {
  :worker => "Field worker"
  :leader => "Plot leader"
}

view PeopleScreen() at "/people" in Shell {
  live everyone = await Server.people.list()
  live columns = [
    data_table.column("name", "Name"),
    data_table.column("email", "Email"),
    data_table.column("role", "Role"),
    data_table.actions_column("Actions"),
  ]
  live table = data_table.table(@everyone, person => person.id, @columns, default_sort: "name")
  var is_inviting = false
  var renamed_id: Text? = none

  <title>"People"</title>
  <main class="flow">
    <header>
      <hgroup>
        <h1>"People"</h1>
        <p>"Field workers see only their own ratings of this year. Plot leaders see everything."</p>
      </hgroup>
      <button class="primary" on.click={@is_inviting = true}>
        <Icon name={icons.user_plus}/>"Invite someone"
      </button>
    </header>
    <data_table.DataTable table={@table} label="People">
      view cell(person, field) {
        match field {
          "role" => <RoleCell person={person}/>
          "actions" => <PersonMenu person={person} on.rename={@renamed_id = person.id}/>
          else => "{@table.cell_text(person, field)}"
        }
      }
    </data_table.DataTable>
    if @is_inviting { <InviteDialog on.close={@is_inviting = false}/> }
    if @everyone.first_where(person => person.id == @renamed_id) is some(person) {
      <RenameDialog id={person.id} name={person.name} on.close={@renamed_id = none}/>
    }
  </main>
}

view RoleCell(person: Person) {
  <span class="row">
    {role_title(person.role)}
    if person.is_invited { <span class="badge">"Invited"</span> }
    if person.is_disabled { <span class="badge warning">"Disabled"</span> }
  </span>
}

view PersonMenu(person: Person, on.rename) {
  <menus.Menu class="ghost icon" aria-label="Change {person.name}">
    view label() { <Icon name={icons.ellipsis}/> }
    <menus.MenuItem on.click={on.rename()}>"Rename"</menus.MenuItem>
    if person.may_change { <AccountItems person={person}/> }
  </menus.Menu>
}

view AccountItems(person: Person) {
  live other_role = if person.role is :worker { Role.leader } else { Role.worker }

  <menus.MenuItem on.click={change_role(person, @other_role)}>
    "Make {role_title(@other_role).lower_ascii()}"
  </menus.MenuItem>
  <menus.MenuItem on.click={await Server.people.set_disabled(person.id, not person.is_disabled)}>
    if person.is_disabled { "Enable" } else { "Disable" }
  </menus.MenuItem>
  if person.is_invited {
    <menus.MenuItem on.click={await Server.people.withdraw(person.id)}>
      "Withdraw invitation"
    </menus.MenuItem>
  }
}

view RenameDialog(id: Text, name: UserName, on.close) {
  var draft = Draft.of(name)

  <dialog.Dialog aria-label="Change a name" on.close={on.close()}>
    <form
      edits={edit @draft}
      key={id}
      on.submit={
        await Server.people.rename(id, form)
        on.close()
      }
    >
      <h2>"Change a name"</h2>
      <Field label="New name" value={edit @draft} required autofocus/>
      <small class="muted">
        "Imported ratings count as this person's if they have the same name."
      </small>
      <footer>
        <button type="button" on.click={on.close()}>"Cancel"</button>
        <button class="primary">"Save"</button>
      </footer>
    </form>
  </dialog.Dialog>
}

// A promotion is confirmed first, since nobody can unsee the histories.
action change_role(person: Person, role: Role) {
  queue if running

  if role is :leader {
    detail = "They'll see every rating, and can demote or disable any other leader, including you."
    if not await dialog.confirm(
      "Make {person.name} a plot leader?",
      detail: detail,
      accept: "Promote",
    ) {
      return
    }
  }

  await Server.people.set_role(person.id, role)
}

view InviteDialog(on.close) {
  <dialog.Dialog aria-label="Invitation" on.close={on.close()}>
    <form
      on.submit={
        await Server.people.invite(form)
        toasts.show("The invitation is on its way.", kind: :success)
        on.close()
      }
    >
      <h2>"Invitation"</h2>
      <Field label="Their name" name="name" required autofocus autocomplete="off"/>
      <Field label="Their email" name="email" type="email" required autocomplete="off"/>
      <label>
        "Their role"
        <select name="role">
          for role in Role.all key role { <option value={role}>{role_title(role)}</option> }
        </select>
      </label>
      <small class="muted">"A plot leader can demote or disable any other, including you."</small>
      <footer>
        <button type="button" on.click={on.close()}>"Cancel"</button>
        <button class="primary">"Invite"</button>
      </footer>
    </form>
  </dialog.Dialog>
}
