// The managers' list of accounts. For anyone else the query is refused, and they get the error
// page.
import calls { Seen }
import editing { Draft }
import icons { Icon }
import extra/data_table
import widgets/dialog
import widgets/menus
import widgets/toasts
import ../../src/account { UserName }
import ../../src/people { Access, Person }
import ../../src/roles { Role }
import ./layout { Field, Shell }

view PeopleScreen() at "/people" in Shell {
  live everyone = await Server.people.list()
  live waiting = @everyone.count(person => person.role == :newcomer and not person.is_disabled)
  var renaming_id: Text? = none
  live columns = [
    data_table.column("name", "Name"),
    data_table.column("email", "Email"),
    data_table.column("role", "Role"),
    data_table.actions_column("Change", width: 88),
  ]
  live table = data_table.table(
    @everyone,
    person => person.id,
    @columns,
    default_sort: "role",
    is_paged: false,
  )

  <title>"People"</title>
  <header><h1>"People"</h1></header>
  if @waiting > 0 {
    <p class="alert warning">
      "{@waiting.with_noun("newcomer is", "newcomers are")} waiting for a role."
    </p>
  }
  <div class="columns">
    <div class="wide">
      <data_table.Table table={@table} label="People">
        view cell(person, field) {
          match field {
            "email" => <div class="address">{person.email}</div>
            "role" => <RoleBadges person={person}/>
            "actions" => <span class="changes">
              <button
                class="ghost icon"
                aria-label="Rename {person.email}"
                data-tip="Change the name"
                on.click={@renaming_id = person.id}
              >
                <Icon name={icons.pencil}/>
              </button>
              if person.may_change_access { <PersonMenu person={person}/> }
            </span>
            else => "{@table.cell_text(person, field)}"
          }
        }
      </data_table.Table>
    </div>
    <InviteForm/>
  </div>
  if @everyone.first_where(person => @renaming_id == person.id) is some(person) {
    <NameDialog person={person} on.close={@renaming_id = none}/>
  }
}

view RoleBadges(person: Person) {
  <span class="row">
    <span class="badge" class.warning={person.role == :newcomer}>{person.role.label}</span>
    if person.is_invited { <small class="muted">"Invited"</small> }
    if person.is_disabled { <small class="danger">"Disabled"</small> }
  </span>
}

view PersonMenu(person: Person) {
  <menus.Menu class="ghost icon" aria-label="Change {person.email}">
    view label() { <Icon name={icons.ellipsis}/> }
    <MenuItems person={person}/>
  </menus.Menu>
}

// This appears when the menu opens, and goes by the person as they were then. So no item shifts
// under the pointer, and the server can tell that a press is out of date.
view MenuItems(person: Person) {
  var opened = person

  // allow(unchecked-edit): no refresh changes `opened`.
  live seen =
    Seen.of(Access { id: @opened.id, role: @opened.role, is_disabled: @opened.is_disabled })

  for role in Role.all if role != @opened.role and role != :newcomer key role {
    <menus.MenuItem on.click={await Server.people.set_role(@seen, role)}>
      "Make {role.name}"
    </menus.MenuItem>
  }
  <menus.MenuItem on.click={await Server.people.set_disabled(@seen, not @opened.is_disabled)}>
    if @opened.is_disabled { "Enable" } else { "Disable" }
  </menus.MenuItem>
  if @opened.is_invited {
    <menus.MenuItem on.click={await Server.people.withdraw(@seen)}>
      "Withdraw the invitation"
    </menus.MenuItem>
  }
}

view NameDialog(person: Person, on.close) {
  live name: UserName = person.name
  var draft = Draft.of(@name)

  <dialog.AlertDialog aria-label="Change the name" on.close={on.close()}>
    <form
      edits={edit @draft}
      key={person.id}
      on.submit={
        await Server.people.rename(person.id, form)
        on.close()
      }
    >
      <h2>"Change the name"</h2>
      <Field label="Name" value={edit @draft} required autofocus autocomplete="off"/>
      <p class="muted hint">"This is shown on all the work of {person.email}, past work too."</p>
      <footer>
        <button type="button" on.click={on.close()}>"Cancel"</button>
        <button class="primary">"Save"</button>
      </footer>
    </form>
  </dialog.AlertDialog>
}

view InviteForm() {
  <form
    class="card"
    on.submit={
      await Server.people.invite(form)
      form.reset()
      toasts.show("The invitation is on its way.", kind: :success)
    }
  >
    <h2>"Invite someone"</h2>
    <Field label="Their name" name="name" required autocomplete="off"/>
    <Field label="Their email" name="email" type="email" required autocomplete="off"/>
    <label>
      "Their role"
      <select name="role">
        for role in Role.all if role != :newcomer key role {
          <option value={role}>{role.label}</option>
        }
      </select>
    </label>
    <p class="muted">"A manager can demote or disable any other manager, including you."</p>
    <button class="primary">"Invite"</button>
  </form>
}
