// The controllers' list of accounts. For anyone else the query is refused, and they get the error
// page.
import avatar { Avatar }
import widgets/dialog
import widgets/toasts
import ../../src/account
import ../../src/people { Person }
import ../../src/roles { Role }
import ./layout { Field, Shell }

view PeopleScreen() at "/people" in Shell {
  live everyone = await Server.people.list()
  live is_admin = await Server.account.is_admin()

  <title>"People"</title>
  <main class="flow">
    <header>
      <hgroup>
        <h1>"People"</h1>
        <p>"Anyone here can play in a drill. Controllers and admins can also run one."</p>
      </hgroup>
    </header>
    <div class="columns">
      <div class="wide card">
        <ul class="list">
          for person in @everyone { <PersonRow person={person} is_admin={@is_admin}/> }
        </ul>
      </div>
      <div><InviteForm is_admin={@is_admin}/></div>
    </div>
  </main>
}

view InviteForm(is_admin: Bool) {
  <form
    class="card"
    on.submit={
      await Server.people.invite(form)
      form.reset()
      toasts.show("The invitation is on its way.", kind: :success)
    }
  >
    <h2>"Invite someone"</h2>
    <Field label="Their name" name="name" required autocomplete="off"/>
    <Field label="Their email" name="email" type="email" required autocomplete="off"/>
    <label>
      "Their role"
      <select name="role">
        for role in Role.all.filter(it => is_admin or it is :member) key role {
          <option value={role}>{role.name}</option>
        }
      </select>
    </label>
    if is_admin {
      <p class="muted">"An admin can demote or disable any other admin, including you."</p>
    }
    <button class="primary">"Invite"</button>
  </form>
}

view PersonRow(person: Person, is_admin: Bool) {
  <li tabindex="-1">
    <Avatar name={person.name}/>
    <div>
      {person.name}
      " "
      if person.role is not :member { <span class="badge primary">{person.role.name}</span> }
      if person.is_invited { <span class="badge">"invited"</span> }
      if person.is_disabled { <span class="badge danger">"disabled"</span> }
      <small>{person.email}</small>
    </div>
    if person.may_change {
      <span class="row"><PersonButtons person={person} is_admin={is_admin}/></span>
    }
  </li>
}

view PersonButtons(person: Person, is_admin: Bool) {
  for role in Role.all.filter(it => is_admin and it != person.role) key role {
    <button
      class="ghost small"
      aria-label="Make {person.email} {role.name}"
      on.click={await Server.people.set_role(person.id, role)}
    >
      "Make {role.name}"
    </button>
  }

  verb = if person.is_disabled { "Enable" } else { "Disable" }

  <button
    class="small"
    aria-label="{verb} {person.email}"
    on.click={
      if person.is_disabled {
        await Server.people.set_disabled(person.id, false)
      } else if await confirm_disabling(person.name) {
        await Server.people.set_disabled(person.id, true)
      }
    }
  >
    {verb}
  </button>
  if person.is_invited {
    <button
      class="small"
      aria-label="Delete {person.email}"
      on.click={await Server.people.withdraw(person.id)}
    >
      "Delete"
    </button>
  }
}

fn confirm_disabling(name: Str) -> Bool {
  detail = "They'll be signed out, and any drill that they're running will end."
  await dialog.confirm(
    "Disable {name}?",
    detail: detail,
    accept: "Disable account",
    is_destructive: true,
  )
}
