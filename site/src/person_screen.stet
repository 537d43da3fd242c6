// One person's record, where an administrator transfers them.
import editing { Draft }
import locale
import router
import widgets/dialog
import widgets/toasts
import ../../src/groups { Group }
import ../../src/people { Move, Person }
import ../../src/reports
import ./layout { Field, Shell }
import ./person_fields { GroupOptions, role_label, RoleOptions, status_label }
import ./person_record { PersonRecord }

view PersonScreen(id: Text) at "/people/{id}" in Shell {
  live profile = await Server.people.profile(id)
  live all_groups = await Server.groups.list()
  live record = await Server.reports.record_of(id)
  live person = @profile.person

  <title>{@person.name}</title>
  <hgroup>
    <h1>{@person.name}</h1>
    <p>"{@person.email} · {role_label(@person.role)} · {status_label(@person)}"</p>
  </hgroup>
  <div class="columns">
    <section class="stack">
      <h2>"Where they work"</h2>
      <TransferForm person={@person} all_groups={@all_groups}/>
      <Moves moves={@profile.moves}/>
    </section>
    <section class="stack">
      <h2>"Account"</h2>
      <NameForm person={@person}/>
      if not @person.is_me {
        <RoleForm person={@person}/>
        <div class="row">
          if @person.is_invited and not @person.has_left {
            <InvitationButtons person={@person}/>
          } else {
            <LeavingButton person={@person}/>
          }
        </div>
      }
    </section>
  </div>
  <PersonRecord lines={@record}/>
}

view TransferForm(person: Person, all_groups: [Group]) {
  var draft = Draft.of(person.placement)

  <form
    edits={edit @draft}
    key={person.id}
    on.submit={
      await Server.people.transfer(person.id, form)
      toasts.show("The transfer is recorded.", kind: :success)
    }
  >
    <label>
      "Department"
      <select value={edit @draft.department} required>
        <GroupOptions kind={:department} all_groups={all_groups}/>
      </select>
    </label>
    <label>
      "Location"
      <select value={edit @draft.location} required>
        <GroupOptions kind={:location} all_groups={all_groups}/>
      </select>
    </label>
    <p class="muted">
      "They'll owe the announcements for their new department and location at once."
    </p>
    <div><button class="primary">"Record transfer"</button></div>
  </form>
}

view Moves(moves: [Move]) {
  if moves.is_empty() { return }
  <div class="moves">
    <h3>"History"</h3>
    <ol class="list">
      for i, move in moves key i {
        <li>
          <div>
            <strong>"{move.department}, {move.location}"</strong>
            <small>"Recorded on {locale.moment_date(move.at)} by {move.recorded_by}"</small>
          </div>
        </li>
      }
    </ol>
  </div>
}

view NameForm(person: Person) {
  var draft = Draft.of(person.name)

  <form
    class="row one-field"
    edits={edit @draft}
    key={person.id}
    on.submit={
      await Server.people.rename(person.id, form)
      toasts.show("The name is saved.", kind: :success)
    }
  >
    <Field label="Name" value={edit @draft} required/>
    <button>"Save name"</button>
  </form>
}

view RoleForm(person: Person) {
  var draft = Draft.of(person.role)

  <form
    class="row one-field"
    edits={edit @draft}
    key={person.id}
    on.submit={
      await Server.people.set_role(person.id, form)
      toasts.show("The role is saved.", kind: :success)
    }
  >
    <div><label>"Role" <select value={edit @draft}><RoleOptions/></select></label></div>
    <button>"Save role"</button>
  </form>
  <p class="muted">
    "Publishers write announcements and see who has acknowledged them. Administrators also manage everyone's record, including yours."
  </p>
}

view InvitationButtons(person: Person) {
  fn invite_again() {
    await Server.people.invite_again(person.id)
    toasts.show("The invitation is on its way.", kind: :success)
  }

  <button on.click={await invite_again()}>"Invite again"</button>
  <button
    on.click={
      await Server.people.withdraw(person.id)
      router.push("/people")
    }
  >
    "Withdraw invitation"
  </button>
}

view LeavingButton(person: Person) {
  fn record_leaving() {
    detail =
      "They'll be signed out and taken out of every audience. Their acknowledgments are kept."
    if await dialog.confirm(
      "Has {person.name} left?",
      detail: detail,
      accept: "Yes, they've left",
      is_destructive: true,
    ) {
      await Server.people.set_has_left(person.id, true)
    }
  }

  if person.has_left {
    <button on.click={await Server.people.set_has_left(person.id, false)}>
      "Record their return"
    </button>
  } else {
    <button on.click={await record_leaving()}>"Record their departure"</button>
  }
}
