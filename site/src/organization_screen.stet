// The administrator's lists of departments and locations.
import calls
import editing { Draft }
import ../../src/groups { Group, GroupKind }
import ./layout { Shell }

view OrganizationScreen() at "/organization" in Shell {
  live all_groups = await Server.groups.list()

  <title>"Organization"</title>
  <hgroup>
    <h1>"Organization"</h1>
    <p>
      "Everyone works in one department at one location, and announcements are addressed to these."
    </p>
  </hgroup>
  <div class="columns">
    <GroupList heading="Departments" kind={:department} all_groups={@all_groups}/>
    <GroupList heading="Locations" kind={:location} all_groups={@all_groups}/>
  </div>
}

view GroupList(heading: Str, kind: GroupKind, all_groups: [Group]) {
  live listed = all_groups.filter(group => group.kind == kind)

  <section class="stack">
    <h2>{heading}</h2>
    <form
      class="row"
      key={kind}
      on.submit={
        _ = await Server.groups.add(kind, form)
        form.reset()
      }
    >
      <div>
        <input name="name" aria-label="New {kind.name}" placeholder="New {kind.name}" required/>
      </div>
      <button aria-label="Add {kind.name}">"Add"</button>
    </form>
    if @listed.is_empty() { <p class="empty">"No {kind.name}s yet."</p> }
    <ul class="list">
      for group in @listed { <GroupRow group={group}/> }
    </ul>
  </section>
}

view GroupRow(group: Group) {
  live decision = calls.deciding_on(group)
  var is_renaming = false

  <li tabindex="-1">
    if @is_renaming {
      <RenameForm group={group} on.close={@is_renaming = false}/>
    } else {
      <div><strong>{group.name}</strong></div>
      <button class="ghost small" aria-label="Rename {group.name}" on.click={@is_renaming = true}>
        "Rename"
      </button>
      <button
        class="ghost small"
        aria-label="Remove {group.name}"
        on.click={await Server.groups.remove(@decision.seen)}
      >
        "Remove"
      </button>
    }
  </li>
}

view RenameForm(group: Group, on.close) {
  var draft = Draft.of(group.name)

  <form
    class="row"
    edits={edit @draft}
    key={group.id}
    on.submit={
      await Server.groups.rename(group.id, form)
      on.close()
    }
  >
    <div><input aria-label="Name" value={edit @draft} required autofocus/></div>
    <button class="primary">"Save"</button>
    <button type="button" on.click={on.close()}>"Cancel"</button>
  </form>
}
