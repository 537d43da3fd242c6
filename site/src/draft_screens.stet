// Writing a draft, previewing it and publishing it.
import calls
import drafts as unsaved { Autosave }
import editing { Draft }
import icons { Icon }
import router
import widgets/dialog
import widgets/toasts
import ../../share/direction
import ../../src/content { Content }
import ../../src/drafts
import ../../src/groups { Group }
import ./content_fields { AudienceFields, EditorButtons, WordingFields }
import ./labels { audience_label, DueBadge }
import ./layout { Shell }

// This and EditDraftScreen share their parts, but not the form, in whose own markup Stet needs the
// Autosave. One form for both would edit a `Content?`, which a device stores in another shape.
view NewDraftScreen() at "/publishing/new" in Shell {
  live all_groups = await Server.groups.list()
  var draft = Draft<Content>.blank()

  <title>"New announcement"</title>
  <h1>"New announcement"</h1>
  <form
    class="editor"
    edits={edit @draft}
    key={1}
    on.submit={
      id = await Server.drafts.add(form)
      router.replace("/publishing/{id}/preview")
    }
  >
    <div class="stack"><Autosave name="draft"/><WordingFields draft={edit @draft}/></div>
    <AudienceAndButtons draft={edit @draft} all_groups={@all_groups}/>
  </form>
}

view EditDraftScreen(id: Text) at "/publishing/{id}/edit" in Shell {
  live preview = await Server.drafts.preview(id)
  live all_groups = await Server.groups.list()
  var draft = Draft.of(@preview.draft.content)

  <title>"Edit draft"</title>
  <h1>"Edit draft"</h1>
  <form
    class="editor"
    edits={edit @draft}
    key={id}
    on.submit={
      await Server.drafts.update(id, form)
      router.push("/publishing/{id}/preview")
    }
  >
    <div class="stack"><Autosave name="draft"/><WordingFields draft={edit @draft}/></div>
    <AudienceAndButtons draft={edit @draft} all_groups={@all_groups}/>
  </form>
}

view AudienceAndButtons(edit draft: Draft<Content>, all_groups: [Group]) {
  <AudienceFields draft={edit @draft} all_groups={all_groups}/>
  <EditorButtons label="Save and preview" cancel_to="/publishing"/>
}

view PreviewScreen(id: Text) at "/publishing/{id}/preview" in Shell {
  live preview = await Server.drafts.preview(id)
  live written = @preview.draft.content
  live decision = calls.deciding_on(@preview.draft)

  fn publish() {
    published = await Server.drafts.publish(@decision.seen)
    toasts.show("It's on the board.", kind: :success)
    router.replace("/publishing/{published}/report")
  }

  fn delete() {
    if await dialog.confirm("Delete this draft?", accept: "Delete it", is_destructive: true) {
      await Server.drafts.delete(@decision.seen)
      router.replace("/publishing?shelf=drafts")
    }
  }

  <title>"Draft: {direction.isolated(@written.title)}"</title>
  <article class="stack reading">
    <hgroup>
      <h1 dir="auto">{@written.title}</h1><p>"This is a draft, which only you can see."</p>
    </hgroup>
    <div class="row">
      <span class="audience"><Icon name={icons.users}/>{audience_label(@preview.audience)}</span>
      <DueBadge due={@written.due}/>
      if @written.due is not none {
        <span class="badge">"{@written.newcomer_days.with_noun("day", "days")} for newcomers"</span>
      }
    </div>
    <div class="wording lines">{@written.body}</div>
    <div class="card row">
      <button class="primary" on.click={await publish()}>
        "Publish to {@preview.reach.with_noun("person", "people")}"
      </button>
      <a class="button" href="/publishing/{id}/edit">"Edit"</a>
      <button class="ghost end" on.click={await delete()}>"Delete"</button>
    </div>
  </article>
}
