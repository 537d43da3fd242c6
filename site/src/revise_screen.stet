// Where a publisher changes an announcement that's on the board.
import calls { Edit }
import drafts { Autosave }
import editing { Draft }
import router
import widgets/toasts
import ../../share/direction
import ../../src/content { ChangeNote, Content }
import ../../src/groups
import ../../src/publishing
import ../../src/versions { Kind }
import ./audience_watch { audience_watch }
import ./content_fields { AudienceFields, EditorButtons, WordingFields }
import ./layout { Field, Shell }

// This deliberately repeats what Stet's form says of a change that came while it was open, so that
// a press reads the same whether the form or the watch stops it.
const changed_since_opened =
  "That wasn't saved, because this has changed since you opened it. Please check it and try again."

view ReviseScreen(id: Text) at "/publishing/{id}/revise" in Shell {
  live current = await Server.publishing.current(id)
  live all_groups = await Server.groups.list()
  var draft = Draft.of(@current)
  live watch = audience_watch(id, @current.audience)

  // A press takes these steps, and a change of audience stops just one press.
  // 1. The form's handler has the watch warn of any change. That comes before step 2, or else one
  //    change could stop a press there, and the next press at step 3.
  // 2. Stet reads the form, and stops the press if something changed while the form was open.
  // 3. This function stops it if the warning is up.
  // 4. The server refuses it if there's a change that hadn't reached the page.
  fn publish(change: Edit<Content>, kind: Kind?, note: ChangeNote) {
    if @watch.is_warning { fail calls.invalid(changed_since_opened) }
    await Server.publishing.revise(id, change, kind, note) catch refusal {
      if refusal.code == "changed_elsewhere" { @watch.mark_as_told() }
      fail refusal
    }

    @watch.forget_revision()
    toasts.show("The revision is published.", kind: :success)
    router.push("/publishing/{id}/report")
  }

  <title>"Revise {direction.isolated(@current.title)}"</title>
  <h1>"Revise “" <bdi>{@current.title}</bdi> "”"</h1>
  <form
    class="editor"
    edits={edit @draft}
    key={id}
    on.submit={
      @watch.warn_if_changed()
      await publish(form)
    }
    on.reset={@watch.forget_revision()}
  >
    <div class="stack">
      <Autosave name="revision"/>
      <WordingFields draft={edit @draft}/>
      <fieldset name="kind">
        <legend>"What kind of revision is this?"</legend>
        <div class="kinds">
          <KindChoice
            value="minor"
            label="Minor"
            detail="A typo or a clarification. Acknowledgments still count."
          />
          <KindChoice
            value="substantial"
            label="Substantial"
            detail="The meaning has changed. Everyone has to acknowledge it again."
          />
        </div>
      </fieldset>
      <Field
        label="What changed"
        name="note"
        placeholder="One sentence, which readers will see"
        autocomplete="off"
        dir="auto"
        on.input={@watch.follow_note(value)}
      />
    </div>
    <AudienceFields draft={edit @draft} all_groups={@all_groups}/>
    if @watch.is_warning {
      <p class="alert warning readdressed" role="alert">
        "The audience has changed since you began this revision. Check who must read it, and then publish again."
      </p>
    }
    <EditorButtons label="Publish revision" cancel_to="/publishing/{id}/report"/>
  </form>
}

view KindChoice(label: Str, detail: Str, ...input) {
  <label class="card kind">
    <input type="radio" name="kind" .../>
    <span class="titled"><strong>{label}</strong><small>{detail}</small></span>
  </label>
}
