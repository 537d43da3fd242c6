// Where a publisher changes an announcement that's on the board.
import calls { Edit }
import drafts { Autosave }
import editing { Draft }
import router
import widgets/toasts
import ../../share/direction
import ../../src/content { ChangeNote, Content }
import ../../src/groups
import ../../src/publishing
import ../../src/versions { Kind }
import ./audience_watch { audience_watch }
import ./content_fields { AudienceFields, EditorButtons, WordingFields }
import ./layout { Field, Shell }

view ReviseScreen(id: Text) at "/publishing/{id}/revise" in Shell {
  live current = await Server.publishing.current(id)
  live all_groups = await Server.groups.list()
  var draft = Draft.of(@current)
  var has_note = false
  var is_warned = false
  live watch = audience_watch(id, @current.audience, @has_note)

  fn finish() {
    @has_note = false
    @is_warned = false
    @watch.finish()
  }

  fn publish(is_stopped: Bool, change: Edit<Content>, kind: Kind?, note: ChangeNote) {
    if is_stopped {
      fail calls.invalid(
        "That wasn't saved, because this has changed since you opened it. Please check it and try again."
      )
    }

    await Server.publishing.revise(id, change, kind, note) catch refusal {
      // The server has told them of a change that hadn't reached the page.
      if refusal.code == "changed_elsewhere" { @watch.accept() }
      fail refusal
    }

    finish()
    toasts.show("The revision is published.", kind: :success)
    router.push("/publishing/{id}/report")
  }

  <title>"Revise {direction.isolated(@current.title)}"</title>
  <h1>"Revise “" <bdi>{@current.title}</bdi> "”"</h1>
  <form
    class="editor"
    edits={edit @draft}
    key={id}
    on.submit={
      // This comes first, since reading the form may stop the press too, and once is enough.
      @is_warned = @watch.has_changed
      if @is_warned { @watch.accept() }
      await publish(@is_warned, form)
    }
    on.reset={finish()}
  >
    <div class="stack">
      <Autosave name="revision"/>
      <WordingFields draft={edit @draft}/>
      <fieldset name="kind">
        <legend>"What kind of revision is this?"</legend>
        <div class="kinds">
          <KindChoice
            value="minor"
            label="Minor"
            detail="A typo or a clarification. Acknowledgments still count."
          />
          <KindChoice
            value="substantial"
            label="Substantial"
            detail="The meaning has changed. Everyone has to acknowledge it again."
          />
        </div>
      </fieldset>
      <Field
        label="What changed"
        name="note"
        placeholder="One sentence, which readers will see"
        autocomplete="off"
        dir="auto"
        on.input={@has_note = not value.is_blank()}
      />
    </div>
    <AudienceFields draft={edit @draft} all_groups={@all_groups}/>
    if @is_warned {
      <p class="alert warning readdressed" role="alert">
        "The audience has changed since you began this revision. Check who must read it, and then publish again."
      </p>
    }
    <EditorButtons label="Publish revision" cancel_to="/publishing/{id}/report"/>
  </form>
}

view KindChoice(label: Str, detail: Str, ...input) {
  <label class="card kind">
    <input type="radio" name="kind" .../>
    <span class="titled"><strong>{label}</strong><small>{detail}</small></span>
  </label>
}
