// Where a publisher changes an announcement that's on the board.
import drafts { Autosave }
import editing { Draft }
import router
import widgets/toasts
import ../../src/groups
import ../../src/publishing
import ./content_fields { AudienceFields, WordingFields }
import ./layout { Field, Shell }

view ReviseScreen(id: Text) at "/publishing/{id}/revise" in Shell {
  live current = await Server.publishing.current(id)
  live all_groups = await Server.groups.list()
  var draft = Draft.of(@current)

  <title>"Revise {@current.title}"</title>
  <h1>"Revise “{@current.title}”"</h1>
  <form
    class="editor"
    edits={edit @draft}
    key={id}
    on.submit={
      await Server.publishing.revise(id, form)
      toasts.show("The revision is published.", kind: :success)
      router.push("/publishing/{id}/report")
    }
  >
    <div class="stack">
      <Autosave name="revision"/>
      <WordingFields draft={edit @draft}/>
      <fieldset name="kind">
        <legend>"What kind of revision is this?"</legend>
        <div class="kinds">
          <KindChoice
            value="minor"
            label="Minor"
            detail="A typo or a clarification. Acknowledgments still count."
          />
          <KindChoice
            value="substantial"
            label="Substantial"
            detail="The meaning has changed. Everyone has to acknowledge it again."
          />
        </div>
      </fieldset>
      <Field
        label="What changed"
        name="note"
        placeholder="One sentence, which readers will see"
        autocomplete="off"
      />
    </div>
    <AudienceFields draft={edit @draft} all_groups={@all_groups}/>
    <div class="row">
      <button class="primary">"Publish revision"</button>
      <button
        type="button"
        on.click={
          form.reset()
          router.push("/publishing/{id}/report")
        }
      >
        "Cancel"
      </button>
    </div>
  </form>
}

view KindChoice(label: Str, detail: Str, ...input) {
  <label class="card kind">
    <input type="radio" name="kind" .../>
    <span class="titled"><strong>{label}</strong><small>{detail}</small></span>
  </label>
}
