// The fields and buttons for writing an announcement, and for revising one.
import editing { Draft }
import icons { Icon }
import router
import text_search
import unicode
import widgets/combobox { MultiSelect, Option }
import ../../src/audience { Audience }
import ../../src/content { Content }
import ../../src/groups { AudienceNames, Group, GroupKind }
import ../../src/reports
import ./labels { audience_label }
import ./layout { Field }
import ./quoting_notices { QuotingNotices }

pub view WordingFields(edit draft: Draft<Content>) {
  <Field label="Title" value={edit @draft.title} required autocomplete="off" dir="auto"/>
  <div>
    <label>"Text" <textarea value={edit @draft.body} required dir="auto"></textarea></label>
  </div>
  <QuotingNotices class="stack"/>
}

pub view AudienceFields(edit draft: Draft<Content>, all_groups: [Group]) {
  live addressed = @draft.audience.value() else Audience {}
  live reach = Server.reports.reach(@addressed)
  live names = AudienceNames {
    departments: @addressed.departments.map(id => name_of(all_groups, id)),
    locations: @addressed.locations.map(id => name_of(all_groups, id)),
  }

  <div class="card stack">
    <h2>"Who must read it"</h2>
    <GroupPicker
      label="Departments"
      kind={:department}
      all_groups={all_groups}
      picked={edit @draft.audience.departments}
    />
    <GroupPicker
      label="Locations"
      kind={:location}
      all_groups={all_groups}
      picked={edit @draft.audience.locations}
    />
    <p class="audience reach" role="status" class.warning={@reach == 0}>
      <Icon name={icons.users}/>
      <span>
        {audience_label(@names)}
        if @reach is some(count) { ": {count.with_noun("person", "people")} today" }
      </span>
    </p>
    <Field label="Due date (optional)" type="date" value={edit @draft.due}/>
    <Field
      label="Days for newcomers"
      inputmode="numeric"
      value={edit @draft.newcomer_days}
      aria-describedby="newcomer-hint"
    />
    <small id="newcomer-hint" class="muted">
      "If there's a due date, anyone who joins the audience later gets at least this long."
    </small>
  </div>
}

// Cancel empties the form first, or else what was typed would be back when it's next opened.
pub view EditorButtons(label: Str, cancel_to: Href) {
  <div class="row">
    <button class="primary">{label}</button>
    <button
      type="button"
      on.click={
        form.reset()
        router.push(cancel_to)
      }
    >
      "Cancel"
    </button>
  </div>
}

// An empty picker means everyone, so a name that's typed but not picked stops the form. Enter only
// picks here, and never publishes.
view GroupPicker(label: Str, kind: GroupKind, all_groups: [Group], edit picked: Draft<List<Text>>) {
  var search = ""
  live ids = @picked.value() else []
  live options = options_for(@search, all_groups.filter(group => group.kind == kind), @ids)

  <div
    class="picker"
    on.keydown={if event.key == "Enter" and event.in_text_field { event.prevent_default() }}
  >
    <label for="pick-{kind.name}">{label}</label>
    <MultiSelect
      id="pick-{kind.name}"
      placeholder={if @ids.is_empty() { "Every {kind.name}" }}
      chosen={@ids.map(id => Option { value: id, label: name_of(all_groups, id) })}
      options={@options}
      form-part={edit @picked}
      form-problem={
        if not @search.is_blank() { "Pick a {kind.name} from the list, or clear this." }
      }
      on.search={@search = value}
      on.change={@picked.set(value.map(option => option.value).filter(id => id != no_group))}
    />
  </div>
}

const no_group = ""

// Enter picks the first option, so a whole name goes before those that only contain it. The list
// leaves out what's already picked, so that name's place is then held by an option for no group.
fn options_for(typed: Str, groups: [Group], picked_ids: [Text]) -> List<Option> {
  wanted = unicode.name_key(typed)
  var options = List<Option>()
  for group in groups {
    option = Option { value: group.id, label: group.name }
    if unicode.name_key(group.name) != wanted {
      if text_search.contains(group.name, typed) { options.push(option) }
    } else if picked_ids.has(group.id) {
      options.insert(0, Option { value: no_group, label: "{group.name} (already picked)" })
    } else {
      options.insert(0, option)
    }
  }

  options
}

fn name_of(all_groups: [Group], id: Str) -> Text {
  all_groups.first_where(group => group.id == id)?.name else "(removed)"
}
