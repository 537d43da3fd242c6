// What has to hold in each of the three forms that write an announcement.
import test_tabs { BrowserTab, css }
import server/scenarios
import ./audience { Audience }
import ./company { Company, policy }
import ./content { Content }
import ./drafts
import ./main { play }
import ./publishing

with scenarios

table Editor  | button: Str {
  new_draft   | "Save and preview"
  saved_draft | "Save and preview"
  revision    | "Publish revision"
}

// `id` is that of the draft or the announcement, and is empty for a new draft.
data Form { editor: Editor, id: Text, address: Text }

fn Form.new(firm: Company, editor: Editor) -> Form {
  match editor {
    :new_draft => Form { editor, id: "", address: "/publishing/new" }
    :saved_draft => {
      id = firm.admin.send(Server.drafts.add(policy("Parking")))
      Form { editor, id, address: "/publishing/{id}/edit" }
    }
    :revision => {
      id = firm.publish(policy("Parking"))
      Form { editor, id, address: "/publishing/{id}/revise" }
    }
  }
}

fn Form.write(self, tab: BrowserTab, title: Str) {
  tab.type("Title", title)
  tab.type("Text", "Walk.")
  if @editor == :revision { tab.click(css("input[value=minor]")) }
}

// Returns what the form has saved under this title.
fn Form.saved(self, firm: Company, title: Str) -> Content? {
  found: List<Content> = if @editor == :revision {
    [firm.admin.send(Server.publishing.current(@id))]
  } else {
    firm.admin.send(Server.drafts.mine()).map(it => it.draft.content)
  }

  copy found.first_where(it => it.title == title)
}

const key_runs: [Str] = ["", "tab", "escape", "escape enter", "enter", "enter enter"]

test "only the button saves, and only once every name in a picker has been picked" with test_tabs {
  set_time_limit(5m)
  play(() => {
    (firm, editor) = (Company(), each(Editor.all))
    tab = firm.admin.open_tab("/")
    entries = [
      ("Departments", "Ware", some(Audience { departments: [firm.warehouse] })),
      ("Departments", "Wharehouse", none),
      ("Locations", "York", some(Audience { locations: [firm.york] })),
    ]

    for (picker, typed, meant) in entries {
      for keys in key_runs {
        (form, title) = (Form(firm, editor), "{typed} [{keys}]")
        tab.visit(form.address)
        form.write(tab, title)
        tab.type(picker, typed)
        for key in keys.split(' ') {
          if not key.is_empty() { tab.press(key) }
        }

        expect form.saved(firm, title) is none

        tab.click(editor.button)
        picked = if keys.starts_with("enter") { meant } else { none }
        expect form.saved(firm, title)?.audience == picked
        if picked is not none { continue }

        expect tab.has_text(css(".field-error"), "from the list")
        tab.type(picker, "")
        tab.click(editor.button)
        expect form.saved(firm, title)?.audience == Audience {}
      }
    }
  })
}
