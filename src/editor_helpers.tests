// Lets one test run in each of the three forms that write an announcement.
import test_tabs { BrowserTab }
import ./company { Company, policy }
import ./content { Content }
import ./drafts
import ./page_helpers { mark_revision }
import ./publishing

pub table Editor | button: Str {
  new_draft      | "Save and preview"
  saved_draft    | "Save and preview"
  revision       | "Publish revision"
}

// `id` is that of the draft or the announcement, and is empty for a new draft.
pub data Form { editor: Editor, id: Text, address: Text }

pub fn Form.new(firm: Company, editor: Editor) -> Form {
  match editor {
    :new_draft => Form { editor, id: "", address: "/publishing/new" }
    :saved_draft => {
      id = firm.admin.send(Server.drafts.add(policy("Parking")))
      Form { editor, id, address: "/publishing/{id}/edit" }
    }
    :revision => {
      id = firm.publish(policy("Parking"))
      Form { editor, id, address: "/publishing/{id}/revise" }
    }
  }
}

pub fn Form.write(self, tab: BrowserTab, title: Str) {
  tab.type("Title", title)
  tab.type("Text", "Walk.")
  if @editor == :revision { mark_revision(tab, :minor) }
}

// Returns what the form has saved under this title.
pub fn Form.saved(self, firm: Company, title: Str) -> Content? {
  found: List<Content> = if @editor == :revision {
    [firm.admin.send(Server.publishing.current(@id))]
  } else {
    firm.admin.send(Server.drafts.mine()).map(it => it.draft.content)
  }

  copy found.first_where(it => it.title == title)
}
