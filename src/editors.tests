// What has to hold in each of the three forms that write an announcement.
import calls { Seen }
import test_tabs { BrowserTab, css }
import unicode
import server/scenarios
import ./audience { Audience }
import ./company { Company, day, policy }
import ./content { Content }
import ./drafts
import ./main { play }
import ./page_helpers { mark_revision, pick_by_enter, sign_in_by_form }
import ./publishing
import ./groups

with scenarios

table Editor  | button: Str {
  new_draft   | "Save and preview"
  saved_draft | "Save and preview"
  revision    | "Publish revision"
}

// `id` is that of the draft or the announcement, and is empty for a new draft.
data Form { editor: Editor, id: Text, address: Text }

fn Form.new(firm: Company, editor: Editor) -> Form {
  match editor {
    :new_draft => Form { editor, id: "", address: "/publishing/new" }
    :saved_draft => {
      id = firm.admin.send(Server.drafts.add(policy("Parking")))
      Form { editor, id, address: "/publishing/{id}/edit" }
    }
    :revision => {
      id = firm.publish(policy("Parking"))
      Form { editor, id, address: "/publishing/{id}/revise" }
    }
  }
}

fn Form.write(self, tab: BrowserTab, title: Str) {
  tab.type("Title", title)
  tab.type("Text", "Walk.")
  if @editor == :revision { mark_revision(tab, :minor) }
}

// Returns what the form has saved under this title.
fn Form.saved(self, firm: Company, title: Str) -> Content? {
  found: List<Content> = if @editor == :revision {
    [firm.admin.send(Server.publishing.current(@id))]
  } else {
    firm.admin.send(Server.drafts.mine()).map(it => it.draft.content)
  }

  copy found.first_where(it => it.title == title)
}

const key_runs: [Str] = ["", "tab", "escape", "escape enter", "enter", "enter enter"]

test "only the button saves, and only once every name in a picker has been picked" with test_tabs {
  set_time_limit(5m)
  play(() => {
    (firm, editor) = (Company(), each(Editor.all))
    tab = firm.admin.open_tab("/")
    entries = [
      ("Departments", "Ware", some(Audience { departments: [firm.warehouse] })),
      ("Departments", "Wharehouse", none),
      ("Locations", "York", some(Audience { locations: [firm.york] })),
    ]

    for (picker, typed, meant) in entries {
      for keys in key_runs {
        (form, title) = (Form(firm, editor), "{typed} [{keys}]")
        tab.visit(form.address)
        form.write(tab, title)
        tab.type(picker, typed)
        for key in keys.split(' ') {
          if not key.is_empty() { tab.press(key) }
        }

        expect form.saved(firm, title) is none

        tab.click(editor.button)
        picked = if keys.starts_with("enter") { meant } else { none }
        expect form.saved(firm, title)?.audience == picked
        if picked is not none { continue }

        expect tab.has_text(css(".field-error"), "from the list")
        tab.type(picker, "")
        tab.click(editor.button)
        expect form.saved(firm, title)?.audience == Audience {}
      }
    }
  })
}

type Interruption = reload | go_back | come_back | close_tab

test "an editor saves all that was entered before an interruption" with test_tabs {
  set_time_limit(5m)
  play(() => {
    firm = Company()
    form = Form(firm, each(Editor.all))
    var tab = firm.admin.open_tab(form.address)
    form.write(tab, "Cycling")
    for (picker, name) in [("Departments", "Sales"), ("Locations", "York")] {
      pick_by_enter(tab, picker, name)
    }

    tab.type("Due date (optional)", "2027-04-01")
    match each(Interruption.all) {
      :reload => tab.reload()
      :go_back => {
        tab.click("Organization")
        tab.back()
      }
      :come_back => {
        tab.click("Organization")
        tab.visit(form.address)
      }
      :close_tab => {
        tab.close()
        tab = firm.admin.open_tab(form.address)
      }
    }

    if form.editor == :revision { mark_revision(tab, :minor) }
    tab.click(form.editor.button)
    audience = Audience { departments: [firm.sales], locations: [firm.york] }
    expect form.saved(firm, "Cycling")
      == Content { title: "Cycling", body: "Walk.", audience, due: day("2027-04-01") }

    tab.visit(form.address)
    expect tab.value("Title") == if form.editor == :new_draft { "" } else { "Cycling" }
    expect not tab.is_visible("Discard")
  })
}

test "what's unsaved doesn't outlast Cancel or signing out" with test_tabs {
  set_time_limit(5m)
  play(() => {
    firm = Company()
    form = Form(firm, each(Editor.all))
    tab = firm.admin.open_tab(form.address)
    form.write(tab, "Layoffs")
    if each(true, false) {
      tab.click("Cancel")
    } else {
      tab.click("Sign out")
      sign_in_by_form(tab, "admin@example.com")
    }

    tab.visit(form.address)
    expect tab.is_visible(form.editor.button) and not tab.screen().contains("Layoffs")
  })
}

test "what's unsaved can still be read if its draft is deleted in another tab" with test_tabs {
  play(() => {
    firm = Company()
    form = Form(firm, :saved_draft)
    tab = firm.admin.open_tab(form.address)
    form.write(tab, "Cycling")
    preview = firm.admin.send(Server.drafts.preview(form.id))
    firm.admin.send(Server.drafts.delete(Seen.of(preview.draft)))
    scenarios.wait(15s)
    expect tab.is_visible("That draft has been published or deleted.")
    expect tab.screen().contains("Cycling") and tab.screen().contains("Walk.")
  })
}

fn picked(tab: BrowserTab) -> Text { Text(tab.texts(css(".reach"))[0].cut(':').0) }

test "a whole name is listed first, and Enter picks nothing else for it" with test_tabs {
  play(() => {
    firm = Company()
    _ = firm.admin.send(Server.groups.add(:location, "New York"))
    _ = firm.admin.send(Server.groups.add(:department, "Inside Sales"))
    tab = firm.admin.open_tab(Form(firm, :revision).address)
    tab.type("Locations", "york")
    expect tab.texts(css("[role=option]")) == ["York", "New York"]
    tab.press("enter")
    expect picked(tab) == "Everyone in York"
    tab.type("Locations", "York")
    expect tab.texts(css("[role=option]")) == ["York (already picked)", "New York"]
    tab.press("enter")
    expect picked(tab) == "Everyone in York" and tab.value("Locations").is_empty()
    tab.type("Locations", "")
    pick_by_enter(tab, "Locations", "New")
    expect picked(tab) == "Everyone in York or New York"

    tab.visit("/publishing/new")
    pick_by_enter(tab, "Departments", "Sales")
    expect picked(tab) == "Sales"
  })
}

// The search finds each of these for another, by a part of its name or by ignoring an accent.
table Place  | spelled: Str    | shouted: Str {
  york       | "York"          | "YORK"
  new_york   | "New York"      | "NEW YORK"
  york_north | "York North"    | "YORK NORTH"
  east       | "East New York" | "EAST NEW YORK"
  plain      | "Zurich"        | "ZURICH"
  accented   | "Zürich"        | "ZÜRICH"
}

type Spelling = exact | lower | upper | padded

test "whole names, however they're typed, pick those places and no others" (
  entries: [(Place, Spelling); 6],
) with test_tabs {
  set_time_limit(5m)
  play(() => {
    firm = Company()
    for place in Place.all {
      if place != :york {
        _ = firm.admin.send(Server.groups.add(:location, place.spelled))
      }
    }

    tab = firm.admin.open_tab("/publishing/new")
    var wanted = List<Text>()
    for (place, spelling) in entries {
      typed: Text = match spelling {
        :exact => place.spelled
        :lower => unicode.lower(place.spelled)
        :upper => place.shouted
        :padded => " {place.spelled} "
      }

      pick_by_enter(tab, "Locations", typed)
      if not wanted.has(place.spelled) { wanted.push(place.spelled) }
      expect picked(tab).replace(" or ", ", ") == "Everyone in {wanted.join(", ")}"
    }
  })
}
