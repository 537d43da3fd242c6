// What an editor keeps on the device until it's saved, and what erases that.
import calls { Seen }
import test_tabs { css }
import server/scenarios
import ./audience { Audience }
import ./company { Company, day, hired }
import ./content { Content }
import ./drafts
import ./editor_helpers { Editor, Form }
import ./main { play }
import ./page_helpers { mark_revision, pick_by_click, pick_by_enter, sign_in_by_form }

with scenarios

test "a half-written announcement is still there after a reload" with test_tabs {
  play(() => {
    tab = Company().admin.open_tab("/publishing/new")
    tab.type("Text", "The warehouse is closing.")
    pick_by_click(tab, "Departments", "Warehouse")
    tab.reload()
    expect tab.value("Text") == "The warehouse is closing."
    expect tab.texts(css(".reach")) == ["Warehouse: 0 people today"]
  })
}

type Interruption = reload | go_back | come_back | close_tab

test "an editor saves all that was entered before an interruption" with test_tabs {
  set_time_limit(5m)
  play(() => {
    firm = Company()
    form = Form(firm, each(Editor.all))
    var tab = firm.admin.open_tab(form.address)
    form.write(tab, "Cycling")
    for (picker, name) in [("Departments", "Sales"), ("Locations", "York")] {
      pick_by_enter(tab, picker, name)
    }

    tab.type("Due date (optional)", "2027-04-01")
    match each(Interruption.all) {
      :reload => tab.reload()
      :go_back => {
        tab.click("Organization")
        tab.back()
      }
      :come_back => {
        tab.click("Organization")
        tab.visit(form.address)
      }
      :close_tab => {
        tab.close()
        tab = firm.admin.open_tab(form.address)
      }
    }

    if form.editor == :revision { mark_revision(tab, :minor) }
    tab.click(form.editor.button)
    audience = Audience { departments: [firm.sales], locations: [firm.york] }
    expect form.saved(firm, "Cycling")
      == Content { title: "Cycling", body: "Walk.", audience, due: day("2027-04-01") }

    tab.visit(form.address)
    expect tab.value("Title") == if form.editor == :new_draft { "" } else { "Cycling" }
    expect not tab.is_visible("Discard")
  })
}

test "what's unsaved doesn't outlast Cancel or signing out" with test_tabs {
  set_time_limit(5m)
  play(() => {
    firm = Company()
    form = Form(firm, each(Editor.all))
    tab = firm.admin.open_tab(form.address)
    form.write(tab, "Layoffs")
    if each(true, false) {
      tab.click("Cancel")
    } else {
      tab.click("Sign out")
      sign_in_by_form(tab, "admin@example.com")
    }

    tab.visit(form.address)
    expect tab.is_visible(form.editor.button) and not tab.screen().contains("Layoffs")
  })
}

test "Cancel leads back from a draft or a revision, and leaves its text as it was" with test_tabs {
  set_time_limit(2m)
  play(() => {
    (firm, pat) = (Company(), hired("pat", :publisher))
    tea = Content { title: "Tea", body: "At 4." }
    (draft, id) = (pat.client.send(Server.drafts.add(tea)), firm.publish(tea))
    (editor, destination) = each<(Text, Text)>(
      ("/publishing/new", "/publishing"),
      ("/publishing/{draft}/edit", "/publishing"),
      ("/publishing/{id}/revise", "/publishing/{id}/report"),
    )

    tab = pat.open_tab(editor)
    tab.type("Text", "At 5.")
    tab.click("Cancel")
    expect tab.address() == destination
    expect pat.client.send(Server.drafts.mine()).map(it => it.draft.content) == [tea]
    expect firm.current(id) == tea
  })
}

test "what's unsaved can still be read if its draft is deleted in another tab" with test_tabs {
  play(() => {
    firm = Company()
    form = Form(firm, :saved_draft)
    tab = firm.admin.open_tab(form.address)
    form.write(tab, "Cycling")
    preview = firm.admin.send(Server.drafts.preview(form.id))
    firm.admin.send(Server.drafts.delete(Seen.of(preview.draft)))
    scenarios.wait(15s)
    expect tab.is_visible("That draft has been published or deleted.")
    expect tab.screen().contains("Cycling") and tab.screen().contains("Walk.")
  })
}
