// Revising an announcement through the page.
import test_tabs { BrowserTab, css }
import server/scenarios
import ./board
import ./company { Company, hired, policy }
import ./main { play }
import ./page_helpers { mark_revision }

with scenarios

test "a publisher has to mark a revision, and that decides who owes it" with test_tabs {
  play(() => {
    (ann, id) = (hired("ann"), Company().publish(policy("Parking")))
    ann.acknowledge(id, 1)
    tab = hired("pat", :publisher).open_tab("/publishing/{id}/report")
    tab.click("Revise")
    tab.type("Text", "Park in the North Lot.")
    tab.click("Publish revision")
    expect tab.is_visible("Mark this revision as minor or substantial.")
    mark_revision(tab, :minor)
    tab.click("Publish revision")
    expect tab.texts(css(".stats dd")) == ["2", "1", "1", "0", "50%"]

    tab.click("Revise")
    tab.type("Text", "Walk.")
    expect tab.count(css("input:checked")) == 0
    mark_revision(tab, :substantial)
    tab.click("Publish revision")
    expect tab.is_visible("Tell people why they're being asked again.")
    tab.type("What changed", "The lot has closed.")
    tab.type("Due date (optional)", "2027-01-01")
    tab.click("Publish revision")
    expect tab.is_visible("That day has passed. Choose a later one, or none.")
    tab.type("Due date (optional)", "2027-03-09")
    tab.click("Publish revision")
    expect tab.texts(css(".stats dd")) == ["2", "0", "2", "0", "0%"]
      and tab.is_visible("Due Mar 9, 2027")
    expect ann.client.send(Server.board.reading(id)).current.author == "pat"
  })
}

test "a minor revision doesn't quietly undo a colleague's substantial one" with test_tabs {
  play(() => {
    firm = Company()
    id = firm.publish(policy("Parking"))
    tab = hired("pat", :publisher).open_tab("/publishing/{id}/revise")
    tab.type("Text", "Park in the North Lot.")
    mark_revision(tab, :minor)
    firm.revise(id, :substantial, "Walk.")
    if each(false, true) {
      tab.reload()
      mark_revision(tab, :minor)
    }

    tab.click("Publish revision")
    expect tab.has_text(css("form"), "while you were editing")
    expect firm.admin.send(Server.board.reading(id)).current.body == "Walk."
  })
}

test "a revision's refusal is by its button, and all on the screen" with test_tabs {
  set_time_limit(2m)
  play(() => {
    firm = Company()
    id = firm.publish(policy("Parking"))
    tab = firm.admin.open_tab("/publishing/{id}/revise")
    (width, height) = each((1280, 760), (1280, 600), (390, 700))
    tab.resize(width, height)
    tab.type("Days for newcomers", "7")
    firm.set_archived(id, true)
    tab.click("Publish revision")
    expect tab.has_text(css(".form-error"), "has been archived")
    (refusal, button) = (tab.bounding_box(css(".form-error")), tab.bounding_box("Publish revision"))
    expect refusal.x == button.x and 0.0 <= refusal.y - (button.y + button.height) <= 16.0
    expect button.y >= 0.0 and refusal.y + refusal.height <= F64(height)
    expect refusal.x + refusal.width <= F64(width)
  })
}

test "a title, a text and a note are each taken up to their limit, in characters" with test_tabs {
  set_time_limit(5m)
  play(() => {
    (firm, pat) = (Company(), hired("pat", :publisher))
    id = firm.publish(policy("Parking"))
    limits = [
      ("Title", 120, "Enter a title of up to 120 characters."),
      ("Text", 20_000, "Enter a text of up to 20,000 characters."),
      ("What changed", 300, "Keep this to 300 characters."),
    ]

    tab = pat.open_tab("/publishing/{id}/report")
    for (field, limit, _) in limits { revise_with_pins(tab, field, limit) }
    newest = pat.client.send(Server.board.reading(id)).current
    expect newest.number == 4
    expect [newest.title, newest.body, newest.note] == limits.map(it => "📌".repeat(it.1))

    for (field, limit, refusal) in limits {
      revise_with_pins(tab, field, limit + 1)
      expect tab.texts(css(".field-error")) == [refusal]
      tab.click("Cancel")
    }

    expect pat.versions_of(id) == [1, 2, 3, 4]
  })
}

// A pin takes four bytes, and two of JavaScript's characters.
fn revise_with_pins(report: BrowserTab, field: Str, count: Int) {
  report.click("Revise")
  report.type(field, "")
  report.paste(field, "📌".repeat(count))
  mark_revision(report, :minor)
  report.click("Publish revision")
}
