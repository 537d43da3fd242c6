// Picking an audience's departments and locations, in any of the editors.
import test_tabs { BrowserTab, css }
import unicode
import server/scenarios
import ./audience { Audience }
import ./board
import ./company { Company, hired, policy }
import ./editor_helpers { Editor, Form }
import ./groups
import ./main { play }
import ./page_helpers { mark_revision, pick_by_click, pick_by_enter }

with scenarios

test "the editor spells out and counts the audience as it's chosen" with test_tabs {
  play(() => {
    firm = Company()
    (ann, bo) = (firm.hire("ann", firm.sales, firm.leeds), firm.hire("bo", firm.sales, firm.york))
    _ = firm.hire("cy", firm.warehouse, firm.york)
    tab = firm.admin.open_tab("/publishing/{firm.publish(policy("Parking"))}/revise")
    expect tab.texts(css(".reach")) == ["Everyone: 3 people today"]
    pick_by_click(tab, "Departments", "Sales")
    expect tab.texts(css(".reach")) == ["Sales: 2 people today"]
    pick_by_click(tab, "Locations", "York")
    expect tab.texts(css(".reach")) == ["Sales in York: 1 person today"]
    tab.click("Publish revision")
    expect ann.owed().is_empty() and bo.owed() == ["Parking"]
  })
}

test "a revision doesn't go to everyone because a location was mistyped" with test_tabs {
  play(() => {
    (firm, ann) = (Company(), hired("ann"))
    id = firm.publish(policy("Parking"))
    tab = firm.admin.open_tab("/publishing/{id}/revise")
    tab.type("Text", "The gate's code is 4711.")
    mark_revision(tab, :minor)
    tab.type("Locations", "Yrok")
    if each(true, false) { tab.press("enter") } else { tab.click("Publish revision") }
    expect ann.client.send(Server.board.reading(id)).current.body == "Park in the north lot."
  })
}

const key_runs: [Str] = ["", "tab", "escape", "escape enter", "enter", "enter enter"]

test "only the button saves, and only once every name in a picker has been picked" with test_tabs {
  set_time_limit(5m)
  play(() => {
    (firm, editor) = (Company(), each(Editor.all))
    tab = firm.admin.open_tab("/")
    entries = [
      ("Departments", "Ware", some(Audience { departments: [firm.warehouse] })),
      ("Departments", "Wharehouse", none),
      ("Locations", "York", some(Audience { locations: [firm.york] })),
    ]

    for (picker, typed, meant) in entries {
      for keys in key_runs {
        (form, title) = (Form(firm, editor), "{typed} [{keys}]")
        tab.visit(form.address)
        form.write(tab, title)
        tab.type(picker, typed)
        for key in keys.split(' ') {
          if not key.is_empty() { tab.press(key) }
        }

        expect form.saved(firm, title) is none

        tab.click(editor.button)
        picked = if keys.starts_with("enter") { meant } else { none }
        expect form.saved(firm, title)?.audience == picked
        if picked is not none { continue }

        expect tab.has_text(css(".field-error"), "from the list")
        tab.type(picker, "")
        tab.click(editor.button)
        expect form.saved(firm, title)?.audience == Audience {}
      }
    }
  })
}

fn picked(tab: BrowserTab) -> Text { Text(tab.texts(css(".reach"))[0].cut(':').0) }

test "a whole name is listed first, and Enter picks nothing else for it" with test_tabs {
  play(() => {
    firm = Company()
    _ = firm.admin.send(Server.groups.add(:location, "New York"))
    _ = firm.admin.send(Server.groups.add(:department, "Inside Sales"))
    tab = firm.admin.open_tab(Form(firm, :revision).address)
    tab.type("Locations", "york")
    expect tab.texts(css("[role=option]")) == ["York", "New York"]
    tab.press("enter")
    expect picked(tab) == "Everyone in York"
    tab.type("Locations", "York")
    expect tab.texts(css("[role=option]")) == ["York (already picked)", "New York"]
    tab.press("enter")
    expect picked(tab) == "Everyone in York" and tab.value("Locations").is_empty()
    tab.type("Locations", "")
    pick_by_enter(tab, "Locations", "New")
    expect picked(tab) == "Everyone in York or New York"

    tab.visit("/publishing/new")
    pick_by_enter(tab, "Departments", "Sales")
    expect picked(tab) == "Sales"
  })
}

// The search finds each of these for another, by a part of its name or by ignoring an accent.
table Place  | spelled: Str    | shouted: Str {
  york       | "York"          | "YORK"
  new_york   | "New York"      | "NEW YORK"
  york_north | "York North"    | "YORK NORTH"
  east       | "East New York" | "EAST NEW YORK"
  plain      | "Zurich"        | "ZURICH"
  accented   | "Zürich"        | "ZÜRICH"
}

type Spelling = exact | lower | upper | padded

test "whole names, however they're typed, pick those places and no others" (
  entries: [(Place, Spelling); 6],
) with test_tabs {
  set_time_limit(5m)
  play(() => {
    firm = Company()
    for place in Place.all {
      if place != :york {
        _ = firm.admin.send(Server.groups.add(:location, place.spelled))
      }
    }

    tab = firm.admin.open_tab("/publishing/new")
    var wanted = List<Text>()
    for (place, spelling) in entries {
      typed: Text = match spelling {
        :exact => place.spelled
        :lower => unicode.lower(place.spelled)
        :upper => place.shouted
        :padded => " {place.spelled} "
      }

      pick_by_enter(tab, "Locations", typed)
      if not wanted.has(place.spelled) { wanted.push(place.spelled) }
      expect picked(tab).replace(" or ", ", ") == "Everyone in {wanted.join(", ")}"
    }
  })
}
