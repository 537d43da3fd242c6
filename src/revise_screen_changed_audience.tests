// Stopping a revision once if its audience has changed since it was begun.
import test_tabs { BrowserTab, css }
import server/scenarios { becomes_true, wait }
import ./audience { Audience }
import ./board
import ./company { Colleague, Company, hired, policy }
import ./content { Content }
import ./main { play }
import ./page_helpers { mark_revision, pick_by_enter }

with scenarios

const secret = "Sales get 20%."

// Pat is a publisher in Sales, and Ann is an employee in Warehouse. `id` is that of "Bonus", which
// is published to Sales.
data Office { firm: Company, pat: Colleague, ann: Colleague, id: Text }

fn Office.new() -> Office {
  firm = Company()
  bonus = Content { ..policy("Bonus", departments: [firm.sales]), body: "To follow." }
  Office {
    pat: hired("pat", :publisher),
    ann: firm.hire("ann", firm.warehouse, firm.leeds),
    id: firm.publish(bonus),
    firm,
  }
}

fn Office.editor(self) -> Text { "/publishing/{@id}/revise" }

fn Office.readdress(self, audience: Audience) {
  @firm.rewrite(@id, Content { ..@firm.current(@id), audience })
}

fn Office.what_ann_reads(self) -> Text { @ann.client.send(Server.board.reading(@id)).current.body }

fn publish(tab: BrowserTab) {
  wait(1s)
  mark_revision(tab, :minor)
  tab.click("Publish revision")
}

fn was_stopped(tab: BrowserTab) -> Bool {
  tab.count(css(".form-error"), showing: "has changed since") == 1
}

test "a revision that was left unsaved doesn't take on a wider audience at one press"
    with test_tabs {
  set_time_limit(2m)
  play(() => {
    office = Office()
    var tab = office.pat.open_tab(office.editor())
    tab.type("Text", "Sales get 20%.")
    (closes_tab, is_widened) = (each(false, true), each(true, false))
    if closes_tab { tab.close() } else { tab.click(css("a.brand")) }
    if is_widened { office.readdress(Audience {}) }
    if closes_tab { tab = office.pat.open_tab(office.editor()) } else { tab.back() }

    publish(tab)
    if is_widened {
      expect office.what_ann_reads() == "To follow."
      expect was_stopped(tab) and tab.value("Text") == "Sales get 20%."
      expect tab.texts(css(".reach")) == ["Everyone: 2 people today"]
      publish(tab)
      expect office.what_ann_reads() == "Sales get 20%."
    } else {
      expect office.ann.owed().is_empty()
    }

    expect office.firm.current(office.id).body == "Sales get 20%."
    expect office.pat.versions_of(office.id) == [1, 2]
  })
}

test "a change of audience that's undone stops a press only if the editor showed it"
    with test_tabs {
  set_time_limit(2m)
  play(() => {
    office = Office()
    (tab, is_open) = (office.pat.open_tab(office.editor()), each(true, false))
    tab.type("Text", secret)
    if not is_open { tab.click(css("a.brand")) }
    sales = Audience { departments: [office.firm.sales] }
    for (audience, reach) in [
      (Audience {}, "Everyone: 2 people today"),
      (sales, "Sales: 1 person today"),
    ] {
      office.readdress(audience)
      if is_open { expect becomes_true(15s, () => tab.is_visible(reach)) } else { wait(15s) }
    }

    if not is_open { tab.back() }
    publish(tab)
    if is_open {
      expect office.firm.current(office.id).body == "To follow."
      expect tab.screen().contains("The audience has changed since you began this revision.")
      publish(tab)
    }

    published = office.firm.current(office.id)
    expect published.body == secret and published.audience == sales
    expect office.pat.versions_of(office.id) == [1, 2]
  })
}

type Writing = text | only_a_note | text_and_location
type Absence = stays | goes_back | follows_link | reloads | closes_tab | moves_tab
type Change = nothing | days | departments | departments_and_text | locations
type Timing = before_leaving | while_away | after_returning

fn Office.change(self, change: Change) {
  was = @firm.current(@id)
  match change {
    :nothing => {}
    :days => @firm.rewrite(@id, Content { ..was, newcomer_days: 7 })
    :departments => @readdress(Audience {})
    :departments_and_text =>
      @firm.rewrite(@id, Content { ..was, body: "Soon.", audience: Audience {} }, kind: :minor)
    :locations => @readdress(Audience { ..was.audience, locations: [@firm.leeds] })
  }

  wait(2s)
}

// Returns the tab that they end up in. `meanwhile` runs while they're away.
fn Office.go_and_return(self, tab: BrowserTab, absence: Absence, meanwhile: fn()) -> BrowserTab {
  if absence == :closes_tab { tab.close() }
  if absence is :goes_back | :follows_link { tab.click(css("a.brand")) }
  if absence == :moves_tab {
    other = @pat.open_tab(@editor())
    meanwhile()
    other.click("Continue here")
    return other
  }

  meanwhile()
  match absence {
    :closes_tab => return @pat.open_tab(@editor())
    :goes_back => tab.back()
    :follows_link => tab.visit(@editor())
    :reloads => tab.reload()
    else => {}
  }

  tab
}

test "a revision goes only to the audience that it was begun for, unless its author is told" (
  writing: Writing,
  absence: Absence,
  change: Change,
  timing: Timing,
) with test_tabs {
  set_time_limit(5m)

  // Another tab isn't offered a note.
  if writing == :only_a_note and absence == :moves_tab { return }
  play(() => {
    office = Office()
    first = office.pat.open_tab(office.editor())
    field = if writing == :only_a_note { "What changed" } else { "Text" }
    first.type(field, secret)
    if writing == :text_and_location { pick_by_enter(first, "Locations", "York") }

    if timing == :before_leaving { office.change(change) }
    tab = office.go_and_return(first, absence, () => {
      if timing == :while_away { office.change(change) }
    })

    wait(2s)
    if writing == :only_a_note and tab.value(field).is_empty() { tab.type(field, secret) }
    if timing == :after_returning { office.change(change) }

    // A change to anything else stops a press only if it comes while the editor is open.
    is_open = absence == :stays or timing == :after_returning
    before = office.pat.versions_of(office.id)
    publish(tab)
    if change != :nothing and (change != :days or is_open) {
      expect was_stopped(tab) and office.pat.versions_of(office.id) == before
      expect tab.value(field) == secret
      if tab.is_visible("Keep mine") { tab.click("Keep mine") }
      publish(tab)
    }

    newest = office.pat.client.send(Server.board.reading(office.id)).current
    expect newest.number == before.size + 1 and (newest.body == secret or newest.note == secret)
    is_widened = change is :departments | :departments_and_text
    expect office.firm.current(office.id).audience.departments.is_empty() == is_widened
  })
}

test "a revision that's begun after a change of audience isn't stopped by an earlier one"
    with test_tabs {
  set_time_limit(2m)
  play(() => {
    office = Office()
    tab = office.pat.open_tab(office.editor())
    tab.type("Text", "An earlier thought.")
    tab.type("What changed", "An earlier note.")
    match each("Publish revision", "Cancel", "Discard") {
      "Publish revision" => {
        pick_by_enter(tab, "Locations", "Leeds")
        publish(tab)
      }
      "Cancel" => tab.click("Cancel")
      else => {
        tab.reload()
        tab.click("Discard")
      }
    }

    tab.click(css("a.brand"))
    office.readdress(Audience {})
    tab.visit(office.editor())
    tab.type("Text", "Everyone gets 5%.")
    publish(tab)
    expect office.what_ann_reads() == "Everyone gets 5%."
  })
}

test "a press that a change of audience overtakes is stopped, and the next isn't" with test_tabs {
  play(() => {
    office = Office()
    tab = office.pat.open_tab(office.editor())
    tab.type("Text", secret)
    tab.set_network(:late_request(1s))
    publish(tab)
    office.change(:departments)
    expect was_stopped(tab) and office.what_ann_reads() == "To follow."
    publish(tab)
    expect office.what_ann_reads() == secret
  })
}

test "a draft whose audience wasn't recorded, as by an earlier build, is stopped once"
    with test_tabs {
  play(() => {
    office = Office()
    tab = office.pat.open_tab(office.editor())
    tab.type("Text", secret)
    tab.click(css("a.brand"))
    tab.store(:local, "audience of revision {office.id}", "\"nothing\"")
    office.readdress(Audience {})
    tab.visit(office.editor())
    publish(tab)
    expect was_stopped(tab) and office.what_ann_reads() == "To follow."
    publish(tab)
    expect office.what_ann_reads() == secret
  })
}

test "a double click doesn't get past the warning" with test_tabs {
  play(() => {
    office = Office()
    tab = office.pat.open_tab(office.editor())
    tab.type("Text", secret)
    tab.click(css("a.brand"))
    office.readdress(Audience {})
    tab.visit(office.editor())
    mark_revision(tab, :minor)
    wait(1s)
    tab.double_click("Publish revision")
    wait(2s)
    expect office.what_ann_reads() == "To follow." and was_stopped(tab)
  })
}
