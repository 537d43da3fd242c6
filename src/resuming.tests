// Coming back to a revision that was left unsaved.
import test_tabs { BrowserTab, css }
import server/scenarios { wait }
import ./audience { Audience }
import ./board
import ./company { Colleague, Company, hired, policy }
import ./content { Content }
import ./main { play }

with scenarios

// Pat is a publisher in Sales, and Ann is an employee in Warehouse. `id` is that of "Bonus", which
// is published to Sales.
data Office { firm: Company, pat: Colleague, ann: Colleague, id: Text }

fn Office.new() -> Office {
  firm = Company()
  bonus = Content { ..policy("Bonus", departments: [firm.sales]), body: "To follow." }
  Office {
    pat: hired("pat", :publisher),
    ann: firm.hire("ann", firm.warehouse, firm.leeds),
    id: firm.publish(bonus),
    firm,
  }
}

fn Office.editor(self) -> Text { "/publishing/{@id}/revise" }

fn Office.readdress(self, audience: Audience) {
  @firm.rewrite(@id, Content { ..@firm.current(@id), audience })
}

fn Office.what_ann_reads(self) -> Text { @ann.client.send(Server.board.reading(@id)).current.body }

fn publish(tab: BrowserTab) {
  wait(1s)
  tab.click(css("input[value=minor]"))
  tab.click("Publish revision")
}

fn was_stopped(tab: BrowserTab) -> Bool { tab.has_text(css(".form-error"), "has changed since") }

test "a revision that was left unsaved doesn't take on a wider audience at one press"
    with test_tabs {
  set_time_limit(2m)
  play(() => {
    office = Office()
    var tab = office.pat.open_tab(office.editor())
    tab.type("Text", "Sales get 20%.")
    (closes_tab, is_widened) = (each(false, true), each(true, false))
    if closes_tab { tab.close() } else { tab.click(css("a.brand")) }
    if is_widened { office.readdress(Audience {}) }
    if closes_tab { tab = office.pat.open_tab(office.editor()) } else { tab.back() }

    publish(tab)
    if is_widened {
      expect office.what_ann_reads() == "To follow."
      expect was_stopped(tab) and tab.value("Text") == "Sales get 20%."
      expect tab.texts(css(".reach")) == ["Everyone: 2 people today"]
      publish(tab)
      expect office.what_ann_reads() == "Sales get 20%."
    } else {
      expect office.ann.owed().is_empty()
    }

    expect office.firm.current(office.id).body == "Sales get 20%."
    expect office.pat.versions_of(office.id) == [1, 2]
  })
}
