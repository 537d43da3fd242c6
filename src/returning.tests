// Coming back to an announcement. Back and Forward show what the screen last had, and only then ask
// the server.
import test_tabs { BrowserTab, css }
import server/scenarios { becomes_true, wait }
import ./company { Colleague, Company, hired, policy }
import ./content { Content }
import ./main { play }

with scenarios

const warning = "This was substantially revised while you had it open."

fn limit(mph: Int) -> Text { "The limit is {mph} mph." }

fn publish_forklift(firm: Company) -> Text {
  firm.publish(Content { ..policy("Forklift"), body: limit(10) })
}

fn wait_for_text(tab: BrowserTab, body: Str) {
  expect becomes_true(60s, () => tab.texts(css(".wording")) == [Text(body)])
}

fn expect_change_comes_first(ann: Colleague, tab: BrowserTab) {
  expect tab.is_visible(warning) and not tab.is_visible("Acknowledge")
  expect ann.owed() == ["Forklift"]
  wait(1s)
  tab.click("Show me what changed")
  expect tab.texts(css(".changes del")) == ["10"] and tab.texts(css(".changes ins")) == ["5"]
  tab.click("Acknowledge")
  expect tab.is_visible("You acknowledged version 2 on Mar 1, 2027.")
}

test "after Back or Forward in an outage, a substantial revision takes the button" with test_tabs {
  play(() => {
    (firm, ann) = (Company(), hired("ann"))
    id = publish_forklift(firm)
    tab = ann.open_tab("/")
    tab.click("Forklift")
    by_forward = each(false, true)
    if by_forward { tab.back() } else { tab.click(css("nav a")) }
    tab.set_network(:offline)
    if by_forward { tab.forward() } else { tab.back() }
    expect tab.texts(css(".wording")) == [limit(10)]

    firm.revise(id, :substantial, limit(5))
    tab.set_network(:ok)
    wait_for_text(tab, limit(5))
    expect_change_comes_first(ann, tab)
  })
}

test "after Back on a slow connection, only a substantial revision takes the button"
    with test_tabs {
  play(() => {
    (firm, ann) = (Company(), hired("ann"))
    id = publish_forklift(firm)
    tab = ann.open_tab("/")
    tab.click("Forklift")
    tab.click(css("nav a"))
    is_minor = each(false, true)
    firm.revise(id, if is_minor { :minor } else { :substantial }, limit(5))
    tab.set_network(:late_reply(3s), only: "board/reading")
    tab.back()
    expect tab.texts(css(".wording")) == [limit(10)]
    wait_for_text(tab, limit(5))
    if is_minor {
      expect tab.is_visible("Acknowledge") and not tab.is_visible(warning)
    } else {
      expect_change_comes_first(ann, tab)
    }

    newcomer = hired("bo").open_tab("/")
    newcomer.click("Forklift")
    expect newcomer.texts(css(".wording")) == [limit(5)] and newcomer.is_visible("Acknowledge")
  })
}
