// Coming back to an announcement. Back and Forward show what the screen last had, and only then ask
// the server.
import test_tabs { BrowserTab, css }
import server/scenarios { becomes_true, wait }
import ./company { Colleague, Company, hired, policy }
import ./content { Content }
import ./main { play }

with scenarios

const warning = "This was substantially revised while you had it open."

fn limit(mph: Int) -> Text { "The limit is {mph} mph." }

fn publish_forklift(firm: Company) -> Text {
  firm.publish(Content { ..policy("Forklift"), body: limit(10) })
}

fn wait_for_text(tab: BrowserTab, body: Str) {
  expect becomes_true(60s, () => tab.texts(css(".wording")) == [Text(body)])
}

fn expect_change_comes_first(ann: Colleague, tab: BrowserTab) {
  expect tab.is_visible(warning) and not tab.is_visible("Acknowledge")
  expect ann.owed() == ["Forklift"]
  wait(1s)
  tab.click("Show me what changed")
  expect tab.texts(css(".changes del")) == ["10"] and tab.texts(css(".changes ins")) == ["5"]
  tab.click("Acknowledge")
  expect tab.is_visible("You acknowledged version 2 on Mar 1, 2027.")
}

test "after Back or Forward in an outage, a substantial revision takes the button" with test_tabs {
  play(() => {
    (firm, ann) = (Company(), hired("ann"))
    id = publish_forklift(firm)
    tab = ann.open_tab("/")
    tab.click("Forklift")
    by_forward = each(false, true)
    if by_forward { tab.back() } else { tab.click(css("nav a")) }
    tab.set_network(:offline)
    if by_forward { tab.forward() } else { tab.back() }
    expect tab.texts(css(".wording")) == [limit(10)]

    firm.revise(id, :substantial, limit(5))
    tab.set_network(:ok)
    wait_for_text(tab, limit(5))
    expect_change_comes_first(ann, tab)
  })
}

test "after Back on a slow connection, only a substantial revision takes the button"
    with test_tabs {
  play(() => {
    (firm, ann) = (Company(), hired("ann"))
    id = publish_forklift(firm)
    tab = ann.open_tab("/")
    tab.click("Forklift")
    tab.click(css("nav a"))
    is_minor = each(false, true)
    firm.revise(id, if is_minor { :minor } else { :substantial }, limit(5))
    tab.set_network(:late_reply(3s), only: "board/reading")
    tab.back()
    expect tab.texts(css(".wording")) == [limit(10)]
    wait_for_text(tab, limit(5))
    if is_minor {
      expect tab.is_visible("Acknowledge") and not tab.is_visible(warning)
    } else {
      expect_change_comes_first(ann, tab)
    }

    newcomer = hired("bo").open_tab("/")
    newcomer.click("Forklift")
    expect newcomer.texts(css(".wording")) == [limit(5)] and newcomer.is_visible("Acknowledge")
  })
}

test "a change that's waiting to be shown holds up just that announcement, in just that tab"
    with test_tabs {
  play(() => {
    firm = Company()
    (ann, id) = (firm.hire("ann", firm.warehouse, firm.leeds), publish_forklift(firm))
    _ = firm.publish(policy("Parking"))
    tab = ann.open_tab("/announcements/{id}")
    firm.revise(id, :substantial, limit(5))
    wait_for_text(tab, limit(5))
    expect tab.texts(css(".sign-off button")) == ["Show me what changed"]
    for (title, button) in [("Parking", "Acknowledge"), ("Forklift", "Show me what changed")] {
      tab.click(css("nav a"))
      tab.click(title)
      expect tab.texts(css(".sign-off button")) == [button]
    }

    expect ann.open_tab("/announcements/{id}").texts(css(".sign-off button")) == ["Acknowledge"]
  })
}

type Trip = stay | by_link | by_back | by_forward
type Delay = brief | outage | long_absence
type Change = unchanged | minor | substantial
type Presses = Int where 0 <= it <= 2

// The reader may go to her board and return, a revision may come meanwhile, and she may then press
// whichever button there is.
data Round { trip: Trip, delay: Delay, change: Change, presses: Presses }

// Each version's limit is its number, so what's struck out names a version.
test "however a reader comes and goes, she's shown what replaced the text that she read" (
  rounds: [Round; 8],
) with test_tabs {
  set_time_limit(5m)
  play(() => {
    (firm, ann) = (Company(), hired("ann"))
    id = firm.publish(Content { ..policy("Forklift"), body: limit(1) })
    tab = ann.open_tab("/")
    tab.click("Forklift")
    var newest = 1, last_substantial = 1, last_read = 1, acknowledged = 0
    for round in rounds {
      was_warned = last_read < last_substantial
      match round.trip {
        :stay => {}
        :by_link | :by_back => tab.click(css("nav a"))
        :by_forward => tab.back()
      }

      is_cut_off = round.delay == :outage and round.trip != :by_link
      if is_cut_off { tab.set_network(:offline, optional: true) }
      if round.delay == :long_absence { wait(6m) }
      if round.change != :unchanged {
        newest += 1
        if round.change == :substantial { last_substantial = newest }
        firm.revise(id, if round.change == :minor { :minor } else { :substantial }, limit(newest))
      }

      wait(1s)
      match round.trip {
        :stay => {}
        :by_link => tab.click("Forklift")
        :by_back => tab.back()
        :by_forward => tab.forward()
      }

      if is_cut_off { tab.set_network(:ok) }
      wait_for_text(tab, limit(newest))

      // A link starts her at the top, so it's a new reading unless a change is waiting to be shown.
      if round.trip == :by_link and not was_warned { last_read = newest }
      for _ in 0..round.presses {
        wait(1s)
        if last_read < last_substantial {
          tab.click("Show me what changed")
          expect tab.texts(css(".changes del")).first() == "{max(last_read, acknowledged)}"
          last_read = newest
        } else if acknowledged < last_substantial {
          tab.click("Acknowledge")
          acknowledged = newest
        }
      }

      expect tab.is_visible(warning) == (last_read < last_substantial)
      expect tab.is_visible("Acknowledge") == (acknowledged < last_substantial <= last_read)
    }
  })
}
