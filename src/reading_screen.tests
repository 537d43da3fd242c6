// Reading an announcement and acknowledging it, through the page.
import test_tabs { css }
import server/scenarios { becomes_true, wait }
import ./company { Company, day, hired, policy }
import ./content { Content }
import ./main { play }

with scenarios

test "an employee acknowledges, whatever the network does" with test_tabs {
  play(() => {
    _ = Company().publish(policy("Parking"))
    tab = hired("ann").open_tab("/")
    tab.click("Parking")
    expect tab.is_visible("Park in the north lot.")
    tab.set_network(each(:ok, :lost_request(1), :lost_reply(1), :repeat(5s)))
    tab.click("Acknowledge")
    wait(45s)
    expect tab.is_visible("You acknowledged version 1 on Mar 1, 2027.")
    tab.click("Back to the board")
    expect tab.is_visible("You're up to date") and tab.count(css("nav .badge")) == 0
  })
}

test "a substantial revision takes the button from an open screen, until it has been shown"
    with test_tabs {
  play(() => {
    firm = Company()
    id = firm.publish(policy("Parking"))
    tab = hired("ann").open_tab("/announcements/{id}")
    firm.revise(id, :substantial, "Park in the south lot.")
    expect becomes_true(15s, () => not tab.is_visible("Acknowledge"))
    tab.click("Show me what changed")
    expect tab.texts(css(".changes del")) == ["north"]
      and tab.texts(css(".changes ins")) == ["south"]
    tab.click("Acknowledge")
    expect tab.is_visible("You acknowledged version 2 on Mar 1, 2027.")
  })
}

test "a minor revision doesn't give back the button that a substantial one took" with test_tabs {
  play(() => {
    firm = Company()
    id = firm.publish(policy("Parking"))
    tab = hired("ann").open_tab("/announcements/{id}")
    firm.revise(id, :substantial, "Wlak.")
    firm.revise(id, :minor, "Walk.")
    expect becomes_true(15s, () => tab.texts(css(".wording")) == ["Walk."])
    expect tab.texts(css(".sign-off button")) == ["Show me what changed"]
  })
}

test "a minor revision leaves the button, which acknowledges the version that's shown"
    with test_tabs {
  play(() => {
    firm = Company()
    id = firm.publish(policy("Parking"))
    tab = hired("ann").open_tab("/announcements/{id}")
    firm.revise(id, :minor, "Park in the North Lot.")
    expect becomes_true(15s, () => tab.is_visible("Version 2 · Admin · Mar 1, 2027"))
    expect tab.texts(css(".wording")) == ["Park in the North Lot."]
    expect tab.is_visible("By acknowledging, you confirm that you've read version 2.")
    tab.click("Acknowledge")
    expect tab.is_visible("You acknowledged version 2 on Mar 1, 2027.")
  })
}

test "a press that a revision overtakes counts only if the revision is minor" with test_tabs {
  play(() => {
    (firm, ann) = (Company(), hired("ann"))
    id = firm.publish(policy("Parking"))
    tab = ann.open_tab("/announcements/{id}")
    tab.set_network(:late_request(5s))
    tab.click("Acknowledge")
    is_minor = each(true, false)
    firm.revise(id, if is_minor { :minor } else { :substantial }, "Park in the south lot.")
    wait(20s)
    expect ann.owed().is_empty() == is_minor
    expect tab.is_visible("The revisions since then are minor, so that still counts.") == is_minor
    expect tab.is_visible("This was substantially revised while you had it open.") != is_minor
  })
}

test "someone who is asked again sees what has changed since they acknowledged" with test_tabs {
  play(() => {
    (firm, ann) = (Company(), hired("ann"))
    id = firm.publish(policy("Parking", locations: [firm.leeds]))
    ann.acknowledge(id, 1)
    firm.revise(id, :substantial, "Park in the suoth lot.")
    firm.revise(id, :minor, "Park in the south lot.")
    tab = ann.open_tab("/")
    expect tab.texts(css(".notice .badge")) == ["Revised"]
    tab.click("Parking")
    expect tab.texts(css(".changes del")) == ["north"]
      and tab.texts(css(".changes ins")) == ["south"]
    expect tab.texts(css(".history .badge"))
      == ["Minor", "Substantial", "Published", "You acknowledged this"]
    expect tab.texts(css(".changes > ul > li")) == ["The lot has moved.", "The lot has moved."]
    tab.click(css(".history details:first-of-type summary"))
    expect tab.texts(css("details[open] del")) == ["suoth"]

    firm.transfer(ann, firm.sales, firm.york)
    tab.visit("/")
    expect tab.is_visible("You're up to date") and tab.texts(css(".past a")) == ["Parking"]
  })
}

test "someone who has acknowledged twice is told about the second time" with test_tabs {
  play(() => {
    (firm, ann) = (Company(), hired("ann"))
    id = firm.publish(Content { ..policy("Parking"), due: day("2027-04-01") })
    ann.acknowledge(id, 1)
    firm.revise(id, :substantial, "Park in the suoth lot.")
    firm.revise(id, :minor, "Park in the south lot.")
    wait(24h)
    ann.acknowledge(id, 3)
    wait(24h)
    tab = ann.open_tab("/")
    expect tab.texts(css(".acknowledged small")) == ["You acknowledged it on Mar 2, 2027"]

    firm.revise(id, :minor, "Park in the South lot.")
    tab.click("Parking")
    expect tab.texts(css(".sign-off strong, .sign-off small")) == [
      "You acknowledged version 3 on Mar 2, 2027.",
      "The revisions since then are minor, so that still counts.",
    ]
    expect not tab.is_visible("Due Apr 1, 2027")
    expect tab.texts(css(".history .badge")).join(", ")
      == "Minor, Minor, You acknowledged this, Substantial, Published, You acknowledged this"

    firm.revise(id, :substantial, "Park in the east lot.")
    tab.reload()
    expect tab.texts(css(".changes h2")) == ["What has changed since version 3, which you read"]
    expect tab.texts(css(".changes del")) == ["south"] and tab.count(css(".changes > ul > li")) == 2
    expect tab.texts(css(".wording")) == ["Park in the east lot."]
    expect tab.is_visible("Due Apr 1, 2027")

    firm.set_archived(id, true)
    tab.reload()
    expect tab.texts(css(".wording")) == ["Park in the south lot."]
    expect tab.texts(css(".sign-off small")) == ["It's no longer asked of you."]
  })
}

test "a card, a heading and the history each give their own version's date" with test_tabs {
  play(() => {
    (firm, ann) = (Company(), hired("ann"))
    id = firm.publish(policy("Parking"))
    wait(72h)
    firm.revise(id, :minor, "Park in the North Lot.")
    wait(48h)
    tab = ann.open_tab("/")
    expect tab.is_visible("Everyone · Mar 4, 2027")
    tab.click("Parking")
    expect tab.is_visible("Version 2 · Admin · Mar 4, 2027")
    expect tab.texts(css(".history small")) == ["Admin · Mar 4, 2027", "Admin · Mar 1, 2027"]
  })
}

test "an open screen shows a revision that undoes the one that was being read" with test_tabs {
  play(() => {
    (firm, ann) = (Company(), hired("ann"))
    id = firm.publish(policy("Parking"))
    ann.acknowledge(id, 1)
    firm.revise(id, :substantial, "Park in the south lot.")
    tab = ann.open_tab("/announcements/{id}")
    firm.revise(id, :substantial, "Park in the north lot.")
    wait(15s)
    tab.click("Show me what changed")
    expect tab.texts(css(".changes del")) == ["south"]
      and tab.texts(css(".changes ins")) == ["north"]
  })
}

type Step = minor | substantial | press | reload
type Presses = Int where 0 <= it <= 2

// A revision, and what the reader does after it.
data Round { is_minor: Bool, reloads: Bool, presses: Presses }

fn Round.steps(self) -> List<Step> {
  var steps: List<Step> = [if @is_minor { :minor } else { :substantial }]
  if @reloads { steps.push(:reload) }
  steps + List.filled(@presses, Step.press)
}

// Each version's text is one word, such as "take3", so what's struck out names a version.
test "an open screen compares the text with the last that was read, and the last acknowledged" (
  rounds: [Round; 8],
) with test_tabs {
  set_time_limit(5m)
  play(() => {
    (firm, ann) = (Company(), hired("ann"))
    id = firm.publish(Content { ..policy("Parking"), body: "take1" })
    tab = ann.open_tab("/announcements/{id}")
    var newest = 1, last_substantial = 1, opened = 1, acknowledged = 0
    for step in rounds.flat_map(round => round.steps()) {
      match step {
        :minor | :substantial => {
          newest += 1
          if step == :substantial { last_substantial = newest }
          firm.revise(id, if step == :minor { :minor } else { :substantial }, "take{newest}")
          expect becomes_true(15s, () => tab.texts(css(".wording")) == ["take{newest}"])
        }
        :reload => {
          tab.reload()
          opened = newest
        }
        :press if acknowledged >= last_substantial =>
          expect tab.count(css(".sign-off button, .changes")) == 0
        :press if opened >= last_substantial => {
          tab.click("Acknowledge")
          acknowledged = newest
        }
        :press => {
          expect not tab.is_visible("Acknowledge")
          tab.click("Show me what changed")
          var struck = List<Text>()
          if opened > acknowledged { struck.push("take{opened}") }
          if acknowledged > 0 { struck.push("take{acknowledged}") }
          expect tab.texts(css(".changes del")) == struck
          expect tab.texts(css(".changes ins")) == struck.map(_ => "take{newest}")
          opened = newest
        }
      }
    }
  })
}

test "a comparison sets a removed word apart from the one that replaces it" with test_tabs {
  play(() => {
    (firm, ann) = (Company(), hired("ann"))
    id = firm.publish(Content { ..policy("Speed"), body: "Keep to 8 mph." })
    ann.acknowledge(id, 1)
    firm.revise(id, :substantial, "Keep to 5 mph.")
    tab = ann.open_tab("/announcements/{id}")
    tab.click(css(".history details:first-of-type summary"))
    for (removed, added) in [
      (css(".changes del"), css(".changes ins")),
      (css(".history del"), css(".history ins")),
    ] {
      (eight, five) = (tab.bounding_box(removed), tab.bounding_box(added))
      expect five.x - (eight.x + eight.width) >= 5.0
    }
  })
}
