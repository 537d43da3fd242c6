// Hebrew and Arabic in plain text and in comparisons. test/word_order.mjs measures the screens.
import test_tabs { css }
import server/scenarios { checkpoint, wait }
import ./company { Company, hired, policy }
import ./content { Content }
import ./drafts
import ./main { play }
import ./reminders

with scenarios

// Text between these two marks runs in the direction of its own first letter.
fn marked(title: Str) -> Text { "\u{2068}{title}\u{2069}" }

test "a title with Hebrew or Arabic in it is set apart in mail and in a tab's name" with test_tabs {
  set_time_limit(2m)
  play(() => {
    title = each("יש להפעיל VPN לפני Outlook", "شغّل VPN قبل Outlook", "Use VPN עם Outlook", "Café")
    wanted = if title == "Café" { Text(title) } else { marked(title) }
    (firm, _, since) = (Company(), hired("ann"), checkpoint())
    (id, draft) = (firm.publish(policy(title)), firm.admin.send(Server.drafts.add(policy(title))))
    for (address, name) in [
      ("/announcements/{id}", wanted),
      ("/publishing/{id}/report", wanted),
      ("/publishing/{id}/revise", "Revise {wanted}"),
      ("/publishing/{draft}/preview", "Draft: {wanted}"),
    ] {
      tab = firm.admin.open_tab(address)
      expect tab.title() == name
      tab.close()
    }

    _ = firm.admin.send(Server.reminders.send(id))
    wait(4h)
    first_lines = since.outgoing_calls("MAIL ann@example.com").map(it => Text(it.body.lines()[0]))
    expect first_lines[first_lines.size - 2..]
      == ["Please read and acknowledge \"{wanted}\".", wanted]
  })
}

test "a comparison shows a line that has changed direction as removed and added" with test_tabs {
  play(() => {
    firm = Company()
    ann = firm.hire("ann", firm.warehouse, firm.leeds)
    line = "יש להפעיל VPN"
    id = firm.publish(Content { ..policy("Remote work"), body: line })
    ann.acknowledge(id, 1)
    firm.revise(id, :substantial, "Outlook {line}")
    tab = ann.open_tab("/announcements/{id}")
    expect tab.texts(css(".changes del")) == [line]
    expect tab.texts(css(".changes ins")) == ["Outlook {line}"]
  })
}
