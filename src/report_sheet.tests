import test_tabs
import server/scenarios { anonymous }
import ./company { Company, hired, policy }
import ./main { play }

test "a publisher downloads a report, and nobody else can" with scenarios, test_tabs {
  play(() => {
    (firm, ann, bo) = (Company(), hired("ann"), hired("bo"))
    _ = firm.hire("cy", firm.warehouse, firm.york)
    id = firm.publish(policy("Parking"))
    bo.acknowledge(id, 1)
    firm.revise(id, :substantial, "Walk.")
    ann.acknowledge(id, 2)

    address = "/reports/{id}/people.csv"
    tab = firm.admin.open_tab("/publishing/{id}/report")
    tab.click("More")
    expect tab.attribute("Download as CSV", "href") == address
    reply = firm.admin.get(address)
    expect reply.body.lines().size == 4
    expect reply.contains("ann,Sales,Leeds,Acknowledged,2,2027-03-01T09:")
    expect reply.contains("bo,Sales,Leeds,Outstanding,1,2027-03-01T09:")
    expect reply.contains("cy,Warehouse,York,Outstanding,,")
    expect ann.client.get(address).status() == 403 and anonymous().get(address).status() == 401
  })
}
