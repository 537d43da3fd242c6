// Who may ask for a report. app_model.tests checks the figures, and report_screens.tests the page.
import server/scenarios
import ./company { Company, hired, policy }
import ./main { play }

with scenarios

test "an employee can't see a report, even on their own announcement" {
  play(() => {
    (ann, id) = (hired("ann").client, Company().publish(policy("Parking")))
    expect ann.send(Server.reports.report(id)) fails e and e.kind is :forbidden
    expect ann.send(Server.reports.overview()) fails e and e.kind is :forbidden
    expect ann.send(Server.reports.reach(Audience {})) fails e and e.kind is :forbidden
  })
}
