// Scenes get their users from `signed_in`, and from company.tests.
import test_tabs { open_tab }
import server/scenarios { TestClient, anonymous, as_user }
import ./main { play }
import ./page_helpers { sign_in_by_form }
import ./company { Company, hired, policy }

// The settings in `play` add an admin, who is `signed_in("admin")`.
pub fn signed_in(name: Str) -> TestClient {
  signing_in = Server.account.sign_in("{name}@example.com", "a-password")
  as_user(name).with_login(anonymous().post_call(signing_in))
}

test "signing in takes the right password, which its owner can change" with scenarios, test_tabs {
  play(() => {
    (_, tab) = (hired("ann"), open_tab("/"))
    sign_in_by_form(tab, "ann@example.com", password: "a-wrong-one")
    expect tab.is_visible("Those details don't match an account.")
    sign_in_by_form(tab, "ann@example.com")
    tab.visit("/account")
    tab.type("Current password", "a-password")
    tab.type("New password", "another-password")
    tab.click("Change password")
    expect tab.is_visible("Your password has been changed.")
  })
}

test "signing out clears every tab" with scenarios, test_tabs {
  play(() => {
    _ = (hired("ann"), Company().publish(policy("Parking")))
    tab = open_tab("/")
    sign_in_by_form(tab, "ann@example.com")
    expect tab.is_visible("Parking")
    open_tab("/").click("Sign out")
    expect tab.is_visible("Sign in") and not tab.is_visible("Parking")
  })
}
