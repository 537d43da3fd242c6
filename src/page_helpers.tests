// Steps that several scenes take through the page.
import test_tabs { BrowserTab, css }
import ./versions { Kind }

pub fn sign_in_by_form(tab: BrowserTab, email: Str, password: Str = "a-password") {
  tab.type("Email", email)
  tab.type("Password", password)
  tab.click("Sign in")
}

// From the People screen, invites someone to Warehouse. With no role, it leaves the form's own.
pub fn invite_by_form(tab: BrowserTab, name: Str, email: Str, location: Str, role: Str? = none) {
  tab.click("Invite someone")
  tab.type("Their name", name)
  tab.type("Their email", email)
  tab.type("Their department", "Warehouse")
  tab.type("Their location", location)
  if role is some(label) { tab.type("Their role", label) }
  tab.click("Send invitation")
}

// In an editor, `picker` is "Departments" or "Locations".
pub fn pick_by_click(tab: BrowserTab, picker: Str, name: Str) {
  tab.type(picker, name)
  tab.click(css("[role=option]", text: name))
}

pub fn pick_by_enter(tab: BrowserTab, picker: Str, typed: Str) {
  tab.type(picker, typed)
  tab.press("enter")
}

pub fn mark_revision(tab: BrowserTab, kind: Kind) { tab.click(css("input[value={kind.name}]")) }
