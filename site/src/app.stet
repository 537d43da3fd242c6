// The page. Each screen is a view with an address. To add one, write it in a file of its own and
// import that file here.
import calls { CallError }
import site
import ./layout { Layout }
import ./account_screen
import ./board_screen
import ./draft_screens
import ./organization_screen
import ./overview_screen
import ./people_screen
import ./person_screen
import ./reading_screen
import ./report_screen
import ./reset_screens
import ./revise_screen
import ./sign_in { SignInForm }

// Colleagues may share a device, and what a publisher hasn't saved is private.
const config = site.Config { erase_unsent_at_sign_out: true }

// This takes a screen's place if there's no such address, or if a query that the screen awaits is
// refused.
view ErrorPage(error: CallError) at else in Layout {
  <main class="flow narrow alone">
    // If a session has just ended, the layout is already offering a sign-in.
    if error.kind is :signed_out and not Server.session_ended {
      <SignInForm/>
    } else {
      <h1>{error.message}</h1>
      <a href="/">"Go to your notice board"</a>
    }
  </main>
}
