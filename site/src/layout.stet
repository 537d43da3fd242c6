// What the screens share.
import avatar { Avatar }
import icons { Icon }
import router
import widgets/dialog
import widgets/toasts
import widgets/tooltips
import ../../src/account
import ../../src/board
import ./quoting_notices { QuotingNotices }
import ./sign_in { SignInAgain }

// Goes around every screen.
pub view Layout(children: view()) {
  <title>"Must Read"</title>
  if Server.session_ended { <SignInAgain/> }

  // An invisible screen keeps its typing and its scroll position.
  <div class.signed-out={Server.session_ended}>
    children()
    <QuotingNotices status={true} class="stack at-foot"/>
  </div>
  <dialog.ConfirmDialog/>
  <toasts.ToastList/>
  <tooltips.Tooltips/>

  // The last title wins, and the screen's may be private.
  if Server.session_ended { <title>"Sign in again"</title> }
}

// Goes around the screens that need an account.
pub view Shell(children: view()) in Layout {
  live me = await Server.account.me()
  live owed_count = await Server.board.owed_count()
  live section = router.segments().first() else ""

  task live { await Server.follow_changes() }

  <div class="shell side">
    <header>
      <a class="brand" href="/"><Icon name={icons.megaphone}/>"Must Read"</a>
      <nav>
        <a href="/" aria-current={if @section is "" | "announcements" { "page" }}>
          <Icon name={icons.inbox}/>"Notice board"
          if @owed_count > 0 {
            <span class="badge primary end wide-only">"{@owed_count}"</span>
          }
        </a>
        if @me.is_publisher {
          <a href="/publishing" aria-current={if @section == "publishing" { "page" }}>
            <Icon name={icons.square_pen}/>"Publishing"
          </a>
        }
        if @me.is_admin {
          <a href="/people" aria-current={if @section == "people" { "page" }}>
            <Icon name={icons.users}/>"People"
          </a>
          <a href="/organization" aria-current={if @section == "organization" { "page" }}>
            <Icon name={icons.building_2}/>"Organization"
          </a>
        }
      </nav>
      <div class="row account">
        <a href="/account" aria-label="Your account">
          <Avatar name={@me.name}/><span class="wide-only">{@me.name}</span>
        </a>
        <button
          class="ghost icon end"
          aria-label="Sign out"
          data-tip="Sign out"
          on.click={Server.sign_out("/")}
        >
          <Icon name={icons.log_out}/>
        </button>
      </div>
    </header>
    <main class="flow">children()</main>
  </div>
}

// An input and its label. If what's typed is refused, Stet puts the reason after the label, inside
// the div.
pub view Field(label: Str, ...input) {<div><label>{label} <input .../></label></div>}

// This isn't `type="email"`, since a browser then refuses zoë@example.com, and rewrites
// straße.example as another domain. The server trims the address and checks it.
pub view EmailField(label: Str, ...input) {
  <Field
    label={label}
    name="email"
    inputmode="email"
    autocapitalize="none"
    autocorrect="off"
    spellcheck="false"
    required
    ...
  />
}
