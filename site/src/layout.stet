// What the screens share.
import avatar { Avatar }
import icons { Icon }
import router
import widgets/dialog
import widgets/toasts
import ../../src/account
import ./sign_in { SignInAgain }

// Goes around every screen.
pub view Layout(children: view()) {
  <title>"Before the Holds Run Out"</title>
  if Server.session_ended { <SignInAgain/> }

  // An invisible screen keeps its typing and its scroll position.
  <div class.signed-out={Server.session_ended}>children()</div>

  // The last title wins, and the screen's may be private.
  if Server.session_ended { <title>"Sign in again"</title> }
}

// Goes around the screens that need no account.
pub view Lobby(children: view()) in Layout {
  <main class="flow narrow lobby">children()</main>
}

// Goes around the screens that need an account.
pub view Shell(children: view()) in Layout {
  live name = await Server.account.my_name()
  live is_supervisor = await Server.account.is_supervisor()
  live is_admin = await Server.account.is_admin()

  // This brings in colleagues' changes, and the new day at midnight.
  task live { await Server.follow_changes() }

  <div class="shell">
    <header>
      <a class="brand" href="/"><Icon name={icons.hourglass}/>"Before the Holds Run Out"</a>
      <nav>
        <a href="/" aria-current={if_in("")}><Icon name={icons.phone}/>"Calls"</a>
        <a href="/suppliers" aria-current={if_in("suppliers")}>
          <Icon name={icons.handshake}/>"Suppliers"
        </a>
        <a href="/trips" aria-current={if_in("trips")}><Icon name={icons.luggage}/>"Trips"</a>
        if @is_supervisor {
          <a href="/at-risk" aria-current={if_in("at-risk")}>
            <Icon name={icons.triangle_alert}/>"At risk"
          </a>
          <a href="/people" aria-current={if_in("people")}><Icon name={icons.users}/>"People"</a>
        }
        if @is_admin {
          <a href="/agency" aria-current={if_in("agency")}><Icon name={icons.settings}/>"Agency"</a>
        }
      </nav>
      <div class="row">
        <a class="me" href="/account" aria-label="Your account">
          <Avatar name={@name}/>
          <span class="name">{@name}</span>
        </a>
        // This waits for unfinished saves itself, and holds even if the tab is closed meanwhile.
        <button class="ghost small" on.click={Server.sign_out("/")}>"Sign out"</button>
      </div>
    </header>
    <main class="flow">children()</main>
  </div>
  <dialog.ConfirmDialog/>
  <toasts.ToastList/>
}

// Gives `aria-current` for a link to this section of the app.
fn if_in(section: Str) -> Literal? {
  if (router.segments().first() else "") == section { "page" } else { none }
}

// An input and its label. If what's typed is refused, Stet puts the reason after the label, inside
// the div.
pub view Field(label: Str, ...input) {<div><label>{label} <input .../></label></div>}
