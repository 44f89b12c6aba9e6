// The frames that go around the screens.
import avatar { Avatar }
import drafts
import icons { Icon }
import router
import widgets/dialog
import widgets/toasts
import ../../src/account
import ./sign_in { SignInAgain }

// Goes around every screen.
pub view Layout(children: view()) {
  <title>"Tractor or Trailer"</title>
  if Server.session_ended { <SignInAgain/> }

  // An invisible screen keeps its typing and its scroll position.
  <div class.signed-out={Server.session_ended}>children()</div>
  <dialog.ConfirmDialog/>
  <toasts.ToastList/>

  // The last title wins, and the screen's may be private.
  if Server.session_ended { <title>"Sign in again"</title> }
}

// Goes around the screens that a visitor can reach.
pub view Plain(children: view()) in Layout { <Masthead>children()</Masthead> }

pub view Masthead(children: view()) {
  <main class="flow narrow">
    <div class="masthead">
      <Icon name={icons.truck}/>
      <strong>"Tractor or Trailer"</strong>
      <p class="muted">"Find out which unit the trouble follows."</p>
    </div>
    children()
  </main>
}

// Goes around the screens that need an account.
pub view Shell(children: view()) in Layout {
  live me = await Server.account.me()

  task live { await Server.follow_changes() }

  <div class="shell">
    <header>
      <a class="brand" href="/" aria-label="Tractor or Trailer">
        <Icon name={icons.truck}/><span>"Tractor or Trailer"</span>
      </a>
      <nav>
        <NavLink section="" label="Board" icon={icons.waypoints}/>
        <NavLink section="report" label="Report" icon={icons.clipboard_pen}/>
        <NavLink section="trips" label="Trips" icon={icons.route}/>
        <NavLink section="fleet" label="Fleet" icon={icons.truck}/>
        <NavLink section="repairs" label="Repairs" icon={icons.wrench}/>
        if @me.may.has(:manage_people) {
          <NavLink section="people" label="People" icon={icons.users}/>
        }
      </nav>
      <div class="row">
        <a class="row account-link" href="/account" aria-label="Your account">
          <Avatar name={@me.name}/>
          <span class="account-name">{@me.name}</span>
        </a>
        <button
          class="ghost icon"
          aria-label="Sign out"
          title="Sign out"
          on.click={Server.sign_out("/")}
        >
          <Icon name={icons.log_out}/>
        </button>
      </div>
    </header>
    <main class="flow">children() <drafts.UnsavedDrafts/></main>
  </div>
}

view NavLink(section: Str, label: Str, icon: icons.Drawing) {
  live is_current = (router.segments().first() else "") == section

  // A link can't have an empty part in its path, so the board's is written out.
  live address: Href = if section.is_empty() { "/" } else { "/{section}" }

  <a href={@address} aria-current={if @is_current { "page" }}>
    <Icon name={icon}/>{label}
  </a>
}

// An input and its label. If what's typed is refused, Stet puts the reason after the label, inside
// the div.
pub view Field(label: Str, ...input) {<div><label>{label} <input .../></label></div>}
