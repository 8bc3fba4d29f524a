// The frames that go around the screens.
import icons { Icon }
import router
import widgets/dialog
import widgets/menus
import widgets/toasts
import widgets/tooltips
import ../../src/account
import ./sign_in { SignInAgain }

// Goes around every screen.
pub view Layout(children: view()) {
  <title>"Seen From Your Seat"</title>
  if Server.session_ended { <SignInAgain/> }

  // An invisible screen keeps its typing and its scroll position.
  <div class.signed-out={Server.session_ended}>children()</div>
  <dialog.ConfirmDialog/>
  <toasts.ToastList/>
  <tooltips.Tooltips/>

  // The last title wins, and the screen's may be private.
  if Server.session_ended { <title>"Sign in again"</title> }
}

// Goes around the screens that anyone may open.
pub view Foyer(children: view()) in Layout { <FoyerFrame>children()</FoyerFrame> }

pub view FoyerFrame(children: view()) {
  <div class="foyer">
    <header><a class="brand" href="/"><Brand/></a></header>
    <main class="stack">children()</main>
  </div>
}

// Goes around the crew's screens.
pub view Backstage(children: view()) in Layout {
  live me = await Server.account.me()

  task live { await Server.follow_changes() }

  <div class="shell">
    <header>
      <a class="brand" href="/crew"><Brand/></a>
      <nav aria-label="Backstage">
        <a href="/crew" aria-current={if router.segments().first() == "crew" { "page" }}>
          <Icon name={icons.drama}/>"Productions"
        </a>
        if @me.allowed.has(:manage) {
          <a href="/people" aria-current={if router.segments().first() == "people" { "page" }}>
            <Icon name={icons.users}/>"Crew"
          </a>
        }
        <a href="/"><Icon name={icons.ticket}/>"Audience page"</a>
      </nav>
      <menus.Menu class="ghost">
        view label() {
          <Icon name={icons.circle_user}/><span class="own-name">{@me.name}</span>
        }
        <menus.MenuLink href="/account">"Your account"</menus.MenuLink>
        <menus.MenuItem on.click={Server.sign_out("/crew")}>"Sign out"</menus.MenuItem>
      </menus.Menu>
    </header>
    <main class="flow">children()</main>
  </div>
}

view Brand() { <Icon name={icons.eye}/>"Seen From Your Seat" }

// An input and its label. If what's typed is refused, Stet puts the reason after the label, inside
// the div.
pub view Field(label: Str, ...input) {<div><label>{label} <input .../></label></div>}
