// The page. Each screen is a view with an address, in one of the files that's imported here.
import calls { CallError }
import site
import ./layout { FoyerFrame, Layout }
import ./account_screen
import ./audience_screen
import ./lighting_screen
import ./overview_screen
import ./people_screen
import ./productions_screen
import ./reset_screens
import ./scene_screen
import ./setup_screen
import ./shows_screen
import ./sign_in { SignInForm }
import ./slips_screen

const config = site.Config { language: "en-GB" }

// This takes a screen's place if there's no such address, or if a query that the screen awaits is
// refused.
view ErrorPage(error: CallError) at else in Layout {
  // If a session has just ended, the layout is already offering a sign-in.
  if error.kind is :signed_out and not Server.session_ended {
    <FoyerFrame><SignInForm/></FoyerFrame>
  } else {
    <div class="refusal stack">
      <h1>{error.message}</h1>
      <p class="footnote links"><a href="/">"Audience page"</a><a href="/crew">"Productions"</a></p>
    </div>
  }
}
